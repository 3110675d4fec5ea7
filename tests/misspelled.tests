// Reading JSON that has a field which the package doesn't know.
import json { Json }
import step_bands { Band, Rules, Scale, Stretch }

data Settings { rules: Rules }
Settings is Json

fn save(rules: Rules) -> Text { json.encode(Settings { rules }) }

fn load(text: Str) -> Rules { json.decode_strict<Settings>(text).rules }

test "a misspelled field is refused, where the ordinary way would give it its default" {
  band = Band { from: 200, step: 100, origin: 0, offsets: [0, 20] }
  rules = Rules { bands: [band], through: 900, extras: [7] }
  (name, skipped) = each(
    ("offsets", Rules { ..rules, bands: [Band { ..band, offsets: [0] }] }),
    ("through", Rules { bands: [band], extras: [7] }),
    ("extras", Rules { ..rules, extras: [] }),
  )

  text = save(rules).replace(name, "{name}_")
  expect load(text) fails json.Error { .. }
  expect json.decode<Settings>(text).rules == skipped
}

test "the ordinary way allows what a misspelled field would have forbidden" {
  text = `{"rules":{"bands":[{"from":200,"step":100,"origin":0}],"forbiden":[{"from":300,"through":300}]}}`
  expect Scale(json.decode<Settings>(text).rules).allows(300)
}
