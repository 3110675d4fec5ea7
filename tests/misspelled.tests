// Reading JSON that has a field which the package doesn't know.
import json { Json }
import step_bands { Band, Rules, Scale, Stretch }

data Settings { rules: Rules }
Settings is Json

fn save(rules: Rules) -> Text { json.encode(Settings { rules }) }

fn load(text: Str) -> Rules { json.decode<Settings>(text).rules }

test "saved rules" {
  rules = Rules {
    bands: [Band { from: 200, step: 100, origin: 0, offsets: [0, 20, 50, 80] }],
    forbidden: [Stretch { from: 300, through: 300 }],
  }

  text = save(rules)
  expect load(text) == rules
  expect Scale(load(text)).snap(235, :down) == 220
  expect not Scale(load(text)).allows(300)
  expect load(text.replace("offsets", "offset")) fails json.Error { .. }
  expect load(text.replace("forbidden", "forbiden")) fails json.Error { .. }
}
