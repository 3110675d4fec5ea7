// Saving rules and directions: reading them back, misspelled fields, a trip through a browser, and
// what an importer saved with an earlier version.
import bytes { Bytes }
import codec
import json { Json }
import step_bands { Band, Direction, Rules, Scale, Stretch }

data SavedRules { rules: Rules }
SavedRules is Json, Bytes

data SavedDirections { directions: List<Direction> }
SavedDirections is Json, Bytes

fn save(rules: Rules) -> Text { json.encode(SavedRules { rules }) }

fn load(text: Str) -> Rules { json.decode_strict<SavedRules>(text).rules }

test "any rules and direction come back as they were saved" (rules: Rules, direction: Direction) {
  saved_rules = SavedRules { rules }
  expect json.decode_strict<SavedRules>(json.encode(saved_rules)) == saved_rules
  expect bytes.try_decode<SavedRules>(bytes.encode(saved_rules)) == saved_rules

  saved_directions = SavedDirections { directions: [direction] }
  expect json.decode_strict<SavedDirections>(json.encode(saved_directions)) == saved_directions
  expect bytes.try_decode<SavedDirections>(bytes.encode(saved_directions)) == saved_directions
}

test "a scale's rules are saved as they were written" {
  scale = Scale(Rules {
    bands: [],
    through: 50,
    extras: [9, 3, 9],
    forbidden: [Stretch { from: 8, through: 9 }, Stretch { from: 1, through: 2 }],
  })

  expect scale.count(Int.min_value(), Int.max_value()) == 1
  expect save(scale.rules)
    == `{"rules":{"bands":[],"through":50,"extras":[9,3,9],"forbidden":[{"from":8,"through":9},{"from":1,"through":2}]}}`
}

test "the JSON leaves out the defaults of the rules, but not a band's offsets" {
  expect save(Rules { bands: [Band { from: 10, step: 5, origin: 0 }] })
    == `{"rules":{"bands":[{"from":10,"step":5,"origin":0,"offsets":[0]}]}}`
}

test "a misspelled field is refused, where the ordinary way would give it its default" {
  band = Band { from: 200, step: 100, origin: 0, offsets: [0, 20] }
  rules = Rules { bands: [band], through: 900, extras: [7] }
  (name, skipped) = each(
    ("offsets", Rules { ..rules, bands: [Band { ..band, offsets: [0] }] }),
    ("through", Rules { bands: [band], extras: [7] }),
    ("extras", Rules { ..rules, extras: [] }),
  )

  text = save(rules).replace(name, "{name}_")
  expect load(text) fails json.Error { .. }
  expect json.decode<SavedRules>(text).rules == skipped
}

test "the ordinary way allows what a misspelled field would have forbidden" {
  text = `{"rules":{"bands":[{"from":200,"step":100,"origin":0}],"forbiden":[{"from":300,"through":300}]}}`
  expect load(text) fails json.Error { .. }
  expect Scale(json.decode<SavedRules>(text).rules).allows(300)
}

// Rounds each number in some JSON to a 64-bit float, as JSON.parse does.
fn through_a_browser(text: Str) -> Text {
  var rounded = ""
  for run in text.bytes.chunks_by(byte => byte.is_digit()) {
    piece = run.utf8() else panic("that should be text")
    rounded.add(if piece.to_float() is some(number) { number.to_fixed(0) } else { piece })
  }

  rounded
}

fn after_a_settings_page(rules: Rules) -> Rules { load(through_a_browser(save(rules))) }

const open_ended = Rules {
  bands: [Band { from: 200, step: 100, origin: 0, offsets: [0, 20, 50, 80] }],
}

test "rules with no upper end survive a settings page" {
  rules = each(open_ended, Rules {
    ..open_ended,
    extras: [7],
    forbidden: [Stretch { from: 300, through: 320 }],
  })

  expect after_a_settings_page(rules) == rules
  expect Scale(after_a_settings_page(rules)).allows(1_000_000_000_000_000_000)
}

test "an upper end survives a settings page" {
  expect after_a_settings_page(Rules { ..open_ended, through: 1000 })
    == Rules { ..open_ended, through: 1000 }
}

// A browser keeps these exactly, since they're smaller in size than 2^53.
type SafeInt = Int where -(1 << 53) < it < 1 << 53

// What a user may write, where none is a field that they left out.
data TypedBand { from: SafeInt, step: SafeInt, origin: SafeInt, offsets: List<SafeInt>? }

data TypedRules {
  bands: List<TypedBand>,
  through: SafeInt?,
  extras: List<SafeInt>,
  forbidden: List<(SafeInt, SafeInt)>,
}

test "any rules survive a settings page, if the user's own numbers do" (typed: TypedRules) {
  var rules = Rules { bands: [] }
  for written in typed.bands {
    var band = Band { from: written.from, step: written.step, origin: written.origin }
    if written.offsets is some(offsets) { band.offsets = offsets.map(offset => Int(offset)) }
    rules.bands.push(band)
  }

  if typed.through is some(through) { rules.through = through }
  for extra in typed.extras { rules.extras.push(extra) }
  for (from, through) in typed.forbidden { rules.forbidden.push(Stretch { from, through }) }
  expect after_a_settings_page(rules) == rules
}

test "rules that were saved as JSON without offsets still open" {
  saved = json.decode<SavedRules>(`{"rules":{"bands":[{"from":1,"step":2,"origin":3}]}}`)
  expect saved.rules == Rules { bands: [Band { from: 1, step: 2, origin: 3, offsets: [0] }] }
}

test "rules that were saved as bytes without offsets still open" {
  hex = "812f2784f535d355b06dc1c41fffffffffffffff7fa203b81530434bdd0103020103024060"
  encoded = codec.from_hex(hex) else panic("that should be hex")
  band = Band { from: 1, step: 2, origin: 3, offsets: [0] }
  expect bytes.try_decode<SavedRules>(encoded)
    == SavedRules { rules: Rules { bands: [band, band] } }
}

test "directions that were saved before there was a fifth still open" {
  saved_directions = SavedDirections { directions: [:down, :up, :nearest_or_down, :nearest_or_up] }
  text = `{"directions":["down","up","nearest_or_down","nearest_or_up"]}`
  encoded = codec.from_hex("818bbe64c0ac84c06348c02b9ec009b1") else panic("that should be hex")
  expect json.decode<SavedDirections>(text) == saved_directions
  expect bytes.try_decode<SavedDirections>(encoded) == saved_directions
}

fn old_json(through: Str) -> Text {
  band = `{"from":200,"step":100,"origin":0,"offsets":[0,20,50,80]}`
  `{"rules":{"bands":[` + band + `],"through":` + through + `,"extras":[],"forbidden":[]}}`
}

test "rules that were saved with the highest Int for no upper end still open" {
  expect json.decode<SavedRules>(old_json("9223372036854775807")).rules == open_ended
}

test "text that a browser has already rounded is refused" {
  expect json.decode<SavedRules>(old_json("9223372036854776000")) fails json.Error {
    path: "rules.through",
    ..,
  }
}
