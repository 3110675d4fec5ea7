// Saving rules and directions, and opening those that an importer saved with an earlier version.
import bytes { Bytes }
import codec
import json { Json }
import step_bands { Band, Direction, Rules, Scale, Stretch }

data Config { rules: Rules }
Config is Json, Bytes

test "rules that were saved as JSON without offsets still open" {
  config = json.decode<Config>(`{"rules":{"bands":[{"from":1,"step":2,"origin":3}]}}`)
  expect config.rules == Rules { bands: [Band { from: 1, step: 2, origin: 3, offsets: [0] }] }
}

test "rules that were saved as bytes without offsets still open" {
  hex = "812f2784f535d355b06dc1c41fffffffffffffff7fa203b81530434bdd0103020103024060"
  saved = codec.from_hex(hex) else panic("that should be hex")
  band = Band { from: 1, step: 2, origin: 3, offsets: [0] }
  expect bytes.try_decode<Config>(saved) == Config { rules: Rules { bands: [band, band] } }
}

data Settings { directions: List<Direction> }
Settings is Json, Bytes

test "directions that were saved before there was a fifth still open" {
  settings = Settings { directions: [:down, :up, :nearest_or_down, :nearest_or_up] }
  text = `{"directions":["down","up","nearest_or_down","nearest_or_up"]}`
  saved = codec.from_hex("818bbe64c0ac84c06348c02b9ec009b1") else panic("that should be hex")
  expect json.decode<Settings>(text) == settings
  expect bytes.try_decode<Settings>(saved) == settings
}

// Rounds each number in some JSON to a 64-bit float, as JSON.parse does.
fn through_a_browser(text: Str) -> Text {
  var rounded = ""
  for run in text.bytes.chunks_by(byte => byte.is_digit()) {
    piece = run.utf8() else panic("that should be text")
    rounded.add(if piece.to_float() is some(number) { number.to_fixed(0) } else { piece })
  }

  rounded
}

fn after_a_settings_page(rules: Rules) -> Rules {
  json.decode_strict<Config>(through_a_browser(json.encode(Config { rules }))).rules
}

const bids = Rules { bands: [Band { from: 200, step: 100, origin: 0, offsets: [0, 20, 50, 80] }] }

test "rules with no upper end survive a settings page" {
  rules =
    each(bids, Rules { ..bids, extras: [7], forbidden: [Stretch { from: 300, through: 320 }] })
  expect after_a_settings_page(rules) == rules
  expect Scale(after_a_settings_page(rules)).allows(1_000_000_000_000_000_000)
}

test "an upper end survives a settings page" {
  expect after_a_settings_page(Rules { ..bids, through: 1000 }) == Rules { ..bids, through: 1000 }
}

fn old_json(through: Str) -> Text {
  band = `{"from":200,"step":100,"origin":0,"offsets":[0,20,50,80]}`
  `{"rules":{"bands":[` + band + `],"through":` + through + `,"extras":[],"forbidden":[]}}`
}

test "rules that were saved with the highest Int for no upper end still open" {
  expect json.decode<Config>(old_json("9223372036854775807")).rules == bids
}

test "text that a browser has already rounded is refused" {
  expect json.decode<Config>(old_json("9223372036854776000")) fails json.Error {
    path: "rules.through",
    ..,
  }
}

// A browser keeps these exactly, since they're smaller in size than 2^53.
type SafeInt = Int where -(1 << 53) < it < 1 << 53

// What a user may write, where none is a field that they left out.
data TypedBand { from: SafeInt, step: SafeInt, origin: SafeInt, offsets: List<SafeInt>? }

data TypedRules {
  bands: List<TypedBand>,
  through: SafeInt?,
  extras: List<SafeInt>,
  forbidden: List<(SafeInt, SafeInt)>,
}

test "any rules survive a settings page, if the user's own numbers do" (typed: TypedRules) {
  var rules = Rules { bands: [] }
  for written in typed.bands {
    var band = Band { from: written.from, step: written.step, origin: written.origin }
    if written.offsets is some(offsets) { band.offsets = offsets.map(offset => Int(offset)) }
    rules.bands.push(band)
  }

  if typed.through is some(through) { rules.through = through }
  for extra in typed.extras { rules.extras.push(extra) }
  for (from, through) in typed.forbidden { rules.forbidden.push(Stretch { from, through }) }
  expect after_a_settings_page(rules) == rules
}

test "any rules and direction come back as they were saved" (rules: Rules, direction: Direction) {
  config = Config { rules }
  expect json.decode_strict<Config>(json.encode(config)) == config
  expect bytes.try_decode<Config>(bytes.encode(config)) == config

  settings = Settings { directions: [direction] }
  expect json.decode_strict<Settings>(json.encode(settings)) == settings
  expect bytes.try_decode<Settings>(bytes.encode(settings)) == settings
}
