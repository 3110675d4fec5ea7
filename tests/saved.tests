// An importer may have saved its rules before bands had offsets, or a direction when there were
// four.
import bytes { Bytes }
import codec
import json { Json }
import step_bands { Band, Direction, Rules }

data Config { rules: Rules }
Config is Json, Bytes

test "rules that were saved as JSON without offsets still open" {
  config = json.decode<Config>(`{"rules":{"bands":[{"from":1,"step":2,"origin":3}]}}`)
  expect config.rules == Rules { bands: [Band { from: 1, step: 2, origin: 3, offsets: [0] }] }
}

test "rules that were saved as bytes without offsets still open" {
  hex = "812f2784f535d355b06dc1c41fffffffffffffff7fa203b81530434bdd0103020103024060"
  saved = codec.from_hex(hex) else panic("that should be hex")
  band = Band { from: 1, step: 2, origin: 3, offsets: [0] }
  expect bytes.try_decode<Config>(saved) == Config { rules: Rules { bands: [band, band] } }
}

data Settings { directions: List<Direction> }
Settings is Json, Bytes

test "directions that were saved before there was a fifth still open" {
  settings = Settings { directions: [:down, :up, :nearest_or_down, :nearest_or_up] }
  text = `{"directions":["down","up","nearest_or_down","nearest_or_up"]}`
  saved = codec.from_hex("818bbe64c0ac84c06348c02b9ec009b1") else panic("that should be hex")
  expect json.decode<Settings>(text) == settings
  expect bytes.try_decode<Settings>(saved) == settings
}
