// An importer may have saved its rules before bands had offsets.
import bytes { Bytes }
import codec
import json { Json }
import step_bands { Band, Rules }

data Config { rules: Rules }
Config is Json, Bytes

test "rules that were saved as JSON without offsets still open" {
  config = json.decode<Config>(`{"rules":{"bands":[{"from":1,"step":2,"origin":3}]}}`)
  expect config.rules == Rules { bands: [Band { from: 1, step: 2, origin: 3, offsets: [0] }] }
}

test "rules that were saved as bytes without offsets still open" {
  hex = "812f2784f535d355b06dc1c41fffffffffffffff7fa203b81530434bdd0103020103024060"
  saved = codec.from_hex(hex) else panic("that should be hex")
  band = Band { from: 1, step: 2, origin: 3, offsets: [0] }
  expect bytes.try_decode<Config>(saved) == Config { rules: Rules { bands: [band, band] } }
}
