#!/bin/sh
# An importer that recorded its saved types with an earlier version has to build with this one, and
# open what it saved. Our own tests can't show that, since only an importer has such a record.
set -eu

. test/support/importer.sh

# This is what `stet accept` wrote while Rules had no line for Json.
mkdir -p saved/src
echo '// src/main.stet has been accepted (stet doc SCHEMAS).' > saved/src/main.steps
cat > saved/0001-035eef668257.saved <<'END'
// `stet accept` wrote this. Don't edit it (stet doc SCHEMAS).
stet 55
program src/main.stet

type ./src/main.Config in bytes by std/format.Coded<std/bytes.Format<std/bytes.Anywhere>>
  sum -	ab6fb1f75bd16837efb93bab6307ce1f read
  step 1 193a77bd	-	b78fa5e86b0ff900	new

type ./src/main.Config in json by std/format.Coded<std/jsonwalk.Format>
  sum -	ab6fb1f75bd16837efb93bab6307ce1f read
  step 1 193a77bd	-	b78fa5e86b0ff900	new

copy from_deps/local_step_bands/rules.stet	Band
  pub data Band { from: Int, step: Int, origin: Int, offsets: List<Int> = [0] }

copy from_deps/local_step_bands/rules.stet	Stretch
  pub data Stretch { from: Int, through: Int }

copy from_deps/local_step_bands/rules.stet	Rules
  pub data Rules {
    bands: List<Band>,
    through: Int = Int.max_value(),
    extras: List<Int> = [],
    forbidden: List<Stretch> = [],
  }

copy from_deps/local_step_bands/step_bands.stet	import
  import ./rules

copy from_deps/local_step_bands/step_bands.stet	Rules
  pub type Rules = rules.Rules

copy from_deps/local_step_bands/step_bands.stet	Direction
  pub type Direction = down | up | nearest_or_down | nearest_or_up | toward_zero

copy src/main.stet	import
  import bytes { Bytes }
  import json { Json }
  import ../from_deps/local_step_bands/step_bands { Direction, Rules }

copy src/main.stet	Config
  data Config { rules: Rules, direction: Direction }

copy src/main.stet	Config is Json
  Config is Json { is_saved = true }

copy src/main.stet	Config is Bytes
  Config is Bytes
END

cat > src/main.stet <<'END'
import bytes { Bytes }
import codec
import json { Json }
import local/step_bands { Band, Direction, Rules, Stretch }

data Config { rules: Rules, direction: Direction }
Config is Json { is_saved = true }
Config is Bytes

// That version saved these two.
const saved_json = `{"rules":{"bands":[{"from":200,"step":100,"origin":0,"offsets":[0,20,50,80]}],"through":9223372036854775807,"extras":[7],"forbidden":[{"from":300,"through":320}]},"direction":"toward_zero"}`
const saved_hex = "8207182f27c0a60384f535d355b06dc1c41fffffffffffffff7fa104b8151e3d30434bdd18c844001432500018644107a102b815f535192c01194001"

fn main() {
  rules = Rules {
    bands: [Band { from: 200, step: 100, origin: 0, offsets: [0, 20, 50, 80] }],
    extras: [7],
    forbidden: [Stretch { from: 300, through: 320 }],
  }

  config = Config { rules, direction: :toward_zero }
  saved_bytes = codec.from_hex(saved_hex) else panic("that should be hex")
  if json.decode_saved<Config>(saved_json) != config { panic("its JSON has changed meaning") }
  if bytes.try_decode<Config>(saved_bytes) != config { panic("its bytes have changed meaning") }
}
END

stet build
tmp/main

# With no arguments, this only passes if there's nothing for the importer to vouch for.
stet accept
