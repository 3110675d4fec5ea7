#!/bin/sh
# A program that says `must not panic` and `must terminate` has to be able to ship with this
# package. Its release proves those lines afresh, and takes less for granted than our own `stet
# prove` does. So this adds the package to a new project, as a user would, and releases that.
set -eu

package=$PWD
project=$(mktemp -d)
trap 'rm -rf "$project"' EXIT
cd "$project"

stet new . tool empty > /dev/null
stet add "$package" local/step_bands

cat > src/main.stet <<'END'
must not panic
must terminate

import local/step_bands { Band, Rules, Scale }

fn main() -> u8 {
  scale = Scale(Rules { bands: [Band { from: 0, step: 5, origin: 0 }] })
  if scale.snap(7, :up) == 10 { 0 } else { 1 }
}
END

stet release
out/main
