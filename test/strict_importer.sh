#!/bin/sh
# A program that says `must not panic` and `must terminate` has to be able to ship with this
# package. Its release proves those lines afresh, and takes less for granted than our own `stet
# prove` does. So this adds the package to a new project, as a user would, and releases that.
set -eu

. test/support/importer.sh

# The rules and numbers come from the arguments, so the proofs have to hold for any of them.
cat > src/main.stet <<'END'
must not panic
must terminate

import local/step_bands { Band, Direction, Rules, Scale, Stretch }

fn report(take rules: Rules, number: Int, other: Int) -> Text {
  scale = Scale.new(rules) catch problem { return "{problem}" }
  move = scale.step(number, other) catch refusal { return "{refusal}" }
  snaps = Direction.all.filter_map(direction => scale.snap(other, direction))
  step = scale.band_at(other)?.step else 0
  "{move} {snaps} {step} {scale.allows(other)} {scale.count(number, other)}"
}

fn main() -> u8 {
  numbers = Env.args().filter_map(argument => argument.to_int())
  [from, step, origin, through, extra, low, high, number, other, ..] = numbers else return 2
  var band = Band { from, step, origin }
  if numbers.size > 9 { band.offsets = numbers[9..] }
  rules = Rules {
    bands: [band],
    through,
    extras: [extra],
    forbidden: [Stretch { from: low, through: high }],
  }

  Console.print(report(rules, number, other))
  0
}
END

# A release only proves what the program reaches, so it has to make every public call.
calls=$(sed -nE 's/^(pub|export) fn ([A-Za-z]+\.)?([a-z0-9_]+).*/\3/p' "$package/step_bands.stet")
test -n "$calls"
for call in $calls; do
  grep -q "[ .]$call(" src/main.stet || { echo "the program above has to call $call"; exit 1; }
done

stet release

# The scale allows 0, 5, 6, 20, 25 and 30.
answer=$(out/main 0 5 0 30 6 10 15 0 3)
echo "$answer"
test "$answer" = "arrived(20) [0, 5, 5, 5, 0] 5 false 1"

# With the offsets 0 and 3, it allows 0, 3, 5, 6, 8, 18, 20 and so on.
answer=$(out/main 0 5 0 30 6 10 15 0 5 0 3)
echo "$answer"
test "$answer" = "arrived(18) [5, 5, 5, 5, 5] 5 true 3"

answer=$(out/main 0 5 0 30 6 10 15 0 5 3 0)
echo "$answer"
test "$answer" = "bands[0].offsets[1] has to be above the offset before it"
