#!/bin/sh
# Runs the built program, $PROGRAM, on files and at full size. It starts in an empty folder.
set -e

expect_exit() {
  expected=$1
  shift
  code=0
  "$PROGRAM" "$@" > out 2> err || code=$?
  [ "$code" = "$expected" ] || { echo "$*: exit code $code, not $expected: $(cat err)"; exit 1; }
}

expect_text() {
  grep -qF -- "$2" "$1" || { echo "expected '$2' in $1, but got: $(tail -30 "$1")"; exit 1; }
}

# A bus with twelve boards inside and two wings, in 6 designs at 3 densities. The boards' 0.6 kg sit
# 0.05 m below the middle, so a trim of 0.2 kg at 0.15 m above it cancels them.
describe() {
  echo '{"altitude_km": 400, "densities_kg_m3": [1e-13, 1e-12, 1e-11],'
  echo '"camera": {"direction": [0, 0, 1], "max_error_deg": 5},'
  echo '"boxes": [{"size_m": [0.2, 0.1, 0.34], "mass_kg": 6}], "panels": ['
  for z in 0.01 0.02 0.03 0.04 0.045 0.05 0.05 0.055 0.06 0.07 0.08 0.09; do
    echo '{"size_m": [0.09, 0.09, 0], "center_m": [0, 0, '"$z"'], "mass_kg": 0.05},'
  done
  echo '{"size_m": [0.1, 0, 0.34], "center_m": [0.15, 0, 0], "mass_kg": 0.1},'
  echo '{"size_m": [0.1, 0, 0.34], "center_m": [-0.15, 0, 0], "mass_kg": 0.1}],'
  echo '"trim": {"position_m": [0, 0, -0.15], "mass_kg": {"from": '"$1"', "to": 0.5, "count": '"$2"'}}}'
}

describe 0 6 > full.json
expect_exit 0 full.json
expect_text out 'Recommended: a trim of 0.2 kg'
expect_text out 'stable, UPSIDE DOWN'

# The work is spread over the cores, and the answer mustn't depend on how.
mv out first
expect_exit 0 - < full.json
cmp first out

describe 0.5 1 > heavy.json
expect_exit 1 heavy.json
expect_text out 'Nothing is recommended'

# A dart of 40 g that's heavy in front. This air swings it hundreds of times an orbit, and this
# damping all but freezes it. Its flight has to end either way.
for damping in 0 1e4; do
  echo '{"altitude_km": 400, "densities_kg_m3": [1e-9], "damping_n_m_s": '$damping',
    "camera": {"direction": [0, 0, 1], "max_error_deg": 5}, "boxes": [
    {"size_m": [0.3, 0.1, 0.12], "mass_kg": 0.03},
    {"size_m": [0.01, 0.01, 0.01], "center_m": [0.1, 0, 0], "mass_kg": 0.01}]}' > dart.json
  expect_exit 0 dart.json
done

# The most starts and the most designs that are allowed. A plain box in a vacuum keeps them quick.
plain_box() {
  echo '{"altitude_km": 500, "densities_kg_m3": [0], '"$1"'
    "camera": {"direction": [0, 0, 1], "max_error_deg": 10},
    "boxes": [{"size_m": [0.105, 0.1, 0.34], "mass_kg": 4}]}'
}

plain_box > box.json
expect_exit 0 box.json --starts 0
expect_text out 'At 0 kg/m³: 24 balances, 4 stable'
mv out first
expect_exit 0 box.json --starts 1000000
cmp first out

plain_box '"damping_n_m_s": 1, "trim": {"position_m": [0, 0, -0.15],
  "mass_kg": {"from": 0, "to": 0.5, "count": 10000}},' > most.json
expect_exit 0 most.json --starts 0
expect_text out 'Recommended: a trim of 0 kg'
others=$(grep -c ' passes ' out)
[ "$others" = 9999 ] || { echo "$others other designs passed, not 9999"; exit 1; }

# The most rows, in a warning that has more. At each density, the box has 4 stable balances at 90°.
densities=$(seq -f '%ge-15' -s , 1 251)
plain_box '"damping_n_m_s": 1,' | sed "s/\[0\]/[$densities]/; s/\[0, 0, 1\]/[1, 0, 0]/" > long.json
expect_exit 1 long.json --starts 0 --rows 1000
rows=$(sed -n '/^Warning/,$p' out | grep -c ' stable$')
[ "$rows" = 1000 ] || { echo "the warning has $rows rows, not 1000"; exit 1; }
expect_text out '  and 4 more'

# The most releases for the most orbits. With no damping, each swings as wide at the end as it began.
states=$(seq -f '{"yaw_pitch_roll_deg": [0, %g.25, 0]}' -s , 0 99)
plain_box '"release": {"within_orbits": 1000, "states": ['"$states"']},' > released.json
expect_exit 1 released.json
expect_text out 'Releases, with 1000 orbits to settle'
expect_text out '        0       10      9°          9°  settles after 0 orbits'
expect_text out "        0       11     10°         10°  doesn't settle"
expect_text out "        0       90     89°         89°  doesn't settle"
expect_text out '        0      100       -           -  turns over in orbit 1'

# A report that's lost is an error, and not a verdict.
if [ -w /dev/full ]; then
  code=0
  "$PROGRAM" heavy.json > /dev/full 2> err || code=$?
  [ "$code" = 2 ] || { echo "a full disk gave exit code $code"; exit 1; }
  expect_text err 'the output is incomplete'
fi

expect_exit 2 missing.json
expect_text err 'no such file or folder'

head -c 100 full.json > cut.json
expect_exit 2 cut.json
expect_text err 'cut.json'

expect_exit 0 --help
expect_text out usage
