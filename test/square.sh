#!/bin/sh
# Times the built program, $PROGRAM, on square satellites. Each has continuous families of balances,
# and should take only a few times as long as a box that's 5 mm wider, which has none.
set -e

# Runs it on a box whose first side is $1, and prints the milliseconds that it took.
time_box() {
  echo '{"altitude_km": 500, "camera": {"direction": [0, 0, 1], "max_error_deg": 10},
    "boxes": [{"size_m": ['"$1"', 0.1, '"$2"'], "mass_kg": 4}], '"$3"'}' > box.json
  began=$(date +%s%N)
  code=0
  timeout 100 "$PROGRAM" box.json --starts "$4" > out || code=$?
  [ "$code" -le 1 ] || { echo "exit code $code for $(cat box.json)" >&2; exit 1; }
  echo $((($(date +%s%N) - began) / 1000000))
}

# Takes the box's height, the rest of its file, the starts, and a line of its report.
expect_quick() {
  wide=$(time_box 0.105 "$1" "$2" "$3")
  square=$(time_box 0.1 "$1" "$2" "$3")
  grep -qF -- "$4" out || { echo "expected '$4', but got: $(head -30 out)"; exit 1; }

  # The margin is for a busy machine.
  [ "$square" -le $((wide * 10 + 3000)) ] || {
    echo "$square ms, against $wide ms for a wider box, from $3 starts: $(cat box.json)"
    exit 1
  }
}

air='"densities_kg_m3": [1e-12]'
expect_quick 0.34 "$air" 100000 'At 1e-12 kg/m³: 6 balances, 0 stable'
expect_quick 0.1 "$air" 100000 'At 1e-12 kg/m³: 1 balance, 0 stable'
expect_quick 0.34 '"densities_kg_m3": [1e-14, 3e-14, 1e-13], "damping_n_m_s": 1e-5,
  "boom": {"root_m": [0, 0, -0.17], "direction": [0, 0, -1], "width_m": 0.01, "kg_per_m": 0.02,
    "tip_mass_kg": 0.1, "length_m": {"from": 0, "to": 4, "count": 41}}' 1000 'Recommended: a boom of'

# The time mustn't outgrow the starts, up to the most that are allowed, whatever the families' shape.
# These are rings, all rotations, wavy rings, and rings that a faint hold breaks into arcs.
weight='"trim": {"position_m": [0, 0, 0.1], "mass_kg": {"from": 0.5, "to": 0.5, "count": 1}}'
mast='"damping_n_m_s": 1e-5, "boom": {"root_m": [0, 0, -0.17], "direction": [0, 0, -1],
  "width_m": 0.01, "kg_per_m": 0.02, "tip_mass_kg": 0.1, "length_m": {"from": 2, "to": 2, "count": 1}}'
for starts in 10000 1000000; do
  expect_quick 0.34 "$air" $starts ': 6 balances, 0 stable'
  expect_quick 0.1 "$air" $starts ': 1 balance, 0 stable'
done

for starts in 10000 200000; do
  expect_quick 0.34 "$air, $weight" $starts ': 6 balances, 0 stable'
  expect_quick 0.34 '"densities_kg_m3": [1e-14], '"$mast" $starts ': 28 balances, 8 stable'
done
