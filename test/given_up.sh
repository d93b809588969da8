#!/bin/sh
# Runs the built program, $PROGRAM, until it gives up on a flight. That takes its full 20 million
# steps, so the satellite is a single panel, which makes each step as cheap as it can be. It weighs
# only a gram, so that the air swings it fast enough.

# Only the second design's flight at the second density is too long. The rest mustn't be reported.
echo '{"altitude_km": 400, "densities_kg_m3": [1e-15, 1e-9],
  "camera": {"direction": [0, 0, 1], "max_error_deg": 5},
  "panels": [{"size_m": [0, 0.1, 0.3], "mass_kg": 5e-4}],
  "trim": {"position_m": [0.1, 0, 0], "mass_kg": {"from": 0, "to": 5e-4, "count": 2}}}' > sail.json

"$PROGRAM" sail.json > out 2> err
code=$?
[ "$code" = 2 ] || { echo "exit code $code, not 2: $(tail out)"; exit 1; }
[ ! -s out ] || { echo "it printed a report: $(tail out)"; exit 1; }
echo 'satpoint: the satellite wobbles too fast to calculate with. Check the units.' | diff - err
