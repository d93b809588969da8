Balances of the satellite as described
  orbit                  400 km up, 92.6 minutes
  mass                   5.3 kg
  center of mass         0, 0, -0.004245 m
  inertia about x, y, z  0.0549253, 0.0686753, 0.0240833 kg·m²

At 1e-12 kg/m³: 40 balances, 4 stable
  density  camera error       yaw    pitch      roll  down  ahead  disturbance
    1e-12         2.14°     0.00°   -2.14°     0.00°    +z     +x  topples after a 1° nudge
    1e-12         2.14°   180.00°    2.14°     0.00°    +z     -x  topples after a 1° nudge
    1e-12         4.15°    90.00°    0.00°    -4.15°    +z     -y  doubles in 0.17 orbits
    1e-12         4.15°   -90.00°    0.00°     4.15°    +z     +y  doubles in 0.17 orbits
    1e-12        34.90°   180.00°  -34.90°     0.00°    +z     -x  doubles in 0.28 orbits
    1e-12        34.90°     0.00°   34.90°     0.00°    +z     +x  doubles in 0.28 orbits
    1e-12        72.40°    90.00°    0.00°    72.40°    +y     +z  doubles in 0.065 orbits
    1e-12        72.40°   -90.00°    0.00°   -72.40°    -y     +z  doubles in 0.065 orbits
    1e-12        90.00°     3.12°    0.00°    90.00°    +y     +x  doubles in 0.08 orbits
    1e-12        90.00°   176.88°    0.00°    90.00°    +y     -x  doubles in 0.08 orbits
    1e-12        90.00°    90.00°    0.00°    90.00°    +y     +z  doubles in 0.078 orbits
    1e-12        90.00°   -90.00°    0.00°    90.00°    +y     -z  doubles in 0.044 orbits
    1e-12        90.00°    -3.12°    0.00°   -90.00°    -y     +x  doubles in 0.08 orbits
    1e-12        90.00°  -176.88°    0.00°   -90.00°    -y     -x  doubles in 0.08 orbits
    1e-12        90.00°    90.00°    0.00°   -90.00°    -y     -z  doubles in 0.044 orbits
    1e-12        90.00°   -90.00°    0.00°   -90.00°    -y     +z  doubles in 0.078 orbits
    1e-12        90.00°     0.00°   90.00°     0.00°    -x     +z  stable
    1e-12        90.00°   180.00°   90.00°     0.00°    -x     -z  doubles in 0.052 orbits
    1e-12        90.00°    82.57°   90.00°     0.00°    -x     -y  doubles in 0.098 orbits
    1e-12        90.00°   -82.57°   90.00°     0.00°    -x     +y  doubles in 0.098 orbits
    1e-12        90.00°     0.00°  -90.00°     0.00°    +x     -z  doubles in 0.052 orbits
    1e-12        90.00°   180.00°  -90.00°     0.00°    +x     +z  stable
    1e-12        90.00°    97.43°  -90.00°     0.00°    +x     -y  doubles in 0.098 orbits
    1e-12        90.00°   -97.43°  -90.00°     0.00°    +x     +y  doubles in 0.098 orbits
    1e-12        90.00°    57.19°  -90.00°     0.00°    +x     -y  doubles in 0.11 orbits
    1e-12        90.00°   122.81°   90.00°     0.00°    -x     -y  doubles in 0.11 orbits
    1e-12        90.00°  -174.23°    0.00°    90.00°    +y     -x  doubles in 0.081 orbits
    1e-12        90.00°   -57.19°  -90.00°     0.00°    +x     +y  doubles in 0.11 orbits
    1e-12        90.00°     5.77°    0.00°   -90.00°    -y     +x  doubles in 0.081 orbits
    1e-12        90.00°    -5.77°    0.00°    90.00°    +y     +x  doubles in 0.081 orbits
    1e-12        90.00°  -122.81°   90.00°     0.00°    -x     +y  doubles in 0.11 orbits
    1e-12        90.00°   174.23°    0.00°   -90.00°    -y     -x  doubles in 0.081 orbits
    1e-12       107.60°    90.00°    0.00°   107.60°    +y     +z  doubles in 0.065 orbits
    1e-12       107.60°   -90.00°    0.00°  -107.60°    -y     +z  doubles in 0.065 orbits
    1e-12       145.10°   180.00°   34.90°   180.00°    -z     -x  doubles in 0.28 orbits
    1e-12       145.10°     0.00°  -34.90°   180.00°    -z     +x  doubles in 0.28 orbits
    1e-12       175.85°    90.00°    0.00°  -175.85°    -z     +y  doubles in 0.17 orbits
    1e-12       175.85°   -90.00°    0.00°   175.85°    -z     -y  doubles in 0.17 orbits
    1e-12       177.86°     0.00°    2.14°   180.00°    -z     +x  stable, UPSIDE DOWN
    1e-12       177.86°   180.00°   -2.14°   180.00°    -z     -x  stable, UPSIDE DOWN

Nothing is recommended: no design has a stable balance with the camera within 10° of straight down at every listed density.
  At 1e-12 kg/m³, disturbances grow in every balance that's on target.

Warning: it could also settle upside down. These balances are stable too.
  density  camera error      yaw    pitch     roll  down  ahead  disturbance
    1e-12        90.00°    0.00°   90.00°    0.00°    -x     +z  stable
    1e-12        90.00°  180.00°  -90.00°    0.00°    +x     +z  stable
    1e-12       177.86°    0.00°    2.14°  180.00°    -z     +x  stable, UPSIDE DOWN
    1e-12       177.86°  180.00°   -2.14°  180.00°    -z     -x  stable, UPSIDE DOWN
