Balances of the satellite as described
  orbit                  400 km up, 92.6 minutes
  mass                   8.56 kg
  center of mass         -0.001869, 0, -0.002103 m
  inertia about x, y, z  0.0864888, 0.0870289, 0.0141068 kg·m²

At 5e-12 kg/m³: 24 balances, 3 stable
  density  camera error       yaw    pitch     roll  down  ahead  disturbance
    5e-12         0.22°     0.00°   -0.22°    0.00°    +z     +x  doubles in 0.11 orbits
    5e-12         0.22°   180.00°    0.22°    0.00°    +z     -x  topples after a 1° nudge
    5e-12         0.24°     0.00°    0.24°    0.00°    +z     +x  doubles in 0.016 orbits
    5e-12         0.24°   180.00°   -0.24°    0.00°    +z     -x  doubles in 0.016 orbits
    5e-12        89.62°   180.00°  -89.62°    0.00°    +x     +z  stable
    5e-12        89.66°     0.00°  -89.66°    0.00°    +x     -z  doubles in 0.015 orbits
    5e-12        90.00°    -0.23°    0.00°   90.00°    +y     +x  doubles in 0.062 orbits
    5e-12        90.00°  -179.77°    0.00°   90.00°    +y     -x  doubles in 0.062 orbits
    5e-12        90.00°    90.35°    0.00°   90.00°    +y     +z  doubles in 0.29 orbits
    5e-12        90.00°   -89.64°    0.00°   90.00°    +y     -z  doubles in 0.015 orbits
    5e-12        90.00°     0.23°    0.00°  -90.00°    -y     +x  doubles in 0.062 orbits
    5e-12        90.00°   179.77°    0.00°  -90.00°    -y     -x  doubles in 0.062 orbits
    5e-12        90.00°    89.64°    0.00°  -90.00°    -y     -z  doubles in 0.015 orbits
    5e-12        90.00°   -90.35°    0.00°  -90.00°    -y     +z  doubles in 0.29 orbits
    5e-12        90.00°   179.77°    0.00°   90.00°    +y     -x  doubles in 0.016 orbits
    5e-12        90.00°  -179.77°    0.00°  -90.00°    -y     -x  doubles in 0.016 orbits
    5e-12        90.00°    -0.23°    0.00°  -90.00°    -y     +x  doubles in 0.016 orbits
    5e-12        90.00°     0.23°    0.00°   90.00°    +y     +x  doubles in 0.016 orbits
    5e-12        90.34°     0.00°   89.66°  180.00°    -x     -z  doubles in 0.015 orbits
    5e-12        90.38°   180.00°   89.62°  180.00°    -x     +z  stable, UPSIDE DOWN
    5e-12       179.76°   180.00°    0.24°  180.00°    -z     -x  doubles in 0.016 orbits
    5e-12       179.76°     0.00°   -0.24°  180.00°    -z     +x  doubles in 0.016 orbits
    5e-12       179.78°   180.00°   -0.22°  180.00°    -z     -x  stable, UPSIDE DOWN
    5e-12       179.78°     0.00°    0.22°  180.00°    -z     +x  doubles in 0.11 orbits

Nothing is recommended: no design has a stable balance with the camera within 10° of straight down at every listed density.
  At 5e-12 kg/m³, disturbances grow in every balance that's on target.

Warning: it could also settle upside down. These balances are stable too.
  density  camera error      yaw    pitch     roll  down  ahead  disturbance
    5e-12        89.62°  180.00°  -89.62°    0.00°    +x     +z  stable
    5e-12        90.38°  180.00°   89.62°  180.00°    -x     +z  stable, UPSIDE DOWN
    5e-12       179.78°  180.00°   -0.22°  180.00°    -z     -x  stable, UPSIDE DOWN
