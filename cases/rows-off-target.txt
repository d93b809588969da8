Balances of the satellite as described
  orbit                  500 km up, 94.6 minutes
  mass                   6 kg
  center of mass         0, 0, 0 m
  inertia about x, y, z  0.0628, 0.0778, 0.025 kg·m²

At 1e-13 kg/m³: 24 balances, 4 stable
  density  camera error      yaw    pitch   roll  down  ahead  disturbance
    1e-13         0.00°    0.00°  -90.00°  0.00°    +x     -z  doubles in 0.091 orbits
    1e-13         0.00°  180.00°  -90.00°  0.00°    +x     +z  doubles in 0.091 orbits
    1e-13         0.00°   90.00°  -90.00°  0.00°    +x     -y  doubles in 0.14 orbits
    1e-13         0.00°  -90.00°  -90.00°  0.00°    +x     +y  doubles in 0.14 orbits
    1e-13        90.00°    0.00°    0.00°  0.00°    +z     +x  stable
  and 19 more

At 5e-13 kg/m³: 24 balances, 4 stable
  density  camera error      yaw    pitch   roll  down  ahead  disturbance
    5e-13         0.00°    0.00°  -90.00°  0.00°    +x     -z  doubles in 0.091 orbits
    5e-13         0.00°  180.00°  -90.00°  0.00°    +x     +z  doubles in 0.091 orbits
    5e-13         0.00°   90.00°  -90.00°  0.00°    +x     -y  doubles in 0.14 orbits
    5e-13         0.00°  -90.00°  -90.00°  0.00°    +x     +y  doubles in 0.14 orbits
    5e-13        90.00°    0.00°    0.00°  0.00°    +z     +x  stable
  and 19 more

Nothing is recommended: no design has a stable balance with the camera within 10° of straight down at every listed density.
  At 1e-13 kg/m³, disturbances grow in every balance that's on target.
  At 5e-13 kg/m³, disturbances grow in every balance that's on target.

Warning: it could also settle off target. These balances are stable too.
  density  camera error      yaw  pitch     roll  down  ahead  disturbance
    1e-13        90.00°    0.00°  0.00°    0.00°    +z     +x  stable
    1e-13        90.00°  180.00°  0.00°    0.00°    +z     -x  stable
    1e-13        90.00°    0.00°  0.00°  180.00°    -z     +x  stable
    1e-13        90.00°  180.00°  0.00°  180.00°    -z     -x  stable
    5e-13        90.00°    0.00°  0.00°    0.00°    +z     +x  stable
  and 3 more
