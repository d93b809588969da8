Balances of the satellite as described
  orbit                  500 km up, 94.6 minutes
  mass                   4 kg
  center of mass         0, 0, 0 m
  inertia about x, y, z  0.0280333, 0.0166667, 0.0180333 kg·m²

At 1e-12 kg/m³: 24 balances, 8 stable
  density  camera error      yaw  pitch    roll  down  ahead  disturbance
    1e-12         0.00°    0.00°  0.00°   0.00°    +z     +x  stable until it loses energy
    1e-12         0.00°  180.00°  0.00°   0.00°    +z     -x  stable until it loses energy
    1e-12         0.00°   90.00°  0.00°   0.00°    +z     -y  doubles in 0.29 orbits
    1e-12         0.00°  -90.00°  0.00°   0.00°    +z     +y  doubles in 0.29 orbits
    1e-12        90.00°    0.00°  0.00°  90.00°    +y     +x  doubles in 0.36 orbits
    1e-12        90.00°  180.00°  0.00°  90.00°    +y     -x  doubles in 0.36 orbits
    1e-12        90.00°   90.00°  0.00°  90.00°    +y     +z  stable
    1e-12        90.00°  -90.00°  0.00°  90.00°    +y     -z  stable
  and 16 more

Recommended: the satellite as described
At every listed density, it has a stable balance with the camera within 0.00° of straight down.
  density  camera error    yaw  pitch   roll  down  ahead  disturbance
    1e-12         0.00°  0.00°  0.00°  0.00°    +z     +x  stable until it loses energy

Warning: it could also settle upside down. These balances are stable too.
  density  camera error      yaw  pitch     roll  down  ahead  disturbance
    1e-12        90.00°   90.00°  0.00°   90.00°    +y     +z  stable
    1e-12        90.00°  -90.00°  0.00°   90.00°    +y     -z  stable
    1e-12        90.00°   90.00°  0.00°  -90.00°    -y     -z  stable
    1e-12        90.00°  -90.00°  0.00°  -90.00°    -y     +z  stable
    1e-12       180.00°    0.00°  0.00°  180.00°    -z     +x  stable until it loses energy, UPSIDE DOWN
    1e-12       180.00°  180.00°  0.00°  180.00°    -z     -x  stable until it loses energy, UPSIDE DOWN
