Balances of the satellite as described
  orbit                  500 km up, 94.6 minutes
  mass                   4 kg
  center of mass         0, 0, 0 m
  inertia about x, y, z  0.0418667, 0.0422083, 0.00700833 kg·m²

At 1e-09 kg/m³: 24 balances, 4 stable
  density  camera error      yaw    pitch     roll  down  ahead  disturbance
    1e-09         0.00°    0.00°    0.00°    0.00°    +z     +x  stable
    1e-09         0.00°  180.00°    0.00°    0.00°    +z     -x  stable
    1e-09         0.00°   90.00°    0.00°    0.00°    +z     -y  doubles in 0.51 orbits
    1e-09         0.00°  -90.00°    0.00°    0.00°    +z     +y  doubles in 0.51 orbits
    1e-09        90.00°    0.00°    0.00°   90.00°    +y     +x  doubles in 0.11 orbits
    1e-09        90.00°  180.00°    0.00°   90.00°    +y     -x  doubles in 0.11 orbits
    1e-09        90.00°   90.00°    0.00°   90.00°    +y     +z  doubles in 0.069 orbits
    1e-09        90.00°  -90.00°    0.00°   90.00°    +y     -z  doubles in 0.069 orbits
    1e-09        90.00°    0.00°    0.00°  -90.00°    -y     +x  doubles in 0.11 orbits
    1e-09        90.00°  180.00°    0.00°  -90.00°    -y     -x  doubles in 0.11 orbits
    1e-09        90.00°   90.00°    0.00°  -90.00°    -y     -z  doubles in 0.069 orbits
    1e-09        90.00°  -90.00°    0.00°  -90.00°    -y     +z  doubles in 0.069 orbits
    1e-09        90.00°    0.00°   90.00°    0.00°    -x     +z  doubles in 0.07 orbits
    1e-09        90.00°  180.00°   90.00°    0.00°    -x     -z  doubles in 0.07 orbits
    1e-09        90.00°   90.00°   90.00°    0.00°    -x     -y  doubles in 0.11 orbits
    1e-09        90.00°  -90.00°   90.00°    0.00°    -x     +y  doubles in 0.11 orbits
    1e-09        90.00°    0.00°  -90.00°    0.00°    +x     -z  doubles in 0.07 orbits
    1e-09        90.00°  180.00°  -90.00°    0.00°    +x     +z  doubles in 0.07 orbits
    1e-09        90.00°   90.00°  -90.00°    0.00°    +x     -y  doubles in 0.11 orbits
    1e-09        90.00°  -90.00°  -90.00°    0.00°    +x     +y  doubles in 0.11 orbits
    1e-09       180.00°    0.00°    0.00°  180.00°    -z     +x  stable, UPSIDE DOWN
    1e-09       180.00°  180.00°    0.00°  180.00°    -z     -x  stable, UPSIDE DOWN
    1e-09       180.00°   90.00°    0.00°  180.00°    -z     +y  doubles in 0.51 orbits
    1e-09       180.00°  -90.00°    0.00°  180.00°    -z     -y  doubles in 0.51 orbits

Recommended: the satellite as described
At every listed density, it has a stable balance with the camera within 0.00° of straight down.
  density  camera error    yaw  pitch   roll  down  ahead  disturbance
    1e-09         0.00°  0.00°  0.00°  0.00°    +z     +x  stable

Warning: it could also settle upside down. These balances are stable too.
  density  camera error      yaw  pitch     roll  down  ahead  disturbance
    1e-09       180.00°    0.00°  0.00°  180.00°    -z     +x  stable, UPSIDE DOWN
    1e-09       180.00°  180.00°  0.00°  180.00°    -z     -x  stable, UPSIDE DOWN
