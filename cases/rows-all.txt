Balances of the satellite as described
  orbit                  500 km up, 94.6 minutes
  mass                   6 kg
  center of mass         0, 0, 0 m
  inertia about x, y, z  0.0628, 0.0778, 0.025 kg·m²

At 0 kg/m³: 24 balances, 4 stable
  density  camera error      yaw    pitch     roll  down  ahead  disturbance
        0         0.00°    0.00°    0.00°    0.00°    +z     +x  stable
        0         0.00°  180.00°    0.00°    0.00°    +z     -x  stable
        0         0.00°   90.00°    0.00°    0.00°    +z     -y  doubles in 0.17 orbits
        0         0.00°  -90.00°    0.00°    0.00°    +z     +y  doubles in 0.17 orbits
        0        90.00°    0.00°    0.00°   90.00°    +y     +x  doubles in 0.082 orbits
        0        90.00°  180.00°    0.00°   90.00°    +y     -x  doubles in 0.082 orbits
        0        90.00°   90.00°    0.00°   90.00°    +y     +z  doubles in 0.069 orbits
        0        90.00°  -90.00°    0.00°   90.00°    +y     -z  doubles in 0.069 orbits
        0        90.00°    0.00°    0.00°  -90.00°    -y     +x  doubles in 0.082 orbits
        0        90.00°  180.00°    0.00°  -90.00°    -y     -x  doubles in 0.082 orbits
        0        90.00°   90.00°    0.00°  -90.00°    -y     -z  doubles in 0.069 orbits
        0        90.00°  -90.00°    0.00°  -90.00°    -y     +z  doubles in 0.069 orbits
        0        90.00°    0.00°   90.00°    0.00°    -x     +z  doubles in 0.091 orbits
        0        90.00°  180.00°   90.00°    0.00°    -x     -z  doubles in 0.091 orbits
        0        90.00°   90.00°   90.00°    0.00°    -x     -y  doubles in 0.14 orbits
        0        90.00°  -90.00°   90.00°    0.00°    -x     +y  doubles in 0.14 orbits
        0        90.00°    0.00°  -90.00°    0.00°    +x     -z  doubles in 0.091 orbits
        0        90.00°  180.00°  -90.00°    0.00°    +x     +z  doubles in 0.091 orbits
        0        90.00°   90.00°  -90.00°    0.00°    +x     -y  doubles in 0.14 orbits
        0        90.00°  -90.00°  -90.00°    0.00°    +x     +y  doubles in 0.14 orbits
        0       180.00°    0.00°    0.00°  180.00°    -z     +x  stable, UPSIDE DOWN
        0       180.00°  180.00°    0.00°  180.00°    -z     -x  stable, UPSIDE DOWN
        0       180.00°   90.00°    0.00°  180.00°    -z     +y  doubles in 0.17 orbits
        0       180.00°  -90.00°    0.00°  180.00°    -z     -y  doubles in 0.17 orbits

Recommended: the satellite as described
At every listed density, it has a stable balance with the camera within 0.00° of straight down.
  density  camera error    yaw  pitch   roll  down  ahead  disturbance
        0         0.00°  0.00°  0.00°  0.00°    +z     +x  stable

Warning: it could also settle upside down. These balances are stable too.
  density  camera error      yaw  pitch     roll  down  ahead  disturbance
        0       180.00°    0.00°  0.00°  180.00°    -z     +x  stable, UPSIDE DOWN
        0       180.00°  180.00°  0.00°  180.00°    -z     -x  stable, UPSIDE DOWN
