Balances of the satellite as described
  orbit                  400 km up, 92.6 minutes
  mass                   1.6 kg
  center of mass         0, 0.01875, 0 m
  inertia about x, y, z  0.00585417, 0.00316667, 0.00485417 kg·m²

At 1e-12 kg/m³: 48 balances, 6 stable
  density  camera error       yaw  pitch   roll  down  ahead  disturbance
    1e-12         0.00°   -68.94°  0.00°  0.00°    +z     +y  doubles in 0.054 orbits
    1e-12         0.00°  -111.06°  0.00°  0.00°    +z     +y  doubles in 0.054 orbits
    1e-12         0.00°    90.00°  0.00°  0.00°    +z     -y  doubles in 0.073 orbits
    1e-12         0.00°   -90.00°  0.00°  0.00°    +z     +y  stable
    1e-12         0.00°    77.87°  0.00°  0.00°    +z     -y  stable
    1e-12         0.00°   102.13°  0.00°  0.00°    +z     -y  stable
  and 42 more

Recommended: the satellite as described
At every listed density, it has a stable balance with the camera within 0.00° of straight down.
  density  camera error      yaw  pitch   roll  down  ahead  disturbance
    1e-12         0.00°  -90.00°  0.00°  0.00°    +z     +y  stable

Warning: it could also settle upside down. These balances are stable too.
  density  camera error       yaw  pitch     roll  down  ahead  disturbance
    1e-12       180.00°    90.00°  0.00°  180.00°    -z     +y  stable, UPSIDE DOWN
    1e-12       180.00°  -102.13°  0.00°  180.00°    -z     -y  stable, UPSIDE DOWN
    1e-12       180.00°   -77.87°  0.00°  180.00°    -z     -y  stable, UPSIDE DOWN
