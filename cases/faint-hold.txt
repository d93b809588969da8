Balances of a boom of 2 m and a trim of 1 kg
  orbit                  500 km up, 94.6 minutes
  mass                   61.11 kg
  center of mass         0.003273, 0, -0.007249 m
  inertia about x, y, z  3.49519, 3.53453, 2.53935 kg·m²

At 1e-12 kg/m³: 20 balances, 2 stable
  density  camera error      yaw   pitch   roll  down  ahead  disturbance
    1e-12         8.12°  180.00°  -8.12°  0.00°    +z     -x  doubles in 1.2 orbits
    1e-12        12.91°    0.00°  12.91°  0.00°    +z     +x  stable
  and 18 more

Designs tried, with the camera error of the best stable balance at each density
  boom m  trim kg   1e-12  verdict      stable upside down
       2        0  16.99°  passes       yes
       2        1  12.91°  recommended  yes

Recommended: a boom of 2 m and a trim of 1 kg
At every listed density, it has a stable balance with the camera within 12.91° of straight down.
  density  camera error    yaw   pitch   roll  down  ahead  disturbance
    1e-12        12.91°  0.00°  12.91°  0.00°    +z     +x  stable

Warning: it could also settle upside down. These balances are stable too.
  density  camera error    yaw    pitch     roll  down  ahead  disturbance
    1e-12       167.09°  0.00°  -12.91°  180.00°    -z     +x  stable, UPSIDE DOWN
