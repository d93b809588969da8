Balances of a boom of 4 m
  orbit                  550 km up, 95.6 minutes
  mass                   8.72 kg
  center of mass         -0.004128, 0, -0.16422 m
  inertia about x, y, z  5.53045, 5.62861, 0.110898 kg·m²

At 1e-13 kg/m³: 24 balances, 4 stable
  density  camera error       yaw   pitch    roll  down  ahead  disturbance
    1e-13         1.35°   180.00°  -1.35°   0.00°    +z     -x  stable
    1e-13         1.41°     0.00°   1.41°   0.00°    +z     +x  stable
    1e-13         1.69°   131.77°  -1.12°   1.26°    +z     -y  doubles in 0.17 orbits
    1e-13         1.69°  -131.77°  -1.12°  -1.26°    +z     +y  doubles in 0.17 orbits
  and 20 more

At 5e-13 kg/m³: 24 balances, 4 stable
  density  camera error       yaw   pitch    roll  down  ahead  disturbance
    5e-13         6.77°   180.00°  -6.77°   0.00°    +z     -x  stable
    5e-13         6.84°     0.00°   6.84°   0.00°    +z     +x  stable
    5e-13         8.26°   160.53°  -7.80°   2.71°    +z     -x  doubles in 0.12 orbits
    5e-13         8.26°  -160.53°  -7.80°  -2.71°    +z     -x  doubles in 0.12 orbits
  and 20 more

Designs tried, with the camera error of the best stable balance at each density
  boom m   1e-13   5e-13  verdict      stable upside down
       0  87.44°  86.68°  fails        yes
       1   1.38°   8.01°  passes       yes
       2   1.47°   7.26°  passes       yes
       3   1.40°   6.98°  passes       yes
       4   1.35°   6.77°  recommended  yes

Recommended: a boom of 4 m
At every listed density, it has a stable balance with the camera within 6.77° of straight down.
  density  camera error      yaw   pitch   roll  down  ahead  disturbance
    1e-13         1.35°  180.00°  -1.35°  0.00°    +z     -x  stable
    5e-13         6.77°  180.00°  -6.77°  0.00°    +z     -x  stable

Warning: it could also settle upside down. These balances are stable too.
  density  camera error      yaw   pitch     roll  down  ahead  disturbance
    1e-13       178.59°    0.00°  -1.41°  180.00°    -z     +x  stable, UPSIDE DOWN
    1e-13       178.65°  180.00°   1.35°  180.00°    -z     -x  stable, UPSIDE DOWN
    5e-13       173.16°    0.00°  -6.84°  180.00°    -z     +x  stable, UPSIDE DOWN
    5e-13       173.23°  180.00°   6.77°  180.00°    -z     -x  stable, UPSIDE DOWN
