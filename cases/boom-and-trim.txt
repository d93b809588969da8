Balances of a boom of 1 m and a trim of 0.6 kg
  orbit                  500 km up, 94.6 minutes
  mass                   7.83 kg
  center of mass         -0.003065, -0.001533, -0.027854 m
  inertia about x, y, z  0.50355, 0.524251, 0.0348998 kg·m²

At 2e-13 kg/m³: 24 balances, 4 stable
  density  camera error      yaw   pitch   roll  down  ahead  disturbance
    2e-13         1.70°  169.32°  -1.70°  0.07°    +z     -x  stable
    2e-13         2.38°   74.78°   1.51°  1.84°    +z     -y  doubles in 0.2 orbits
  and 22 more

Designs tried, with the camera error of the best stable balance at each density
  boom m  trim kg  2e-13  verdict      stable upside down
       1        0  1.72°  passes       yes
       1      0.3  2.15°  passes       yes
       1      0.6  1.70°  recommended  yes
       2        0  2.42°  passes       yes
       2      0.3  2.65°  passes       yes
       2      0.6  2.57°  passes       yes

Recommended: a boom of 1 m and a trim of 0.6 kg
At every listed density, it has a stable balance with the camera within 1.70° of straight down.
  density  camera error      yaw   pitch   roll  down  ahead  disturbance
    2e-13         1.70°  169.32°  -1.70°  0.07°    +z     -x  stable

Warning: it could also settle upside down. These balances are stable too.
  density  camera error       yaw   pitch      roll  down  ahead  disturbance
    2e-13         3.53°    -9.15°   3.43°    -0.83°    +z     +x  stable
    2e-13       176.47°     9.15°  -3.43°   179.17°    -z     +x  stable, UPSIDE DOWN
    2e-13       178.30°  -169.32°   1.70°  -179.93°    -z     -x  stable, UPSIDE DOWN
