Balances of a boom of 3 m
  orbit                  550 km up, 95.6 minutes
  mass                   8.69 kg
  center of mass         -0.004143, 0, -0.117837 m
  inertia about x, y, z  3.09364, 3.19181, 0.110897 kg·m²

At 5e-13 kg/m³: 24 balances, 4 stable
  density  camera error      yaw   pitch   roll  down  ahead  disturbance
    5e-13         6.98°  180.00°  -6.98°  0.00°    +z     -x  stable
    5e-13         7.03°    0.00°   7.03°  0.00°    +z     +x  stable
  and 22 more

Designs tried, with the camera error of the best stable balance at each density
  boom m   5e-13  settled  verdict      stable upside down
       0  86.68°        -  fails        yes
       1   8.01°   3 of 3  passes       yes
       2   7.26°   3 of 3  passes       yes
       3   6.98°   3 of 3  recommended  yes
       4   6.77°   2 of 3  fails        yes

Releases, with 30 orbits to settle
  density  release  widest  at the end  outcome
    5e-13        1     28°          8°  settles after 22 orbits
    5e-13        2     22°          7°  settles after 11 orbits
    5e-13        3     14°          8°  settles after 10 orbits

Recommended: a boom of 3 m
At every listed density, it has a stable balance with the camera within 6.98° of straight down.
  density  camera error      yaw   pitch   roll  down  ahead  disturbance
    5e-13         6.98°  180.00°  -6.98°  0.00°    +z     -x  stable

Warning: it could also settle upside down. These balances are stable too.
  density  camera error      yaw   pitch     roll  down  ahead  disturbance
    5e-13       172.97°    0.00°  -7.03°  180.00°    -z     +x  stable, UPSIDE DOWN
    5e-13       173.02°  180.00°   6.98°  180.00°    -z     -x  stable, UPSIDE DOWN
