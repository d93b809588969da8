Balances of a boom of 3 m
  orbit                  550 km up, 95.6 minutes
  mass                   8.69 kg
  center of mass         -0.004143, 0, -0.117837 m
  inertia about x, y, z  3.09364, 3.19181, 0.110897 kg·m²

At 1e-13 kg/m³: 24 balances, 4 stable
  density  camera error       yaw    pitch      roll  down  ahead  disturbance
    1e-13         1.40°   180.00°   -1.40°     0.00°    +z     -x  stable
    1e-13         1.44°     0.00°    1.44°     0.00°    +z     +x  stable
    1e-13         1.67°   131.83°   -1.12°     1.24°    +z     -y  doubles in 0.17 orbits
    1e-13         1.67°  -131.83°   -1.12°    -1.24°    +z     +y  doubles in 0.17 orbits
    1e-13        89.97°     0.00°  -89.97°     0.00°    +x     -z  doubles in 0.067 orbits
    1e-13        89.98°   180.00°  -89.98°     0.00°    +x     +z  doubles in 0.066 orbits
    1e-13        89.98°     4.10°   72.28°   -89.95°    -x     -y  doubles in 0.1 orbits
    1e-13        89.98°    -4.10°   72.28°    89.95°    -x     +y  doubles in 0.1 orbits
    1e-13        90.00°    -4.21°    0.00°    90.00°    +y     +x  doubles in 0.087 orbits
    1e-13        90.00°  -175.74°    0.00°    90.00°    +y     -x  doubles in 0.087 orbits
    1e-13        90.00°    90.04°    0.00°    90.00°    +y     +z  doubles in 0.064 orbits
    1e-13        90.00°   -89.99°    0.00°    90.00°    +y     -z  doubles in 0.064 orbits
    1e-13        90.00°     4.21°    0.00°   -90.00°    -y     +x  doubles in 0.087 orbits
    1e-13        90.00°   175.74°    0.00°   -90.00°    -y     -x  doubles in 0.087 orbits
    1e-13        90.00°    89.99°    0.00°   -90.00°    -y     -z  doubles in 0.064 orbits
    1e-13        90.00°   -90.04°    0.00°   -90.00°    -y     +z  doubles in 0.064 orbits
    1e-13        90.02°    -4.10°  -72.28°    90.05°    +x     -y  doubles in 0.1 orbits
    1e-13        90.02°     4.10°  -72.28°   -90.05°    +x     +y  doubles in 0.1 orbits
    1e-13        90.02°   180.00°   89.98°   180.00°    -x     +z  doubles in 0.066 orbits
    1e-13        90.03°     0.00°   89.97°   180.00°    -x     -z  doubles in 0.067 orbits
    1e-13       178.33°   131.83°    1.12°   178.76°    -z     +y  doubles in 0.17 orbits
    1e-13       178.33°  -131.83°    1.12°  -178.76°    -z     -y  doubles in 0.17 orbits
    1e-13       178.56°     0.00°   -1.44°   180.00°    -z     +x  stable, UPSIDE DOWN
    1e-13       178.60°   180.00°    1.40°   180.00°    -z     -x  stable, UPSIDE DOWN

At 5e-13 kg/m³: 24 balances, 4 stable
  density  camera error       yaw    pitch      roll  down  ahead  disturbance
    5e-13         6.98°   180.00°   -6.98°     0.00°    +z     -x  stable
    5e-13         7.03°     0.00°    7.03°     0.00°    +z     +x  stable
    5e-13         8.42°   160.58°   -7.98°     2.72°    +z     -x  doubles in 0.12 orbits
    5e-13         8.42°  -160.58°   -7.98°    -2.72°    +z     -x  doubles in 0.12 orbits
    5e-13        89.58°    25.55°   41.38°   -89.45°    -y     +x  doubles in 0.096 orbits
    5e-13        89.58°   -25.55°   41.38°    89.45°    +y     +x  doubles in 0.096 orbits
    5e-13        89.95°     0.00°  -89.95°     0.00°    +x     -z  doubles in 0.067 orbits
    5e-13        90.00°   180.00°  -90.00°     0.00°    +x     +z  doubles in 0.066 orbits
    5e-13        90.00°   -19.76°    0.00°    90.00°    +y     +x  doubles in 0.083 orbits
    5e-13        90.00°  -160.13°    0.00°    90.00°    +y     -x  doubles in 0.085 orbits
    5e-13        90.00°    90.10°    0.00°    90.00°    +y     +z  doubles in 0.064 orbits
    5e-13        90.00°   -90.05°    0.00°    90.00°    +y     -z  doubles in 0.065 orbits
    5e-13        90.00°    19.76°    0.00°   -90.00°    -y     +x  doubles in 0.083 orbits
    5e-13        90.00°   160.13°    0.00°   -90.00°    -y     -x  doubles in 0.085 orbits
    5e-13        90.00°    90.05°    0.00°   -90.00°    -y     -z  doubles in 0.065 orbits
    5e-13        90.00°   -90.10°    0.00°   -90.00°    -y     +z  doubles in 0.064 orbits
    5e-13        90.00°     0.00°   90.00°     0.00°    -x     +z  doubles in 0.066 orbits
    5e-13        90.05°     0.00°   89.95°   180.00°    -x     -z  doubles in 0.067 orbits
    5e-13        90.42°   -25.55°  -41.38°    90.55°    +y     +x  doubles in 0.096 orbits
    5e-13        90.42°    25.55°  -41.38°   -90.55°    -y     +x  doubles in 0.096 orbits
    5e-13       171.58°   160.58°    7.98°   177.28°    -z     -x  doubles in 0.12 orbits
    5e-13       171.58°  -160.58°    7.98°  -177.28°    -z     -x  doubles in 0.12 orbits
    5e-13       172.97°     0.00°   -7.03°   180.00°    -z     +x  stable, UPSIDE DOWN
    5e-13       173.02°   180.00°    6.98°   180.00°    -z     -x  stable, UPSIDE DOWN

Designs tried, with the camera error of the best stable balance at each density
  boom m   1e-13   5e-13  settled  verdict      stable upside down
       0  87.44°  86.68°        -  fails        yes
       1   1.38°   8.01°   4 of 4  passes       yes
       2   1.47°   7.26°   4 of 4  passes       yes
       3   1.40°   6.98°   4 of 4  recommended  yes
       4   1.35°   6.77°   3 of 4  fails        yes

Releases, with 30 orbits to settle
  density  release  widest  at the end  outcome
    1e-13        1     28°          3°  settles after 13 orbits
    1e-13        2     18°          2°  settles after 7 orbits
    5e-13        1     28°          8°  settles after 22 orbits
    5e-13        2     22°          7°  settles after 11 orbits

Recommended: a boom of 3 m
At every listed density, it has a stable balance with the camera within 6.98° of straight down.
  density  camera error      yaw   pitch   roll  down  ahead  disturbance
    1e-13         1.40°  180.00°  -1.40°  0.00°    +z     -x  stable
    5e-13         6.98°  180.00°  -6.98°  0.00°    +z     -x  stable

Warning: it could also settle upside down. These balances are stable too.
  density  camera error      yaw   pitch     roll  down  ahead  disturbance
    1e-13       178.56°    0.00°  -1.44°  180.00°    -z     +x  stable, UPSIDE DOWN
    1e-13       178.60°  180.00°   1.40°  180.00°    -z     -x  stable, UPSIDE DOWN
    5e-13       172.97°    0.00°  -7.03°  180.00°    -z     +x  stable, UPSIDE DOWN
    5e-13       173.02°  180.00°   6.98°  180.00°    -z     -x  stable, UPSIDE DOWN
