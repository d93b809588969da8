Balances of a boom of 2 m
  orbit                  550 km up, 95.6 minutes
  mass                   8.66 kg
  center of mass         -0.004157, 0, -0.074596 m
  inertia about x, y, z  1.40082, 1.49898, 0.110896 kg·m²

At 5e-13 kg/m³: 24 balances, 4 stable
  density  camera error       yaw    pitch      roll  down  ahead  disturbance
    5e-13         7.26°     0.00°    7.26°     0.00°    +z     +x  stable
    5e-13         7.27°   180.00°   -7.27°     0.00°    +z     -x  stable
    5e-13         8.66°   160.65°   -8.24°     2.67°    +z     -x  doubles in 0.12 orbits
    5e-13         8.66°  -160.65°   -8.24°    -2.67°    +z     -x  doubles in 0.12 orbits
    5e-13        88.96°    27.28°   41.55°   -88.61°    -y     +x  doubles in 0.1 orbits
    5e-13        88.96°   -27.28°   41.55°    88.61°    +y     +x  doubles in 0.1 orbits
    5e-13        89.93°     0.00°   89.93°     0.00°    -x     +z  doubles in 0.069 orbits
    5e-13        89.96°     0.00°  -89.96°     0.00°    +x     -z  doubles in 0.071 orbits
    5e-13        90.00°   -20.24°    0.00°    90.00°    +y     +x  doubles in 0.082 orbits
    5e-13        90.00°  -159.63°    0.00°    90.00°    +y     -x  doubles in 0.084 orbits
    5e-13        90.00°    90.16°    0.00°    90.00°    +y     +z  doubles in 0.065 orbits
    5e-13        90.00°   -90.17°    0.00°    90.00°    +y     -z  doubles in 0.066 orbits
    5e-13        90.00°    20.24°    0.00°   -90.00°    -y     +x  doubles in 0.082 orbits
    5e-13        90.00°   159.63°    0.00°   -90.00°    -y     -x  doubles in 0.084 orbits
    5e-13        90.00°    90.17°    0.00°   -90.00°    -y     -z  doubles in 0.066 orbits
    5e-13        90.00°   -90.16°    0.00°   -90.00°    -y     +z  doubles in 0.065 orbits
    5e-13        90.04°     0.00°   89.96°   180.00°    -x     -z  doubles in 0.071 orbits
    5e-13        90.07°     0.00°  -89.93°   180.00°    +x     +z  doubles in 0.069 orbits
    5e-13        91.04°   -27.28°  -41.55°    91.39°    +y     +x  doubles in 0.1 orbits
    5e-13        91.04°    27.28°  -41.55°   -91.39°    -y     +x  doubles in 0.1 orbits
    5e-13       171.34°   160.65°    8.24°   177.33°    -z     -x  doubles in 0.12 orbits
    5e-13       171.34°  -160.65°    8.24°  -177.33°    -z     -x  doubles in 0.12 orbits
    5e-13       172.73°   180.00°    7.27°   180.00°    -z     -x  stable, UPSIDE DOWN
    5e-13       172.74°     0.00°   -7.26°   180.00°    -z     +x  stable, UPSIDE DOWN

Designs tried, with the camera error of the best stable balance at each density
  boom m  5e-13  settled  verdict  stable upside down
       1  8.01°   2 of 3  fails    yes
       2  7.26°   2 of 3  fails    yes
       3  6.98°   0 of 3  fails    yes
       4  6.77°   0 of 3  fails    yes

Releases, with 12 orbits to settle
  density  release  widest  at the end  outcome
    5e-13        1     28°          9°  settles after 11 orbits
    5e-13        2     24°          9°  settles after 10 orbits
    5e-13        3       -           -  turns over in orbit 1

Nothing is recommended: no design that aims well enough settles from every release.
The closest is a boom of 2 m.

Warning: it could also settle upside down. These balances are stable too.
  density  camera error      yaw   pitch     roll  down  ahead  disturbance
    5e-13       172.73°  180.00°   7.27°  180.00°    -z     -x  stable, UPSIDE DOWN
    5e-13       172.74°    0.00°  -7.26°  180.00°    -z     +x  stable, UPSIDE DOWN
