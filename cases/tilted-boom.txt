Balances of a boom of 1 m
  orbit                  500 km up, 94.6 minutes
  mass                   7.43 kg
  center of mass         0.007077, 0.001771, -0.044098 m
  inertia about x, y, z  0.477445, 0.501124, 0.0433417 kg·m²

At 1e-13 kg/m³: 24 balances, 4 stable
  density  camera error      yaw  pitch   roll  down  ahead  disturbance
    1e-13         1.27°   19.57°  7.36°  4.02°    +z     +x  stable
    1e-13         3.66°  130.21°  4.85°  4.65°    +z     -y  doubles in 0.11 orbits
    1e-13         4.20°  161.65°  4.34°  3.98°    +z     -x  stable
  and 21 more

At 4e-13 kg/m³: 24 balances, 4 stable
  density  camera error      yaw   pitch   roll  down  ahead  disturbance
    4e-13         3.27°   26.30°  11.39°  6.14°    +z     +x  stable
    4e-13         7.81°  140.14°   1.16°  7.26°    +z     -x  doubles in 0.057 orbits
    4e-13         8.28°  151.82°   0.40°  6.28°    +z     -x  stable
  and 21 more

Designs tried, with the camera error of the best stable balance at each density
  boom m  1e-13    4e-13  verdict      stable upside down
       1  1.27°    3.27°  recommended  yes
       2  0.55°  171.78°  fails        yes
       3  1.08°  171.75°  fails        yes

Recommended: a boom of 1 m
At every listed density, it has a stable balance with the camera within 3.27° of straight down.
  density  camera error     yaw   pitch   roll  down  ahead  disturbance
    1e-13         1.27°  19.57°   7.36°  4.02°    +z     +x  stable
    4e-13         3.27°  26.30°  11.39°  6.14°    +z     +x  stable

Warning: it could also settle upside down. These balances are stable too.
  density  camera error       yaw    pitch      roll  down  ahead  disturbance
    1e-13       175.80°  -161.65°   -4.34°  -176.02°    -z     -x  stable, UPSIDE DOWN
    1e-13       178.73°   -19.57°   -7.36°  -175.98°    -z     +x  stable, UPSIDE DOWN
    4e-13       171.72°  -151.82°   -0.40°  -173.72°    -z     -x  stable, UPSIDE DOWN
    4e-13       176.73°   -26.30°  -11.39°  -173.86°    -z     +x  stable, UPSIDE DOWN
