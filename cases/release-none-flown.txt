Balances of a boom of 0.5 m
  orbit                  550 km up, 95.6 minutes
  mass                   8.615 kg
  center of mass         -0.004179, 0, -0.015699 m
  inertia about x, y, z  0.141435, 0.239596, 0.110895 kg·m²

At 5e-13 kg/m³: 24 balances, 4 stable
  density  camera error       yaw    pitch      roll  down  ahead  disturbance
    5e-13        15.34°     0.00°   15.34°     0.00°    +z     +x  stable
    5e-13        20.26°   180.00°  -20.26°     0.00°    +z     -x  stable
    5e-13        33.70°   161.05°   33.60°    -2.77°    +z     -x  doubles in 0.17 orbits
    5e-13        33.70°  -161.05°   33.60°     2.77°    +z     -x  doubles in 0.17 orbits
    5e-13        84.00°     0.00°   84.00°     0.00°    -x     +z  doubles in 0.22 orbits
    5e-13        87.24°     9.34°  -35.29°    86.62°    +y     +x  doubles in 0.098 orbits
    5e-13        87.24°    -9.34°  -35.29°   -86.62°    -y     +x  doubles in 0.098 orbits
    5e-13        87.45°   180.00°   87.45°     0.00°    -x     -z  doubles in 0.26 orbits
    5e-13        90.00°   -33.88°    0.00°    90.00°    +y     +x  doubles in 0.083 orbits
    5e-13        90.00°  -142.28°    0.00°    90.00°    +y     -x  doubles in 0.08 orbits
    5e-13        90.00°    95.71°    0.00°    90.00°    +y     +z  doubles in 0.077 orbits
    5e-13        90.00°   -98.01°    0.00°    90.00°    +y     -z  doubles in 0.082 orbits
    5e-13        90.00°    33.88°    0.00°   -90.00°    -y     +x  doubles in 0.083 orbits
    5e-13        90.00°   142.28°    0.00°   -90.00°    -y     -x  doubles in 0.08 orbits
    5e-13        90.00°    98.01°    0.00°   -90.00°    -y     -z  doubles in 0.082 orbits
    5e-13        90.00°   -95.71°    0.00°   -90.00°    -y     +z  doubles in 0.077 orbits
    5e-13        92.55°   180.00°  -87.45°   180.00°    +x     -z  doubles in 0.26 orbits
    5e-13        92.76°    -9.34°   35.29°   -93.38°    -y     +x  doubles in 0.098 orbits
    5e-13        92.76°     9.34°   35.29°    93.38°    +y     +x  doubles in 0.098 orbits
    5e-13        96.00°     0.00°  -84.00°   180.00°    +x     +z  doubles in 0.22 orbits
    5e-13       146.30°   161.05°  -33.60°  -177.23°    -z     -x  doubles in 0.12 orbits
    5e-13       146.30°  -161.05°  -33.60°   177.23°    -z     -x  doubles in 0.12 orbits
    5e-13       159.74°   180.00°   20.26°   180.00°    -z     -x  stable, UPSIDE DOWN
    5e-13       164.66°     0.00°  -15.34°   180.00°    -z     +x  stable, UPSIDE DOWN

Designs tried, with the camera error of the best stable balance at each density
  boom m   5e-13  settled  verdict  stable upside down
       0  86.68°        -  fails    yes
     0.5  15.34°        -  fails    yes

Nothing is recommended: no design has a stable balance with the camera within 10° of straight down at every listed density.
The closest is a boom of 0.5 m.
  At 5e-13 kg/m³, the best stable balance is 15.34° off.

Warning: it could also settle upside down. These balances are stable too.
  density  camera error      yaw    pitch     roll  down  ahead  disturbance
    5e-13        15.34°    0.00°   15.34°    0.00°    +z     +x  stable
    5e-13        20.26°  180.00°  -20.26°    0.00°    +z     -x  stable
    5e-13       159.74°  180.00°   20.26°  180.00°    -z     -x  stable, UPSIDE DOWN
    5e-13       164.66°    0.00°  -15.34°  180.00°    -z     +x  stable, UPSIDE DOWN
