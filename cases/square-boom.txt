Balances of a boom of 1 m
  orbit                  500 km up, 94.6 minutes
  mass                   4.22 kg
  center of mass         0, 0, -0.058626 m
  inertia about x, y, z  0.311788, 0.311788, 0.006667 kg·m²

At 5e-13 kg/m³: 34 balances, 8 stable
  density  camera error       yaw    pitch      roll  down  ahead  disturbance
    5e-13         6.57°     0.00°    6.57°     0.00°    +z     +x  doubles in 11 orbits
    5e-13         6.57°   180.00°   -6.57°     0.00°    +z     -x  doubles in 11 orbits
    5e-13         6.57°    90.00°    0.00°     6.57°    +z     -y  doubles in 11 orbits
    5e-13         6.57°   -90.00°    0.00°    -6.57°    +z     +y  doubles in 11 orbits
    5e-13         9.24°  -134.63°   -6.52°    -6.56°    +z     +y  stable
    5e-13         9.24°    45.37°    6.52°     6.56°    +z     -y  stable
    5e-13         9.24°   134.63°   -6.52°     6.56°    +z     -y  stable
    5e-13         9.24°   -45.37°    6.52°    -6.56°    +z     +y  stable
    5e-13        90.00°   -18.50°    0.00°    90.00°    +y     +x  doubles in 0.093 orbits
    5e-13        90.00°  -161.50°    0.00°    90.00°    +y     -x  doubles in 0.093 orbits
    5e-13        90.00°    90.00°    0.00°    90.00°    +y     +z  doubles in 0.064 orbits, one of a family
    5e-13        90.00°   -90.00°    0.00°    90.00°    +y     -z  doubles in 0.065 orbits, one of a family
    5e-13        90.00°    18.50°    0.00°   -90.00°    -y     +x  doubles in 0.093 orbits
    5e-13        90.00°   161.50°    0.00°   -90.00°    -y     -x  doubles in 0.093 orbits
    5e-13        90.00°   108.50°   90.00°     0.00°    -x     -y  doubles in 0.093 orbits
    5e-13        90.00°  -108.50°   90.00°     0.00°    -x     +y  doubles in 0.093 orbits
    5e-13        90.00°    71.50°  -90.00°     0.00°    +x     -y  doubles in 0.093 orbits
    5e-13        90.00°   -71.50°  -90.00°     0.00°    +x     +y  doubles in 0.093 orbits
    5e-13        90.00°  -154.79°   45.00°    90.00°    +y     -x  doubles in 0.092 orbits
    5e-13        90.00°    25.21°   45.00°   -90.00°    -x     -y  doubles in 0.092 orbits
    5e-13        90.00°   154.79°  -45.00°   -90.00°    +x     -y  doubles in 0.092 orbits
    5e-13        90.00°   -25.21°  -45.00°    90.00°    +x     -y  doubles in 0.092 orbits
    5e-13        90.00°   -25.21°   45.00°    90.00°    +y     +x  doubles in 0.092 orbits
    5e-13        90.00°    25.21°  -45.00°   -90.00°    +x     +y  doubles in 0.092 orbits
    5e-13        90.00°   154.79°   45.00°   -90.00°    -y     -x  doubles in 0.092 orbits
    5e-13        90.00°  -154.79°  -45.00°    90.00°    +x     +y  doubles in 0.092 orbits
    5e-13       170.76°   134.63°    6.52°   173.44°    -z     +y  stable, UPSIDE DOWN
    5e-13       170.76°    45.37°   -6.52°   173.44°    -z     +x  stable, UPSIDE DOWN
    5e-13       170.76°  -134.63°    6.52°  -173.44°    -z     -x  stable, UPSIDE DOWN
    5e-13       170.76°   -45.37°   -6.52°  -173.44°    -z     +x  stable, UPSIDE DOWN
    5e-13       173.43°     0.00°   -6.57°   180.00°    -z     +x  doubles in 11 orbits
    5e-13       173.43°   180.00°    6.57°   180.00°    -z     -x  doubles in 11 orbits
    5e-13       173.43°    90.00°    0.00°   173.43°    -z     +y  doubles in 11 orbits
    5e-13       173.43°   -90.00°    0.00°  -173.43°    -z     -y  doubles in 11 orbits

Recommended: a boom of 1 m
At every listed density, it has a stable balance with the camera within 9.24° of straight down.
  density  camera error       yaw   pitch    roll  down  ahead  disturbance
    5e-13         9.24°  -134.63°  -6.52°  -6.56°    +z     +y  stable

Warning: it could also settle upside down. These balances are stable too.
  density  camera error       yaw   pitch      roll  down  ahead  disturbance
    5e-13       170.76°   134.63°   6.52°   173.44°    -z     +y  stable, UPSIDE DOWN
    5e-13       170.76°    45.37°  -6.52°   173.44°    -z     +x  stable, UPSIDE DOWN
    5e-13       170.76°  -134.63°   6.52°  -173.44°    -z     -x  stable, UPSIDE DOWN
    5e-13       170.76°   -45.37°  -6.52°  -173.44°    -z     +x  stable, UPSIDE DOWN
