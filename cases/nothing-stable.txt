Balances of a trim of 0 kg
  orbit                  400 km up, 92.6 minutes
  mass                   7.1 kg
  center of mass         0.000845, 0.005352, 0.005493 m
  inertia about x, y, z  0.073156, 0.0925312, 0.0348208 kg·m²

At 1e-12 kg/m³: 28 balances, 0 stable
  density  camera error      yaw    pitch    roll  down  ahead  disturbance
    1e-12        29.88°  152.22°  -37.52°   7.74°    +z     -x  doubles in 0.042 orbits
    1e-12        29.89°   57.59°  -28.09°  79.29°    +y     +z  doubles in 0.08 orbits
  and 26 more

At 3e-12 kg/m³: 28 balances, 0 stable
  density  camera error       yaw    pitch    roll  down  ahead  disturbance
    3e-12        34.38°    56.05°  -22.47°  81.73°    +y     +z  doubles in 0.077 orbits
    3e-12        37.29°  -126.99°  -19.76°  83.62°    +y     -z  doubles in 0.025 orbits
  and 26 more

Designs tried, with the camera error of the best stable balance at each density
  trim kg  1e-12  3e-12  verdict  stable upside down
        0   none   none  fails    no
      0.2   none   none  fails    no

Nothing is recommended: no design has a stable balance with the camera within 1° of straight down at every listed density.
The closest is a trim of 0 kg.
  At 1e-12 kg/m³, no balance that was found is on target, or stable.
  At 3e-12 kg/m³, no balance that was found is on target, or stable.

No stable balance was found that's upside down or off target.
