Balances of the satellite as described
  orbit                  400 km up, 92.6 minutes
  mass                   6.2 kg
  center of mass         0.004194, 0, -0.005161 m
  inertia about x, y, z  0.0684215, 0.0881925, 0.029771 kg·m²

At 2e-12 kg/m³: 28 balances, 2 stable
  density  camera error       yaw    pitch      roll  down  ahead  disturbance
    2e-12         2.71°     0.00°   -2.71°     0.00°    +z     +x  topples after a 1° nudge
    2e-12        17.91°   180.00°   17.91°     0.00°    +z     -x  topples after a 1° nudge
    2e-12        28.87°    -6.02°   28.83°    -1.61°    +z     +x  doubles in 0.083 orbits
    2e-12        28.87°     6.02°   28.83°     1.61°    +z     +x  doubles in 0.083 orbits
    2e-12        52.39°    -9.70°   52.23°    -4.93°    -x     +z  doubles in 0.097 orbits
    2e-12        52.39°     9.70°   52.23°     4.93°    -x     +z  doubles in 0.097 orbits
    2e-12        67.26°    21.40°  -66.68°   -12.42°    +x     -z  doubles in 0.065 orbits
    2e-12        67.26°   -21.40°  -66.68°    12.42°    +x     -z  doubles in 0.065 orbits
    2e-12        80.05°   180.00°  -80.05°     0.00°    +x     +z  doubles in 0.094 orbits
    2e-12        85.70°   138.08°   19.51°    85.44°    +y     -x  doubles in 0.079 orbits
    2e-12        85.70°  -138.08°   19.51°   -85.44°    -y     -x  doubles in 0.079 orbits
    2e-12        88.28°     0.00°  -88.28°     0.00°    +x     -z  doubles in 0.095 orbits
    2e-12        90.00°   162.70°    0.00°    90.00°    +y     -x  doubles in 0.066 orbits
    2e-12        90.00°   -73.14°    0.00°    90.00°    +y     -z  doubles in 0.067 orbits
    2e-12        90.00°  -162.70°    0.00°   -90.00°    -y     -x  doubles in 0.066 orbits
    2e-12        90.00°    73.14°    0.00°   -90.00°    -y     -z  doubles in 0.067 orbits
    2e-12        91.72°     0.00°   88.28°   180.00°    -x     -z  doubles in 0.095 orbits
    2e-12        94.30°   138.08°  -19.51°    94.56°    +y     -x  doubles in 0.081 orbits
    2e-12        94.30°  -138.08°  -19.51°   -94.56°    -y     -x  doubles in 0.081 orbits
    2e-12        99.95°   180.00°   80.05°   180.00°    -x     +z  doubles in 0.094 orbits
    2e-12       112.74°   -21.40°   66.68°   167.58°    -x     -z  doubles in 0.049 orbits
    2e-12       112.74°    21.40°   66.68°  -167.58°    -x     -z  doubles in 0.049 orbits
    2e-12       127.61°     9.70°  -52.23°   175.07°    +x     +z  doubles in 0.12 orbits
    2e-12       127.61°    -9.70°  -52.23°  -175.07°    +x     +z  doubles in 0.12 orbits
    2e-12       151.13°    -6.02°  -28.83°  -178.39°    -z     +x  doubles in 0.14 orbits
    2e-12       151.13°     6.02°  -28.83°   178.39°    -z     +x  doubles in 0.14 orbits
    2e-12       162.09°   180.00°  -17.91°   180.00°    -z     -x  stable, UPSIDE DOWN
    2e-12       177.29°     0.00°    2.71°   180.00°    -z     +x  stable, UPSIDE DOWN

Nothing is recommended: no design has a stable balance with the camera within 10° of straight down at every listed density.
  At 2e-12 kg/m³, disturbances grow in every balance that's on target.

Warning: it could also settle upside down. These balances are stable too.
  density  camera error      yaw    pitch     roll  down  ahead  disturbance
    2e-12       162.09°  180.00°  -17.91°  180.00°    -z     -x  stable, UPSIDE DOWN
    2e-12       177.29°    0.00°    2.71°  180.00°    -z     +x  stable, UPSIDE DOWN
