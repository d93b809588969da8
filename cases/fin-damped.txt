Balances of the satellite as described
  orbit                  400 km up, 92.6 minutes
  mass                   6.2 kg
  center of mass         0.004194, 0, -0.005161 m
  inertia about x, y, z  0.0684215, 0.0881925, 0.029771 kg·m²

At 2e-12 kg/m³: 28 balances, 4 stable
  density  camera error       yaw    pitch      roll  down  ahead  disturbance
    2e-12         2.71°     0.00°   -2.71°     0.00°    +z     +x  stable
    2e-12        17.91°   180.00°   17.91°     0.00°    +z     -x  stable
    2e-12        28.87°    -6.02°   28.83°    -1.61°    +z     +x  doubles in 0.1 orbits
    2e-12        28.87°     6.02°   28.83°     1.61°    +z     +x  doubles in 0.1 orbits
    2e-12        52.39°    -9.70°   52.23°    -4.93°    -x     +z  doubles in 0.15 orbits
    2e-12        52.39°     9.70°   52.23°     4.93°    -x     +z  doubles in 0.15 orbits
    2e-12        67.26°    21.40°  -66.68°   -12.42°    +x     -z  doubles in 0.069 orbits
    2e-12        67.26°   -21.40°  -66.68°    12.42°    +x     -z  doubles in 0.069 orbits
    2e-12        80.05°   180.00°  -80.05°     0.00°    +x     +z  doubles in 0.1 orbits
    2e-12        85.70°   138.08°   19.51°    85.44°    +y     -x  doubles in 0.086 orbits
    2e-12        85.70°  -138.08°   19.51°   -85.44°    -y     -x  doubles in 0.086 orbits
    2e-12        88.28°     0.00°  -88.28°     0.00°    +x     -z  doubles in 0.1 orbits
    2e-12        90.00°   162.70°    0.00°    90.00°    +y     -x  doubles in 0.075 orbits
    2e-12        90.00°   -73.14°    0.00°    90.00°    +y     -z  doubles in 0.072 orbits
    2e-12        90.00°  -162.70°    0.00°   -90.00°    -y     -x  doubles in 0.075 orbits
    2e-12        90.00°    73.14°    0.00°   -90.00°    -y     -z  doubles in 0.072 orbits
    2e-12        91.72°     0.00°   88.28°   180.00°    -x     -z  doubles in 0.1 orbits
    2e-12        94.30°   138.08°  -19.51°    94.56°    +y     -x  doubles in 0.088 orbits
    2e-12        94.30°  -138.08°  -19.51°   -94.56°    -y     -x  doubles in 0.088 orbits
    2e-12        99.95°   180.00°   80.05°   180.00°    -x     +z  doubles in 0.1 orbits
    2e-12       112.74°   -21.40°   66.68°   167.58°    -x     -z  doubles in 0.053 orbits
    2e-12       112.74°    21.40°   66.68°  -167.58°    -x     -z  doubles in 0.053 orbits
    2e-12       127.61°     9.70°  -52.23°   175.07°    +x     +z  doubles in 0.16 orbits
    2e-12       127.61°    -9.70°  -52.23°  -175.07°    +x     +z  doubles in 0.16 orbits
    2e-12       151.13°    -6.02°  -28.83°  -178.39°    -z     +x  doubles in 0.18 orbits
    2e-12       151.13°     6.02°  -28.83°   178.39°    -z     +x  doubles in 0.18 orbits
    2e-12       162.09°   180.00°  -17.91°   180.00°    -z     -x  stable, UPSIDE DOWN
    2e-12       177.29°     0.00°    2.71°   180.00°    -z     +x  stable, UPSIDE DOWN

Recommended: the satellite as described
At every listed density, it has a stable balance with the camera within 2.71° of straight down.
  density  camera error    yaw   pitch   roll  down  ahead  disturbance
    2e-12         2.71°  0.00°  -2.71°  0.00°    +z     +x  stable

Warning: it could also settle upside down. These balances are stable too.
  density  camera error      yaw    pitch     roll  down  ahead  disturbance
    2e-12        17.91°  180.00°   17.91°    0.00°    +z     -x  stable
    2e-12       162.09°  180.00°  -17.91°  180.00°    -z     -x  stable, UPSIDE DOWN
    2e-12       177.29°    0.00°    2.71°  180.00°    -z     +x  stable, UPSIDE DOWN
