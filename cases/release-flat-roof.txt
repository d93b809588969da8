Balances of the satellite as described
  orbit                  400 km up, 92.6 minutes
  mass                   8.419 kg
  center of mass         0.004252, 0, -0.008792 m
  inertia about x, y, z  0.0974342, 0.104195, 0.0213934 kg·m²

At 3.2e-12 kg/m³: 40 balances, 6 stable
  density  camera error       yaw    pitch      roll  down  ahead  disturbance
  3.2e-12         0.42°     0.00°   -0.42°     0.00°    +z     +x  stable
  3.2e-12         0.51°     0.00°    0.51°     0.00°    +z     +x  doubles in 0.024 orbits
  3.2e-12         1.66°   180.00°    1.66°     0.00°    +z     -x  stable
  3.2e-12         2.05°   180.00°   -2.05°     0.00°    +z     -x  doubles in 0.025 orbits
  3.2e-12         6.28°    60.84°    6.01°    -1.81°    +z     -y  doubles in 0.027 orbits
  3.2e-12         6.28°   -60.84°    6.01°     1.81°    +z     +y  doubles in 0.027 orbits
  3.2e-12         7.01°    78.80°    6.59°    -2.41°    +z     -y  doubles in 0.12 orbits
  3.2e-12         7.01°   -78.80°    6.59°     2.41°    +z     +y  doubles in 0.12 orbits
  3.2e-12        55.21°   180.00°  -55.21°     0.00°    +x     +z  stable
  3.2e-12        61.44°     0.00°  -61.44°     0.00°    +x     -z  doubles in 0.018 orbits
  3.2e-12        83.17°  -155.91°  -74.39°    63.78°    +x     +y  doubles in 0.029 orbits
  3.2e-12        83.17°   155.91°  -74.39°   -63.78°    +x     -y  doubles in 0.029 orbits
  3.2e-12        83.35°   160.79°  -69.11°   -71.05°    +x     -y  doubles in 0.062 orbits
  3.2e-12        83.35°  -160.79°  -69.11°    71.05°    +x     +y  doubles in 0.062 orbits
  3.2e-12        90.00°    -1.43°    0.00°    90.00°    +y     +x  doubles in 0.063 orbits
  3.2e-12        90.00°  -179.05°    0.00°    90.00°    +y     -x  doubles in 0.063 orbits
  3.2e-12        90.00°   119.87°    0.00°    90.00°    +y     +z  doubles in 0.076 orbits
  3.2e-12        90.00°   -58.09°    0.00°    90.00°    +y     -z  doubles in 0.017 orbits
  3.2e-12        90.00°     1.43°    0.00°   -90.00°    -y     +x  doubles in 0.063 orbits
  3.2e-12        90.00°   179.05°    0.00°   -90.00°    -y     -x  doubles in 0.063 orbits
  3.2e-12        90.00°    58.09°    0.00°   -90.00°    -y     -z  doubles in 0.017 orbits
  3.2e-12        90.00°  -119.87°    0.00°   -90.00°    -y     +z  doubles in 0.076 orbits
  3.2e-12        90.00°    -1.33°    0.00°   -90.00°    -y     +x  doubles in 0.024 orbits
  3.2e-12        90.00°     1.33°    0.00°    90.00°    +y     +x  doubles in 0.024 orbits
  3.2e-12        90.00°  -179.11°    0.00°   -90.00°    -y     -x  doubles in 0.025 orbits
  3.2e-12        90.00°   179.11°    0.00°    90.00°    +y     -x  doubles in 0.025 orbits
  3.2e-12        96.65°  -160.79°   69.11°   108.95°    -x     -y  doubles in 0.061 orbits
  3.2e-12        96.65°   160.79°   69.11°  -108.95°    -x     +y  doubles in 0.061 orbits
  3.2e-12        96.83°  -155.91°   74.39°   116.22°    -x     -y  doubles in 0.03 orbits
  3.2e-12        96.83°   155.91°   74.39°  -116.22°    -x     +y  doubles in 0.03 orbits
  3.2e-12       118.56°     0.00°   61.44°   180.00°    -x     -z  doubles in 0.018 orbits
  3.2e-12       124.79°   180.00°   55.21°   180.00°    -x     +z  stable, UPSIDE DOWN
  3.2e-12       172.99°    78.80°   -6.59°  -177.59°    -z     +y  doubles in 0.13 orbits
  3.2e-12       172.99°   -78.80°   -6.59°   177.59°    -z     -y  doubles in 0.13 orbits
  3.2e-12       173.72°   -60.84°   -6.01°   178.19°    -z     -y  doubles in 0.026 orbits
  3.2e-12       173.72°    60.84°   -6.01°  -178.19°    -z     +y  doubles in 0.026 orbits
  3.2e-12       177.95°   180.00°    2.05°   180.00°    -z     -x  doubles in 0.025 orbits
  3.2e-12       178.34°   180.00°   -1.66°   180.00°    -z     -x  stable, UPSIDE DOWN
  3.2e-12       179.49°     0.00°   -0.51°   180.00°    -z     +x  doubles in 0.024 orbits
  3.2e-12       179.58°     0.00°    0.42°   180.00°    -z     +x  stable, UPSIDE DOWN

Releases, with 30 orbits to settle
  density  release  widest  at the end  outcome
  3.2e-12        1      1°          1°  settles after 0 orbits
  3.2e-12        2       -           -  turns over in orbit 1

Nothing is recommended: no design that aims well enough settles from every release.

Warning: it could also settle upside down. These balances are stable too.
  density  camera error      yaw    pitch     roll  down  ahead  disturbance
  3.2e-12        55.21°  180.00°  -55.21°    0.00°    +x     +z  stable
  3.2e-12       124.79°  180.00°   55.21°  180.00°    -x     +z  stable, UPSIDE DOWN
  3.2e-12       178.34°  180.00°   -1.66°  180.00°    -z     -x  stable, UPSIDE DOWN
  3.2e-12       179.58°    0.00°    0.42°  180.00°    -z     +x  stable, UPSIDE DOWN
