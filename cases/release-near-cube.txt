Balances of the satellite as described
  orbit                  500 km up, 94.6 minutes
  mass                   1.3 kg
  center of mass         0, 0, 0 m
  inertia about x, y, z  0.00217535, 0.00217969, 0.002171 kg·m²

At 0 kg/m³: 24 balances, 8 stable
  density  camera error      yaw    pitch     roll  down  ahead  disturbance
        0         0.00°    0.00°    0.00°    0.00°    +z     +x  stable
        0         0.00°  180.00°    0.00°    0.00°    +z     -x  stable
        0         0.00°   90.00°    0.00°    0.00°    +z     -y  doubles in 28 orbits
        0         0.00°  -90.00°    0.00°    0.00°    +z     +y  doubles in 28 orbits
        0        90.00°    0.00°    0.00°   90.00°    +y     +x  doubles in 1.4 orbits
        0        90.00°  180.00°    0.00°   90.00°    +y     -x  doubles in 1.4 orbits
        0        90.00°   90.00°    0.00°   90.00°    +y     +z  doubles in 1 orbits
        0        90.00°  -90.00°    0.00°   90.00°    +y     -z  doubles in 1 orbits
        0        90.00°    0.00°    0.00°  -90.00°    -y     +x  doubles in 1.4 orbits
        0        90.00°  180.00°    0.00°  -90.00°    -y     -x  doubles in 1.4 orbits
        0        90.00°   90.00°    0.00°  -90.00°    -y     -z  doubles in 1 orbits
        0        90.00°  -90.00°    0.00°  -90.00°    -y     +z  doubles in 1 orbits
        0        90.00°    0.00°   90.00°    0.00°    -x     +z  doubles in 1.4 orbits
        0        90.00°  180.00°   90.00°    0.00°    -x     -z  doubles in 1.4 orbits
        0        90.00°   90.00°   90.00°    0.00°    -x     -y  stable until it loses energy
        0        90.00°  -90.00°   90.00°    0.00°    -x     +y  stable until it loses energy
        0        90.00°    0.00°  -90.00°    0.00°    +x     -z  doubles in 1.4 orbits
        0        90.00°  180.00°  -90.00°    0.00°    +x     +z  doubles in 1.4 orbits
        0        90.00°   90.00°  -90.00°    0.00°    +x     -y  stable until it loses energy
        0        90.00°  -90.00°  -90.00°    0.00°    +x     +y  stable until it loses energy
        0       180.00°    0.00°    0.00°  180.00°    -z     +x  stable, UPSIDE DOWN
        0       180.00°  180.00°    0.00°  180.00°    -z     -x  stable, UPSIDE DOWN
        0       180.00°   90.00°    0.00°  180.00°    -z     +y  doubles in 28 orbits
        0       180.00°  -90.00°    0.00°  180.00°    -z     -y  doubles in 28 orbits

Releases, with 1 orbit to settle
  density  release  widest  at the end  outcome
        0        1      0°          0°  settles after 0 orbits
        0        2      6°          6°  settles after 0 orbits
        0        3     20°         20°  doesn't settle
        0        4       -           -  turns over in orbit 4
        0        5       -           -  turns over in orbit 1

Nothing is recommended: no design that aims well enough settles from every release.

Warning: it could also settle upside down. These balances are stable too.
  density  camera error      yaw    pitch     roll  down  ahead  disturbance
        0        90.00°   90.00°   90.00°    0.00°    -x     -y  stable until it loses energy
        0        90.00°  -90.00°   90.00°    0.00°    -x     +y  stable until it loses energy
        0        90.00°   90.00°  -90.00°    0.00°    +x     -y  stable until it loses energy
        0        90.00°  -90.00°  -90.00°    0.00°    +x     +y  stable until it loses energy
        0       180.00°    0.00°    0.00°  180.00°    -z     +x  stable, UPSIDE DOWN
        0       180.00°  180.00°    0.00°  180.00°    -z     -x  stable, UPSIDE DOWN
