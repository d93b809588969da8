Balances of the satellite as described
  orbit                  400 km up, 92.6 minutes
  mass                   5 kg
  center of mass         0, 0, 0 m
  inertia about x, y, z  0.0350417, 0.0225417, 0.0208333 kg·m²

At 1e-12 kg/m³: 24 balances, 4 stable
  density  camera error      yaw  pitch   roll  down  ahead  disturbance
    1e-12         0.00°    0.00°  0.00°  0.00°    +z     +x  doubles in 0.36 orbits
    1e-12         0.00°  180.00°  0.00°  0.00°    +z     -x  doubles in 0.36 orbits
    1e-12         0.00°   90.00°  0.00°  0.00°    +z     -y  stable
    1e-12         0.00°  -90.00°  0.00°  0.00°    +z     +y  stable
  and 20 more

Releases, with 30 orbits to settle
  density  release  widest  at the end  outcome
    1e-12        1       -           -  turns over in orbit 6
    1e-12        2      5°          0°  settles after 0 orbits

Nothing is recommended: no design that aims well enough settles from every release.

Warning: it could also settle upside down. These balances are stable too.
  density  camera error      yaw  pitch     roll  down  ahead  disturbance
    1e-12       180.00°   90.00°  0.00°  180.00°    -z     +y  stable, UPSIDE DOWN
    1e-12       180.00°  -90.00°  0.00°  180.00°    -z     -y  stable, UPSIDE DOWN
