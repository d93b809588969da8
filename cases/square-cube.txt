Balances of the satellite as described
  orbit                  500 km up, 94.6 minutes
  mass                   1.3 kg
  center of mass         0, 0, 0 m
  inertia about x, y, z  0.00216667, 0.00216667, 0.00216667 kg·m²

At 1e-12 kg/m³: 1 balance, 0 stable
  density  camera error    yaw  pitch   roll  down  ahead  disturbance
    1e-12         0.00°  0.00°  0.00°  0.00°    +z     +x  drifts, one of a family

Nothing is recommended: no design has a stable balance with the camera within 10° of straight down at every listed density.
  At 1e-12 kg/m³, a balance is on target, but nothing holds it about one axis. Try a less symmetric shape.

No stable balance was found that's upside down or off target.
