Balances of a trim of 0.6 kg
  orbit                  400 km up, 92.6 minutes
  mass                   6.8 kg
  center of mass         0.003824, 0, -0.017941 m
  inertia about x, y, z  0.0798978, 0.0996784, 0.0297806 kg·m²

At 2e-12 kg/m³: 28 balances, 3 stable
  density  camera error       yaw    pitch      roll  down  ahead  disturbance
    2e-12         3.32°    -7.35°   -3.24°     0.69°    +z     +x  doubles in 0.07 orbits
    2e-12         3.32°     7.35°   -3.24°    -0.69°    +z     +x  doubles in 0.07 orbits
    2e-12        21.89°     0.00°  -21.89°     0.00°    +z     +x  stable
    2e-12        35.15°   180.00°   35.15°     0.00°    +z     -x  topples after a 1° nudge
    2e-12        53.10°   -25.81°  -51.51°    15.25°    +x     -z  doubles in 0.051 orbits
    2e-12        53.10°    25.81°  -51.51°   -15.25°    +x     -z  doubles in 0.051 orbits
    2e-12        74.89°   -18.63°   74.45°   -13.46°    -x     +z  doubles in 0.091 orbits
    2e-12        74.89°    18.63°   74.45°    13.46°    -x     +z  doubles in 0.091 orbits
    2e-12        84.07°   180.00°  -84.07°     0.00°    +x     +z  doubles in 0.08 orbits
    2e-12        88.47°     0.00°  -88.47°     0.00°    +x     -z  doubles in 0.099 orbits
    2e-12        89.44°   162.69°   18.02°    89.41°    +y     -x  doubles in 0.079 orbits
    2e-12        89.44°  -162.69°   18.02°   -89.41°    -y     -x  doubles in 0.079 orbits
    2e-12        90.00°   120.32°    0.00°    90.00°    +y     +z  doubles in 0.06 orbits
    2e-12        90.00°   -82.10°    0.00°    90.00°    +y     -z  doubles in 0.07 orbits
    2e-12        90.00°  -120.32°    0.00°   -90.00°    -y     +z  doubles in 0.06 orbits
    2e-12        90.00°    82.10°    0.00°   -90.00°    -y     -z  doubles in 0.07 orbits
    2e-12        90.56°   162.69°  -18.02°    90.59°    +y     -x  doubles in 0.077 orbits
    2e-12        90.56°  -162.69°  -18.02°   -90.59°    -y     -x  doubles in 0.077 orbits
    2e-12        91.53°     0.00°   88.47°   180.00°    -x     -z  doubles in 0.099 orbits
    2e-12        95.93°   180.00°   84.07°   180.00°    -x     +z  doubles in 0.08 orbits
    2e-12       105.11°   -18.63°  -74.45°  -166.54°    +x     +z  doubles in 0.098 orbits
    2e-12       105.11°    18.63°  -74.45°   166.54°    +x     +z  doubles in 0.098 orbits
    2e-12       126.90°   -25.81°   51.51°   164.75°    -x     -z  doubles in 0.046 orbits
    2e-12       126.90°    25.81°   51.51°  -164.75°    -x     -z  doubles in 0.046 orbits
    2e-12       144.85°   180.00°  -35.15°   180.00°    -z     -x  stable, UPSIDE DOWN
    2e-12       158.11°     0.00°   21.89°   180.00°    -z     +x  stable, UPSIDE DOWN
    2e-12       176.68°     7.35°    3.24°  -179.31°    -z     +x  doubles in 0.079 orbits
    2e-12       176.68°    -7.35°    3.24°   179.31°    -z     +x  doubles in 0.079 orbits

Designs tried, with the camera error of the best stable balance at each density
  trim kg    2e-12  verdict      stable upside down
        0  162.09°  fails        yes
      0.3  151.95°  fails        yes
      0.6   21.89°  recommended  yes

Recommended: a trim of 0.6 kg
At every listed density, it has a stable balance with the camera within 21.89° of straight down.
  density  camera error    yaw    pitch   roll  down  ahead  disturbance
    2e-12        21.89°  0.00°  -21.89°  0.00°    +z     +x  stable

Warning: it could also settle upside down. These balances are stable too.
  density  camera error      yaw    pitch     roll  down  ahead  disturbance
    2e-12       144.85°  180.00°  -35.15°  180.00°    -z     -x  stable, UPSIDE DOWN
    2e-12       158.11°    0.00°   21.89°  180.00°    -z     +x  stable, UPSIDE DOWN
