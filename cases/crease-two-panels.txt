Balances of the satellite as described
  orbit                  400 km up, 92.6 minutes
  mass                   3 kg
  center of mass         0, 0.005, -0.021667 m
  inertia about x, y, z  0.0161833, 0.022175, 0.0118417 kg·m²

At 3e-12 kg/m³: 40 balances, 2 stable
  density  camera error       yaw    pitch      roll  down  ahead  disturbance
    3e-12         0.00°     9.64°  -90.00°     0.00°    +x     -z  doubles in 0.037 orbits
    3e-12         0.00°   -35.20°  -90.00°     0.00°    +x     -z  doubles in 0.029 orbits
    3e-12         0.00°  -172.89°  -90.00°     0.00°    +x     +z  doubles in 0.085 orbits
    3e-12         0.00°   147.05°  -90.00°     0.00°    +x     +z  doubles in 0.078 orbits
    3e-12         0.00°   -12.66°  -90.00°     0.00°    +x     -z  stable
    3e-12         0.00°   166.57°  -90.00°     0.00°    +x     +z  doubles in 0.049 orbits
    3e-12         3.24°   -34.89°  -86.76°     4.76°    +x     -z  doubles in 0.034 orbits
    3e-12         3.24°   145.11°  -86.76°  -175.24°    +x     -z  doubles in 0.03 orbits
    3e-12        21.89°  -155.51°  -68.11°   -20.01°    +x     +z  doubles in 14 orbits
    3e-12        21.89°    24.49°  -68.11°   159.99°    +x     +z  doubles in 4.7 orbits
    3e-12        82.04°   110.32°   -7.96°   -88.46°    -y     -z  doubles in 0.025 orbits
    3e-12        82.04°   -69.68°   -7.96°    91.54°    +y     -z  doubles in 0.025 orbits
    3e-12        87.30°    85.98°   -2.70°    60.45°    +y     +z  doubles in 0.08 orbits
    3e-12        87.30°   -94.02°   -2.70°  -119.55°    -y     +z  doubles in 0.08 orbits
    3e-12        90.00°   -90.00°    0.00°   -77.72°    -y     +z  doubles in 0.094 orbits
    3e-12        90.00°    90.00°    0.00°    52.53°    +y     +z  doubles in 0.097 orbits
    3e-12        90.00°   -90.00°    0.00°    59.24°    +y     -z  doubles in 0.032 orbits
    3e-12        90.00°    90.00°    0.00°   102.28°    +y     +z  doubles in 0.094 orbits
    3e-12        90.00°    90.00°    0.00°  -120.76°    -y     -z  doubles in 0.032 orbits
    3e-12        90.00°   -90.00°    0.00°  -127.47°    -y     +z  doubles in 0.097 orbits
    3e-12        90.00°   -90.00°    0.00°    94.75°    +y     -z  doubles in 0.038 orbits
    3e-12        90.00°    90.00°    0.00°   -85.25°    -y     -z  doubles in 0.038 orbits
    3e-12        90.00°   -90.00°    0.00°  -102.18°    -y     +z  doubles in 0.042 orbits
    3e-12        90.00°   -90.00°    0.00°    75.16°    +y     -z  doubles in 0.084 orbits
    3e-12        90.00°    90.00°    0.00°    77.82°    +y     +z  doubles in 0.042 orbits
    3e-12        90.00°    90.00°    0.00°  -104.84°    -y     -z  doubles in 0.084 orbits
    3e-12        92.70°    94.02°    2.70°    60.45°    +y     +z  doubles in 0.08 orbits
    3e-12        92.70°   -85.98°    2.70°  -119.55°    -y     +z  doubles in 0.08 orbits
    3e-12        97.96°    69.68°    7.96°   -88.46°    -y     -z  doubles in 0.025 orbits
    3e-12        97.96°  -110.32°    7.96°    91.54°    +y     -z  doubles in 0.025 orbits
    3e-12       158.11°   -24.49°   68.11°   -20.01°    -x     +z  doubles in 14 orbits
    3e-12       158.11°   155.51°   68.11°   159.99°    -x     +z  doubles in 4.7 orbits
    3e-12       176.76°    34.89°   86.76°  -175.24°    -x     -z  doubles in 0.03 orbits
    3e-12       176.76°  -145.11°   86.76°     4.76°    -x     -z  doubles in 0.034 orbits
    3e-12       180.00°   170.36°   90.00°     0.00°    -x     -z  doubles in 0.037 orbits
    3e-12       180.00°    -7.11°   90.00°     0.00°    -x     +z  doubles in 0.085 orbits
    3e-12       180.00°  -144.80°   90.00°     0.00°    -x     -z  doubles in 0.029 orbits
    3e-12       180.00°    32.95°   90.00°     0.00°    -x     +z  doubles in 0.078 orbits
    3e-12       180.00°    13.43°   90.00°     0.00°    -x     +z  doubles in 0.049 orbits
    3e-12       180.00°  -167.34°   90.00°     0.00°    -x     -z  stable, UPSIDE DOWN

Recommended: the satellite as described
At every listed density, it has a stable balance with the camera within 0.00° of straight down.
  density  camera error      yaw    pitch   roll  down  ahead  disturbance
    3e-12         0.00°  -12.66°  -90.00°  0.00°    +x     -z  stable

Warning: it could also settle upside down. These balances are stable too.
  density  camera error       yaw   pitch   roll  down  ahead  disturbance
    3e-12       180.00°  -167.34°  90.00°  0.00°    -x     -z  stable, UPSIDE DOWN
