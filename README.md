# satpoint

Finds the orientations in which gravity and thin air put no net twist on a small satellite, and
tells which ones are stable.
