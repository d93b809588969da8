import ./samples { facing }

test "different ways to write one rotation are the same" {
  expect facing(30, 20, 10).is_same(facing(390, 20, 10))  // The quaternion changes its sign.
  expect facing(180, 0, 180).is_same(facing(0, 180, 0))
  expect facing(50, 90, 20).is_same(facing(30, 90, 0))  // Gimbal lock
  expect facing(0, 0, 179.996).is_same(facing(0, 0, -179.996))
  expect not facing(0, 0, 0).is_same(facing(0.011, 0, 0))
  expect not facing(0, 0, 0).is_same(facing(180, 0, 0))
}

test "the aim error is the camera's angle from straight down" {
  expect facing(77, 0, 0).aim_error(z_axis) == 0
  expect facing(0, -25, 0).aim_error(z_axis) == 25
  expect facing(0, -25, 0).aim_error(x_axis) == 65
  expect facing(0, -25, 0).rolled_over().aim_error(z_axis) == 155
}
