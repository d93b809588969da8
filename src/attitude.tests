import random
import ./samples { facing, random_rotation, random_vector }

test "different ways to write one rotation are the same" {
  expect facing(30, 20, 10).is_same(facing(390, 20, 10))  // The quaternion changes its sign.
  expect facing(180, 0, 180).is_same(facing(0, 180, 0))
  expect facing(50, 90, 20).is_same(facing(30, 90, 0))  // Gimbal lock
  expect facing(0, 0, 179.996).is_same(facing(0, 0, -179.996))
  expect not facing(0, 0, 0).is_same(facing(0.011, 0, 0))
  expect not facing(0, 0, 0).is_same(facing(180, 0, 0))
}

test "rotations are the same just within 0.01°, about any axis and after any whole turn" (
  seed: u32,
) {
  var rng = random.new(Int(seed))
  start = Attitude { rotation: random_rotation(edit rng) }
  axis = random_vector(edit rng, -1, 1).normalize() else panic("it isn't zero")
  for whole in [0.0, 360, -360, 720] {
    expect start.is_same(start.turned(axis * (whole + 0.0099).to_radians()))
    expect not start.is_same(start.turned(axis * (whole + 0.0101).to_radians()))
    expect not start.is_same(start.turned(axis * (whole + 180).to_radians()))
  }
}

test "the aim error is the camera's angle from straight down" {
  expect facing(77, 0, 0).aim_error(z_axis) == 0
  expect facing(0, -25, 0).aim_error(z_axis) == 25
  expect facing(0, -25, 0).aim_error(x_axis) == 65
  expect facing(0, -25, 0).rolled_over().aim_error(z_axis) == 155
}
