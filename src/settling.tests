import vectors { vec3 }
import ./body { Body }
import ./geometry { x_axis, y_axis, z_axis }
import ./samples { air, brick, facing, is_near, square_box, weighted_sail }

test "a box in a vacuum settles with its axes along the orbit's" {
  model = Model(Body([brick]), air(0))
  rest = settle(model, facing(12, -9, 15)) else panic("it settles")
  expect is_near(rest.attitude.down(), z_axis, 1e-12)
  expect is_near(rest.attitude.ahead(), x_axis, 1e-12)
  expect not rest.is_loose
}

test "a square box is loose, and keeps the yaw that it started with" {
  model = Model(Body([square_box]), air(0))
  rest = settle(model, facing(30, 0, 0)) else panic("it settles")
  expect rest.is_loose and is_near(rest.attitude.ahead(), facing(30, 0, 0).ahead(), 1e-12)
}

// Gravity's twist is 3n²(Ixx - Izz) sin cos, and drag's is pressure × area × arm × cos².
test "a sail with a weight at its foot leans by the angle that's worked out by hand" {
  satellite = Body(weighted_sail)
  rest = settle(Model(satellite, air(1e-14)), facing(3, 0, 4)) else panic("it settles")

  gravity = 3 * (4.0 / 12 + 2 * 0.25 * 0.25)
  drag = 0.5 * 1e-14 * 6_778_137.0.powi(2) * 2.2 * 2 * 0.25
  lean = (drag / gravity).atan()
  expect is_near(rest.attitude.down(), vec3(-lean.sin(), 0.0, lean.cos()), 1e-12)
}

test "an attitude a thousandth of a degree off a balance isn't one" {
  model = Model(Body([brick]), air(0))
  expect is_balanced(model, facing(0, 0, 0)) and not is_balanced(model, facing(0.001, 0, 0))
}

test "a balance is loose just if its weakest twist is under a hundred-millionth of the scale" {
  (weakest, expected) = each((0.9e-8, true), (1.1e-8, false))
  expect is_loose(Matrix { x: x_axis, y: y_axis * weakest, z: z_axis }) == expected
}
