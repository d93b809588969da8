import vectors { vec3 }
import ./body { Body }
import ./geometry { x_axis, z_axis }
import ./plain_flight
import ./samples { air, brick_with_boom, dart, facing, is_near, lopsided_brick }
import ./settling { settle }

test "the nudge is 1°, right-handed, about the axis midway between ahead, right and down" {
  balance = each(facing(0, 0, 0), facing(180, 18, 0), facing(-40, 70, 110))
  turn = nudged(balance).rotation.times(balance.rotation.inverse()).to_rotation_vector()
  expect is_near(turn, vec3(1.0, 1.0, 1.0) * 0.010076663, 1e-9)
}

fn dart_in(density: F64, damping: F64) -> Model { Model(Body(dart), air(density, damping)) }

test "heavy damping makes a flight short, in any air" {
  model = dart_in(each(1e-11, 1e-9, 1e-7), each(1e-2, 1.0, 1e3, 1e6))
  expect survives(model, z_axis, facing(0, 0, 0), 1, limit: 2000) == true
}

test "heavy damping slows a fall, but doesn't hide it" {
  expect survives(dart_in(0, 1e-2), z_axis, facing(0, 0, 0), 10) == false
  expect survives(dart_in(0, 1e3), z_axis, facing(0, 0, 0), 10) == true
}

test "a flight that can't be finished gives no answer" {
  expect survives(dart_in(1e-7, 0), z_axis, facing(0, 0, 0), 10, limit: 2000) is none
}

fn expect_same_stray(model: Model, camera: Vector, balance: Attitude) {
  expected = plain_flight.camera_stray(model, camera, balance)
  expect survives(model, camera, balance, expected * 1.01) == true
  expect survives(model, camera, balance, expected * 0.99) == false
}

test "the camera strays as far as in a plain flight, to 1%" {
  set_time_limit(120s)
  (parts, density, damping) = each(
    (lopsided_brick, 0.0, 0.0),
    (lopsided_brick, 3e-14, 0.0),  // It's still growing at the end, so the flight's length matters.
    (lopsided_brick, 3e-13, 1e-5),
    (lopsided_brick, 3e-12, 1e-3),
    (brick_with_boom, 1e-13, 0.0),
  )

  model = Model(Body(parts), air(density, damping))
  balance = settle(model, facing(0, 0, 0))?.attitude else panic("it settles")
  expect_same_stray(model, each(z_axis, x_axis), balance)
}

test "it does in thick air too, where a dart swings up to hundreds of times an orbit" {
  set_time_limit(300s)
  (density, damping) = each((1e-10, 0.0), (1e-9, 0.0), (1e-9, 1e-4), (1e-8, 1e-6), (1e-7, 0.0))
  expect_same_stray(dart_in(density, damping), z_axis, facing(0, 0, 0))
}
