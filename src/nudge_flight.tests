import vectors { vec3 }
import ./body { Body }
import ./geometry { z_axis }
import ./samples { air, dart, facing, is_near }

test "the nudge is 1°, right-handed, about the axis midway between ahead, right and down" {
  balance = each(facing(0, 0, 0), facing(180, 18, 0), facing(-40, 70, 110))
  turn = nudged(balance).rotation.times(balance.rotation.inverse()).to_rotation_vector()
  expect is_near(turn, vec3(1.0, 1.0, 1.0) * 0.010076663, 1e-9)
}

fn dart_in(density: F64, damping: F64) -> Model { Model(Body(dart), air(density, damping)) }

test "heavy damping makes a flight short, in any air" {
  model = dart_in(each(1e-11, 1e-9, 1e-7), each(1e-2, 1.0, 1e3, 1e6))
  expect survives(model, z_axis, facing(0, 0, 0), 1, limit: 2000) == true
}

test "heavy damping slows a fall, but doesn't hide it" {
  expect survives(dart_in(0, 1e-2), z_axis, facing(0, 0, 0), 10) == false
  expect survives(dart_in(0, 1e3), z_axis, facing(0, 0, 0), 10) == true
}

test "a flight that can't be finished gives no answer" {
  expect survives(dart_in(1e-7, 0), z_axis, facing(0, 0, 0), 10, limit: 2000) is none
}
