// A slow, plain way to fly a satellite, which the tests of verdicts, nudges and releases check
// against. It takes even Runge-Kutta steps, relative to the stars. It uses the program's twists,
// but none of its flights or its linear theory, and it has to stay apart from those.
import math { tau }
import vectors { vec3 }
import extra/space { Quat }
import ./attitude { Attitude }
import ./geometry { Vector, y_axis }
import ./motion { Motion }
import ./twist { Model }

// The satellite's quaternion and angular velocity, relative to the stars.
data State { parts: [F64; 4], spin: Vector }

State is vector

fn State.attitude(self, time: F64) -> Attitude {
  rotation = Quat.from_rotation_vector(y_axis * time).times(Quat { parts: @parts })
  Attitude { rotation: rotation.normalize() else panic("the flight is finite") }
}

fn State.change(self, model: Model, time: F64) -> State {
  attitude = @attitude(time)
  right = attitude.right()

  // The net twist allows for turning once an orbit, and here the real spin takes its place.
  outside = model.net_twist(attitude) + right.cross(model.inertia.apply(right))
  twist = outside - @spin.cross(model.inertia.apply(@spin)) - (@spin + right) * model.damping
  inverse = model.inertia.inverse() else panic("the inertia has an inverse")
  half = Quat { parts: [@spin.x / 2, @spin.y / 2, @spin.z / 2, 0] }
  State { parts: Quat { parts: @parts }.times(half).parts, spin: inverse.apply(twist) }
}

fn State.after(self, model: Model, time: F64, step: F64) -> State {
  a = @change(model, time)
  b = (self + a * (step / 2)).change(model, time + step / 2)
  c = (self + b * (step / 2)).change(model, time + step / 2)
  d = (self + c * step).change(model, time + step)
  self + (a + b * 2 + c * 2 + d) * (step / 6)
}

// Starts at rest relative to the orbit, and returns the largest `distance` along the way.
pub fn furthest(model: Model, start: Attitude, orbits: F64, distance: fn(Attitude) -> F64) -> F64 {
  var state = State { parts: start.rotation.parts, spin: -start.right() }
  var time = 0.0, largest = 0.0

  // In thick air, the wobble speeds up with the square root of the twist.
  step = min(0.02, 0.25 / model.scale.sqrt())
  while time < orbits * tau {
    state = state.after(model, time, step)
    time += step
    largest = max(largest, distance(state.attitude(time)))
  }

  largest
}

// Returns the most that the camera error differs from the balance's, in degrees, in the 200 orbits
// after a turn of 1° about the axis midway between ahead, right and down.
pub fn camera_stray(model: Model, camera: Vector, balance: Attitude) -> F64 {
  turn = Quat.from_axis_angle(vec3(1.0, 1.0, 1.0), 1.0.to_radians()) else panic("it's an axis")
  start = Attitude { rotation: turn.times(balance.rotation) }
  furthest(model, start, 200, now => (now.aim_error(camera) - balance.aim_error(camera)).abs())
}

// Returns the largest camera error in each orbit, from 2,000 even steps, until one is over 90°.
pub fn widest_errors(model: Model, camera: Vector, start: Motion, orbits: Size) -> List<F64> {
  spin = start.turning - start.attitude.right()
  var state = State { parts: start.attitude.rotation.parts, spin }, errors = List<F64>()
  step = tau / 2000
  for orbit in 0..orbits {
    var widest = state.attitude(tau * F64(orbit)).aim_error(camera)
    for index in 0..2000 {
      time = tau * F64(orbit) + step * F64(index)
      state = state.after(model, time, step)
      widest = max(widest, state.attitude(time + step).aim_error(camera))
    }

    errors.push(widest)
    if widest > 90 { break }
  }

  errors
}
