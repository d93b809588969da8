// Nudges a satellite off a balance and flies it, to catch what the test of small disturbances
// can't.
import math { tau }
import ./attitude { Attitude }
import ./geometry { Matrix, Vector, matrix_of, origin }
import ./twist { Model }

const nudge = 1.0.to_radians()
const duration = 200 * tau  // radians of the orbit

// The error that a step may make, as a share of the nudge or of the fastest turning so far. At ten
// times this, the errors begin to topple satellites that would survive.
const tolerance = 1e-4

const first_step = 1e-6

// A wobble takes some 30 steps a swing, and this is about a minute's work on a few parts.
const most_steps = 20_000_000

// `turning` is relative to the orbit's axes, in the satellite's coordinates.
data Motion { attitude: Attitude, turning: Vector }

// Takes `count` steps of the linearly implicit midpoint rule. Unlike an explicit rule, it can take
// long steps under heavy damping, or once a fast wobble has died away. That's all that `slope` is
// for, so the one at the balance will do.
fn Motion.after(self, model: Model, slope: Matrix, time: F64, count: Size) -> Motion {
  (inertia, step) = (model.inertia, time / F64(count))
  var attitude = @attitude, turning = @turning
  for _ in 0..count {
    midway = attitude.turned(turning * (step / 2))
    right = midway.right()
    spin = turning - right
    momentum = inertia.apply(spin)

    // These are Euler's equations. The net twist allows for turning once an orbit, and here the
    // real spin takes its place.
    outside = model.net_twist(midway) + right.cross(inertia.apply(right)) - turning * model.damping
    twist = outside - spin.cross(momentum) + inertia.apply(right.cross(turning))
    coupling = matrix_of(change => {
      change.cross(momentum)
        + spin.cross(inertia.apply(change))
        - inertia.apply(right.cross(change))
        + change * model.damping
    })

    resistance = inertia + coupling * (step / 2) - slope * (step * step / 4)
    response = resistance.inverse() else panic("a step has one solution")
    turning += response.apply(twist) * step
    attitude = midway.turned(turning * (step / 2))
  }

  Motion { attitude, turning }
}

fn nudged(balance: Attitude) -> Attitude {
  balance.turned((balance.ahead() + balance.right() + balance.down()) * (nudge / 3.0.sqrt()))
}

// Says whether the camera error stays within `degrees` of the balance's for the whole flight.
// Returns none if the satellite wobbles too fast to follow.
pub fn stays_within(
  model: Model,
  camera: Vector,
  balance: Attitude,
  degrees: F64,
  limit: Size = most_steps,
) -> Bool? {
  (slope, aim_error) = (model.slope(balance), balance.aim_error(camera))
  var now = Motion { attitude: nudged(balance), turning: origin }
  var left = duration, step = first_step, fastest = nudge
  for _ in 0..limit {
    // The gap between two and four parts measures the error, and a third of it cancels most of
    // that. With one and two parts, the correction would blow up under heavy damping.
    (coarse, fine) = (now.after(model, slope, step, 2), now.after(model, slope, step, 4))
    (turn, change) = (coarse.attitude.turn_to(fine.attitude), fine.turning - coarse.turning)
    error = max(turn.length() / nudge, change.length() / fastest)
    if error <= tolerance {
      now = Motion { attitude: fine.attitude.turned(turn / 3), turning: fine.turning + change / 3 }
      if (now.attitude.aim_error(camera) - aim_error).abs() > degrees { return false }

      fastest = max(fastest, now.turning.length())
      left -= step
      if left == 0 { return true }
    }

    step = min(left, step * (0.8 * (tolerance / error).cbrt()).clamp(0.2, 2))
  }

  none
}
