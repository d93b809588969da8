// Nudges a satellite 1° off a balance and flies it by the full equations, to catch what the test of
// small disturbances can't. It only asks whether the camera strays from where the balance aims it.
import math { tau }
import ./attitude { Attitude }
import ./geometry { Vector, origin }
import ./motion { Motion, Path, Waypoint, most_steps, next_step }
import ./twist { Model }

const nudge = 1.0.to_radians()
const duration = 200 * tau  // radians of the orbit

// The error that a step may make, as a share of the nudge or of the fastest turning so far. At ten
// times this, the errors begin to topple satellites that would survive.
const tolerance = 1e-4

const first_step = 1e-6

fn nudged(balance: Attitude) -> Attitude { balance.nudged(nudge) }

// It starts at rest from the nudge, with 200 orbits to go, and no step's estimated error is over
// 0.0001°.
spec fn is_from_nudge(path: Path, model: Model, balance: Attitude) -> Bool {
  start = Motion { attitude: nudged(balance), turning: origin }
  path.is_flown(model, model.slope(balance), start, 200 * tau)
    and every point in path.points { not (point.turn_error / 1.0.to_radians() > 1e-4) }
}

spec fn strays(path: Path, camera: Vector, balance: Attitude, degrees: F64) -> Bool {
  any i in 1..path.points.size {
    (path.points[i].motion.attitude.aim_error(camera) - balance.aim_error(camera)).abs() > degrees
  }
}

// Says whether the camera error stays within `degrees` of the balance's for the whole flight.
// Returns none if the satellite wobbles too fast to follow.
pub fn survives(
  model: Model,
  camera: Vector,
  balance: Attitude,
  degrees: F64,
  limit: Size = most_steps,
) -> Bool? {
  // It survives only by flying the whole time, and topples only by straying.
  claim if result is some(survived) {
    any path: Path {
      is_from_nudge(path, model, balance)
        and survived == not strays(path, camera, balance, degrees)
        and if survived { path.end().left == 0 }
    }
  }

  (slope, aim_error) = (model.slope(balance), balance.aim_error(camera))
  var now = Motion { attitude: nudged(balance), turning: origin }
  var left = duration, step = first_step, fastest = nudge
  spec var flown = Path.starting(now, left)
  for _ in 0..limit {
    invariant is_from_nudge(flown, model, balance) and not strays(flown, camera, balance, degrees)
    invariant identical(flown.end().motion, now) and identical(flown.end().left, left)

    estimate = now.estimate(model, slope, step)
    turn_error = estimate.turn.length()
    error = max(turn_error / nudge, estimate.change.length() / fastest)
    if error <= tolerance {
      now = estimate.corrected()
      left -= step
      spec reached = Waypoint { motion: now, step, turn_error, left }
      spec flown = Path { points: flown.points + [reached] }
      prove is_from_nudge(flown, model, balance)
      if (now.attitude.aim_error(camera) - aim_error).abs() > degrees { return false }

      if left == 0 { return true }
      fastest = max(fastest, now.turning.length())
    }

    step = min(left, next_step(step, error, tolerance))
  }

  none
}
