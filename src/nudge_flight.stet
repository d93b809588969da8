// Nudges a satellite 1° off a balance and flies it by the full equations, to catch what the test of
// small disturbances can't. It only asks whether the camera strays from where the balance aims it.
import math { tau }
import ./attitude { Attitude }
import ./geometry { Vector, origin }
import ./motion { Motion, most_steps }
import ./twist { Model }

const nudge = 1.0.to_radians()
const duration = 200 * tau  // radians of the orbit

// The error that a step may make, as a share of the nudge or of the fastest turning so far. At ten
// times this, the errors begin to topple satellites that would survive.
const tolerance = 1e-4

const first_step = 1e-6

fn nudged(balance: Attitude) -> Attitude { balance.nudged(nudge) }

// The motion at the end of a step, the step's length, and the time that's then left to fly.
spec data Stop { motion: Motion, step: F64, left: F64 }
spec data Flight { stops: List<Stop> }

// The flight starts at rest from the nudge, with 200 orbits to go. Each step starts where the last
// one ended, has an estimated error of at most 0.0001°, and takes just its own length off the time.
spec fn Flight.is_flown(self, model: Model, balance: Attitude) -> Bool {
  @stops.size > 0
    and identical(@stops[0].motion, Motion { attitude: nudged(balance), turning: origin })
    and @stops[0].left == 200 * tau
    and every i in 1..@stops.size {
      (from, to) = (@stops[i - 1], @stops[i])
      estimate = from.motion.estimate(model, model.slope(balance), to.step)
      identical(to.motion, estimate.corrected())
        and not (estimate.turn.length() / 1.0.to_radians() > 1e-4)
        and identical(to.left, from.left - to.step)
    }
}

spec fn Flight.strays(self, camera: Vector, balance: Attitude, degrees: F64) -> Bool {
  any i in 1..@stops.size {
    (@stops[i].motion.attitude.aim_error(camera) - balance.aim_error(camera)).abs() > degrees
  }
}

// Says whether the camera error stays within `degrees` of the balance's for the whole flight.
// Returns none if the satellite wobbles too fast to follow.
pub fn survives(
  model: Model,
  camera: Vector,
  balance: Attitude,
  degrees: F64,
  limit: Size = most_steps,
) -> Bool? {
  // It survives only by flying the whole time, and topples only by straying.
  claim if result is some(survived) {
    any flight: Flight {
      flight.is_flown(model, balance)
        and survived == not flight.strays(camera, balance, degrees)
        and if survived { flight.stops[flight.stops.size - 1].left == 0 }
    }
  }

  (slope, aim_error) = (model.slope(balance), balance.aim_error(camera))
  var now = Motion { attitude: nudged(balance), turning: origin }
  var left = duration, step = first_step, fastest = nudge
  spec var flown = Flight { stops: [Stop { motion: now, step: 0, left }] }
  for _ in 0..limit {
    invariant flown.is_flown(model, balance) and not flown.strays(camera, balance, degrees)
    invariant identical(flown.stops[flown.stops.size - 1].motion, now)
    invariant identical(flown.stops[flown.stops.size - 1].left, left)

    estimate = now.estimate(model, slope, step)
    error = max(estimate.turn.length() / nudge, estimate.change.length() / fastest)
    if error <= tolerance {
      now = estimate.corrected()
      left -= step
      spec flown = Flight { stops: flown.stops + [Stop { motion: now, step, left }] }
      prove flown.is_flown(model, balance)
      if (now.attitude.aim_error(camera) - aim_error).abs() > degrees { return false }

      if left == 0 { return true }
      fastest = max(fastest, now.turning.length())
    }

    step = min(left, step * (0.8 * (tolerance / error).cbrt()).clamp(0.2, 2))
  }

  none
}
