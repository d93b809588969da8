// How a satellite turns in one step of a flight, by the full equations of motion, and how long the
// next step should be. The nudge's flight and a release's are both made of these steps.
import ./attitude { Attitude }
import ./geometry { Matrix, Vector, matrix_of }
import ./twist { Model }

// Any flight is given up after this many steps. A wobble takes some 30 a swing, and this is about a
// minute's work on a few parts.
pub const most_steps = 20_000_000

// `turning` is relative to the orbit's axes, in the satellite's coordinates.
pub data Motion { attitude: Attitude, turning: Vector }

// Takes `count` steps of the linearly implicit midpoint rule. Unlike an explicit rule, it can take
// long steps under heavy damping, or once a fast wobble has died away. That's all that `slope` is
// for, so the one at a nearby attitude will do.
fn Motion.after(self, model: Model, slope: Matrix, time: F64, count: Size) -> Motion {
  (inertia, step) = (model.inertia, time / F64(count))
  var attitude = @attitude, turning = @turning
  for _ in 0..count {
    midway = attitude.turned(turning * (step / 2))
    right = midway.right()
    spin = turning - right
    momentum = inertia.apply(spin)

    // These are Euler's equations. The net twist allows for turning once an orbit, and here the
    // real spin takes its place.
    outside = model.net_twist(midway) + right.cross(inertia.apply(right)) - turning * model.damping
    twist = outside - spin.cross(momentum) + inertia.apply(right.cross(turning))
    coupling = matrix_of(change => {
      change.cross(momentum)
        + spin.cross(inertia.apply(change))
        - inertia.apply(right.cross(change))
        + change * model.damping
    })

    resistance = inertia + coupling * (step / 2) - slope * (step * step / 4)
    response = resistance.inverse() else panic("a step has one solution")
    turning += response.apply(twist) * step
    attitude = midway.turned(turning * (step / 2))
  }

  Motion { attitude, turning }
}

// Where a step ends if it's taken in four parts, and how far that is from taking it in two. The gap
// measures the error, and a third of it cancels most of that. With one and two parts, the
// correction would blow up under heavy damping.
pub data Estimate { fine: Motion, turn: Vector, change: Vector }

pub fn Motion.estimate(self, model: Model, slope: Matrix, time: F64) -> Estimate {
  (coarse, fine) = (@after(model, slope, time, 2), @after(model, slope, time, 4))
  Estimate {
    fine,
    turn: coarse.attitude.turn_to(fine.attitude),
    change: fine.turning - coarse.turning,
  }
}

pub fn Estimate.corrected(self) -> Motion {
  Motion { attitude: @fine.attitude.turned(@turn / 3), turning: @fine.turning + @change / 3 }
}

// Returns the length of the step to try after one that made this error, whether or not it was kept.
// The midpoint rule's error grows with the cube of the length, so the cube root would just meet the
// tolerance. A step that misses it is wasted, so this takes 0.8 of that. One error is a poor guide
// to a far different length, as when it's zero or comes from a crease, so a step can only double,
// or shrink to a fifth.
pub fn next_step(step: F64, error: F64, tolerance: F64) -> F64 {
  step * (0.8 * (tolerance / error).cbrt()).clamp(0.2, 2)
}

// Where a step ended, as the claims about a flight see it.
pub spec data Waypoint {
  motion: Motion,
  step: F64,        // its length
  turn_error: F64,  // its estimated error, in radians
  left: F64,        // the time that's then left to fly
}

pub spec data Path { points: List<Waypoint> }

pub spec fn Path.starting(motion: Motion, duration: F64) -> Path {
  Path { points: [Waypoint { motion, step: 0, turn_error: 0, left: duration }] }
}

pub spec fn Path.end(self) -> Waypoint { @points[@points.size - 1] }

// Each step starts where the last one ended, and takes just its own length off the time.
pub spec fn Path.is_flown(self, model: Model, slope: Matrix, start: Motion, duration: F64) -> Bool {
  @points.size > 0
    and identical(@points[0].motion, start)
    and @points[0].left == duration
    and every i in 1..@points.size {
      (from, to) = (@points[i - 1], @points[i])
      estimate = from.motion.estimate(model, slope, to.step)
      identical(to.motion, estimate.corrected())
        and identical(to.turn_error, estimate.turn.length())
        and identical(to.left, from.left - to.step)
    }
}
