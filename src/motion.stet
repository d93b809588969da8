// How a satellite turns over one step of a flight, by the full equations of motion.
import ./attitude { Attitude }
import ./geometry { Matrix, Vector, matrix_of }
import ./twist { Model }

// A wobble takes some 30 steps a swing, and this is about a minute's work on a few parts.
pub const most_steps = 20_000_000

// `turning` is relative to the orbit's axes, in the satellite's coordinates.
pub data Motion { attitude: Attitude, turning: Vector }

// Takes `count` steps of the linearly implicit midpoint rule. Unlike an explicit rule, it can take
// long steps under heavy damping, or once a fast wobble has died away. That's all that `slope` is
// for, so the one at a nearby attitude will do.
fn Motion.after(self, model: Model, slope: Matrix, time: F64, count: Size) -> Motion {
  (inertia, step) = (model.inertia, time / F64(count))
  var attitude = @attitude, turning = @turning
  for _ in 0..count {
    midway = attitude.turned(turning * (step / 2))
    right = midway.right()
    spin = turning - right
    momentum = inertia.apply(spin)

    // These are Euler's equations. The net twist allows for turning once an orbit, and here the
    // real spin takes its place.
    outside = model.net_twist(midway) + right.cross(inertia.apply(right)) - turning * model.damping
    twist = outside - spin.cross(momentum) + inertia.apply(right.cross(turning))
    coupling = matrix_of(change => {
      change.cross(momentum)
        + spin.cross(inertia.apply(change))
        - inertia.apply(right.cross(change))
        + change * model.damping
    })

    resistance = inertia + coupling * (step / 2) - slope * (step * step / 4)
    response = resistance.inverse() else panic("a step has one solution")
    turning += response.apply(twist) * step
    attitude = midway.turned(turning * (step / 2))
  }

  Motion { attitude, turning }
}

// Where a step ends if it's taken in four parts, and how far that is from taking it in two. The gap
// measures the error, and a third of it cancels most of that. With one and two parts, the
// correction would blow up under heavy damping.
pub data Estimate { fine: Motion, turn: Vector, change: Vector }

pub fn Motion.estimate(self, model: Model, slope: Matrix, time: F64) -> Estimate {
  (coarse, fine) = (@after(model, slope, time, 2), @after(model, slope, time, 4))
  Estimate {
    fine,
    turn: coarse.attitude.turn_to(fine.attitude),
    change: fine.turning - coarse.turning,
  }
}

pub fn Estimate.corrected(self) -> Motion {
  Motion { attitude: @fine.attitude.turned(@turn / 3), turning: @fine.turning + @change / 3 }
}
