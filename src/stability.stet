// Tests a balance against small disturbances.
import math { tau }
import ./attitude { Attitude }
import ./geometry { Matrix, matrix_of }
import ./roots { Complex }
import ./settling { Rest, is_loose }
import ./twist { Model }

pub type Stability =
  | stable   // No disturbance grows.
  | fragile  // None grows, but only the orbit's spin holds it, so any loss of energy topples it.
  | drifts   // Nothing holds it about some axis, so a nudge sets it turning.
  | topples  // No small disturbance grows, but a nudge of 1° does.
  | grows(doubling_orbits: F64)

pub fn Stability.is_stable(self) -> Bool { self is :stable | :fragile }

// Rates are per radian of the orbit. A wobble that grows at this one doubles in 110,000 orbits,
// and anything slower can't be told from rounding.
const slowest_growth = 1e-6

// A loose balance has rates of zero, which rounding moves much further than it moves the others.
const slowest_loose_growth = 1e-3

const trial_damping = 0.01     // as a share of the inertia
const crease_clearance = 2e-5  // radians

// Drag has a crease wherever a face is edge on, and that's just where a symmetric satellite rests.
// So this returns the slope on each of eight sides. Each is measured at two distances and carried
// back to the balance, since even a slight bias would look like a slowly growing wobble.
fn slopes_around(model: Model, attitude: Attitude) -> List<Matrix> {
  claim result.size == 8

  List.filled_by(8, side => {
    angle = tau * (F64(side) + 0.5) / 8
    aside = (attitude.right() * angle.cos() + attitude.down() * angle.sin()) * crease_clearance
    model.slope(attitude, aside) * 2 - model.slope(attitude, aside * 2)
  })
}

// Returns the six rates s at which a small turn θ can vary as exp(st). Near a balance, Euler's
// equations are inertia θ'' + coupling θ' = slope θ.
fn rates(model: Model, attitude: Attitude, slope: Matrix, extra_damping: F64) -> List<Complex> {
  inertia = model.inertia
  spin = -attitude.right()
  coupling = matrix_of(turning => {
    inertia.apply(spin.cross(turning))
      + turning.cross(inertia.apply(spin))
      + spin.cross(inertia.apply(turning))
      + turning * model.damping
      + inertia.apply(turning) * extra_damping
  })

  // This multiplies out the determinant of -slope + coupling s + inertia s².
  terms = [-slope, coupling, inertia]
  var coefficients = [0.0; 7]
  for i, a in terms {
    for j, b in terms {
      for k, c in terms { coefficients[i + j + k] += a.x.dot(b.y.cross(c.z)) }
    }
  }

  roots.roots(coefficients)
}

// Heavy damping can slow a fall to any speed at all, so growth with next to no wobble always
// counts.
fn is_growing(rate: Complex) -> Bool {
  claim if rate.re > 1e-6 and not rate.im.is_nan() { result }
  claim if rate.re > 1e-30 and rate.im == 0 { result }
  claim if rate.re <= 0 or (rate.re <= 1e-6 and 1e-3 <= rate.im.abs() <= 1e9) { not result }

  rate.re > min(slowest_growth, rate.abs() / 100)
}

pub fn assess(model: Model, rest: Rest) -> Stability {
  claim result is not :topples

  // So reducing a family to one member never drops a stable balance.
  claim if rest.is_loose { result is :drifts | :grows(_) }

  // The harm: it's called stable, though a disturbance to one side grows or meets no twist.
  claim if result is :stable | :fragile {
    every slope in slopes_around(model, rest.attitude) {
      not is_loose(model.relative_slope(rest.attitude, slope))
        and (every rate in rates(model, rest.attitude, slope, 0) { not is_growing(rate) })
    }
  }

  slopes = slopes_around(model, rest.attitude)
  is_free =
    rest.is_loose or slopes.any(slope => is_loose(model.relative_slope(rest.attitude, slope)))
  growing = slopes
    .flat_map(slope => rates(model, rest.attitude, slope, 0))
    .filter(rate => if is_free { rate.re > slowest_loose_growth } else { is_growing(rate) })

  if growing.max_by(rate => rate.re) is some(fastest) {
    return :grows(2.0.ln() / (tau * fastest.re))
  }

  if is_free { return :drifts }

  damped = slopes.flat_map(slope => rates(model, rest.attitude, slope, trial_damping))
  if damped.any(is_growing) { :fragile } else { :stable }
}
