// Tests a balance against small disturbances. It works out their rates of growth on eight sides of
// the balance. Where those sides differ, on a crease, a growing rate may mislead, so it's checked
// by a flight.
import math { tau }
import ./attitude { Attitude }
import ./crease_flight
import ./geometry { Matrix, matrix_of }
import ./roots { Complex }
import ./settling { Rest, is_loose }
import ./twist { Model }

pub type Stability =
  | stable   // No disturbance grows.
  | fragile  // None grows, but only the orbit's spin holds it, so any loss of energy topples it.
  | drifts   // Nothing holds it about some axis, so a nudge sets it turning.
  | topples  // No small disturbance grows, but a nudge of 1° does.
  | grows(doubling_orbits: F64)

pub fn Stability.is_stable(self) -> Bool { self is :stable | :fragile }

// Rates are per radian of the orbit. A wobble that grows at this one doubles in 110,000 orbits,
// and anything slower can't be told from rounding.
const slowest_growth = 1e-6

// A loose balance has rates of zero, which rounding moves much further than it moves the others.
const slowest_loose_growth = 1e-3

// On a crease, growth is checked by a flight that gives it time to double this often, and that
// lasts from 1,000 to 10,000 orbits. Growth that needs longer is too slow to check.
const doublings_flown = 10.0
const shortest_flight = 1000.0
const longest_flight = 10_000.0

const trial_damping = 0.01     // as a share of the inertia
const crease_clearance = 2e-5  // radians

// Drag has a crease wherever a face is edge on, and that's just where a symmetric satellite rests.
// So this returns the slope on each of eight sides. Each is measured at two distances and carried
// back to the balance, since even a slight bias would look like a slowly growing wobble.
fn slopes_around(model: Model, attitude: Attitude) -> List<Matrix> {
  claim result.size == 8

  List.filled_by(8, side => {
    angle = tau * (F64(side) + 0.5) / 8
    aside = (attitude.right() * angle.cos() + attitude.down() * angle.sin()) * crease_clearance
    model.slope(attitude, aside) * 2 - model.slope(attitude, aside * 2)
  })
}

// Says whether the slopes differ by more than the errors in measuring them.
fn has_crease(model: Model, slopes: [Matrix]) -> Bool {
  slopes.any(slope => {
    Matrix { x, y, z } = slope - slopes[0]
    x.length() + y.length() + z.length() > 1e-7 * model.scale
  })
}

// For a small turn θ from a balance, Euler's equations are inertia θ'' + coupling θ' = slope θ.
fn coupling(model: Model, attitude: Attitude, extra_damping: F64) -> Matrix {
  inertia = model.inertia
  spin = -attitude.right()
  matrix_of(turning => {
    inertia.apply(spin.cross(turning))
      + turning.cross(inertia.apply(spin))
      + spin.cross(inertia.apply(turning))
      + turning * model.damping
      + inertia.apply(turning) * extra_damping
  })
}

// Returns the six rates s at which a small turn can vary as exp(st).
fn rates(model: Model, attitude: Attitude, slope: Matrix, extra_damping: F64) -> List<Complex> {
  // This multiplies out the determinant of -slope + coupling s + inertia s².
  terms = [-slope, coupling(model, attitude, extra_damping), model.inertia]
  var coefficients = [0.0; 7]
  for i, a in terms {
    for j, b in terms {
      for k, c in terms { coefficients[i + j + k] += a.x.dot(b.y.cross(c.z)) }
    }
  }

  roots.roots(coefficients)
}

// Heavy damping can slow a fall to any speed at all, so growth with next to no wobble always
// counts.
fn is_growing(rate: Complex) -> Bool {
  claim if rate.re > 1e-6 and not rate.im.is_nan() { result }
  claim if rate.re > 1e-30 and rate.im == 0 { result }
  claim if rate.re <= 0 or (rate.re <= 1e-6 and 1e-3 <= rate.im.abs() <= 1e9) { not result }

  rate.re > min(slowest_growth, rate.abs() / 100)
}

fn doubling_orbits(rate: Complex) -> F64 { 2.0.ln() / (tau * rate.re) }

fn rates_on_all_sides(
  model: Model,
  attitude: Attitude,
  slopes: [Matrix],
  extra_damping: F64,
) -> List<Complex> {
  slopes.flat_map(slope => rates(model, attitude, slope, extra_damping))
}

// Returns how many orbits a flight needs to check the `growing` rates, which may be too many to
// fly.
fn orbits_to_check(growing: [Complex], fastest: Complex) -> F64 {
  claim not (result < 1000)

  var orbits = shortest_flight
  for rate in growing {
    // A steady fall can keep to one side, so each needs time to show, however slow it is.
    if rate.re == fastest.re or rate.im.abs() <= rate.re {
      orbits = max(orbits, doublings_flown * doubling_orbits(rate))
    }
  }

  orbits
}

spec fn has_growing_side(model: Model, attitude: Attitude, slopes: [Matrix]) -> Bool {
  any slope in slopes {
    any rate in rates(model, attitude, slope, 0) { is_growing(rate) }
  }
}

spec fn is_seen_to_stay_small(model: Model, attitude: Attitude, slopes: [Matrix]) -> Bool {
  any orbits: F64 {
    orbits >= 1000
      and crease_flight.stays_small(model, attitude, slopes, coupling(model, attitude, 0), orbits)
  }
}

// Whether small disturbances of a balance grow, and how that's known.
type Growth =
  | none_on_any_side
  | none_in_flight        // One side's would grow, but they cross from side to side and stay small.
  | doubles(orbits: F64)  // The figure is the worst side's.

// This is slow if a side grows on a crease, since it then flies for 1,000 to 10,000 orbits.
fn growth_by_rates_or_flight(
  model: Model,
  attitude: Attitude,
  slopes: [Matrix],
  is_held: Bool,
) -> Growth {
  claim if result is :none_on_any_side and is_held { not has_growing_side(model, attitude, slopes) }
  claim if result is :none_in_flight { is_seen_to_stay_small(model, attitude, slopes) }
  claim if result is :doubles(_) { crease_flight.stays_small never returned true }

  growing = rates_on_all_sides(model, attitude, slopes, 0)
    .filter(rate => if is_held { is_growing(rate) } else { rate.re > slowest_loose_growth })
  fastest = growing.max_by(rate => rate.re) else return :none_on_any_side

  orbits = orbits_to_check(growing, fastest)
  can_fly = orbits <= longest_flight and has_crease(model, slopes)
  if can_fly
      and crease_flight.stays_small(model, attitude, slopes, coupling(model, attitude, 0), orbits) {
    :none_in_flight
  } else {
    :doubles(doubling_orbits(fastest))
  }
}

// Says whether disturbances would grow with a little more damping. If the sides were already wrong
// about this balance's `growth`, their word isn't taken for that, and it's flown for 1,000 orbits.
fn grows_if_it_loses_energy(
  model: Model,
  attitude: Attitude,
  slopes: [Matrix],
  growth: Growth,
) -> Bool {
  if not rates_on_all_sides(model, attitude, slopes, trial_damping).any(is_growing) { return false }
  if growth is not :none_in_flight { return true }

  draining = coupling(model, attitude, trial_damping)
  not crease_flight.stays_small(model, attitude, slopes, draining, shortest_flight)
}

// Says whether a turn about any axis meets a twist, on every side.
fn is_held_all_round(model: Model, rest: Rest, slopes: [Matrix]) -> Bool {
  not rest.is_loose
    and not slopes.any(slope => is_loose(model.relative_slope(rest.attitude, slope)))
}

pub fn assess(model: Model, rest: Rest) -> Stability {
  claim result is not :topples

  // So reducing a family to one member never drops a stable balance.
  claim if rest.is_loose { result is :drifts | :grows(_) }

  // The harm: it's called stable, though a disturbance to one side meets no twist, or it grows on
  // one side and no long flight has seen it stay small.
  spec sides = slopes_around(model, rest.attitude)
  claim if result is :stable | :fragile {
    every slope in sides { not is_loose(model.relative_slope(rest.attitude, slope)) }
  }

  claim if result is :stable | :fragile and has_growing_side(model, rest.attitude, sides) {
    is_seen_to_stay_small(model, rest.attitude, sides)
  }

  // The other harm: it's said to double, though a flight saw its disturbances stay small.
  claim if result is :grows(_) { crease_flight.stays_small never returned true }

  slopes = slopes_around(model, rest.attitude)
  is_held = is_held_all_round(model, rest, slopes)
  growth = growth_by_rates_or_flight(model, rest.attitude, slopes, is_held)
  if growth is :doubles(orbits) {
    :grows(orbits)
  } else if not is_held {
    :drifts
  } else if grows_if_it_loses_energy(model, rest.attitude, slopes, growth) {
    :fragile
  } else {
    :stable
  }
}
