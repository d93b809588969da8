// What became of a flight from a release, going by its largest camera error in each orbit.

// A flight goes on for this many orbits after its time to settle is up.
pub const last_orbits = 20

// The largest camera error of the whole flight and of its last orbits, in degrees.
pub data Swing { widest: F64, at_end: F64 }

// Orbits count from 1.
pub type Outcome =
  | turns_over(orbit: Size)
  | never_settles(swing: Swing)
  | settles(after_orbits: Size, swing: Swing)

pub spec fn never_exceeds(errors: [F64], degrees: F64) -> Bool {
  every error in errors { not (error > degrees) }
}

pub fn Outcome.of(errors: [F64], max_error: F64) -> Outcome {
  claim (result is :turns_over(_)) == not never_exceeds(errors, 90)
  claim if result is :turns_over(orbit) {
    1 <= orbit <= errors.size and errors[orbit - 1] > 90 and never_exceeds(errors[..orbit - 1], 90)
  }

  claim (result is :settles(_, _))
    == (never_exceeds(errors, 90) and never_exceeds(errors.last_items(20), max_error))
  claim if result is :settles(orbits, _) {
    orbits <= errors.size
      and never_exceeds(errors[orbits..], max_error)
      and (orbits == 0 or errors[orbits - 1] > max_error)
  }

  if errors.find_where(error => error > 90) is some(index) { return :turns_over(index + 1) }

  swing = Swing { widest: largest(errors), at_end: largest(errors.last_items(last_orbits)) }
  if errors.last_items(last_orbits).any(error => error > max_error) { return :never_settles(swing) }

  last_over = errors.find_last_where(error => error > max_error)
  :settles(if last_over is some(index) { index + 1 } else { 0 }, swing)
}

fn largest(errors: [F64]) -> F64 { errors.max() else panic("a flight has an orbit") }
