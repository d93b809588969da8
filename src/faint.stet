// A nearly symmetric satellite nearly balances all the way round one axis. The faint twist about
// that axis can change sign within a degree, as where a corner's shadow crosses a boom, and
// Newton's method steps right over such a balance. So this goes round and watches the sign.
import ./attitude { Attitude }
import ./geometry { Vector }
import ./settling { Rest, is_balanced, settle, settle_across }
import ./singular { Decomposition }
import ./twist { Model }

// As shares of the largest twist: a hold that's faint, and a twist whose sign is only rounding.
const faint = 1e-4
const signless = 1e-12

// The strides make a little over a whole turn. One doesn't divide 45°, so that it seldom ends right
// on a balance, where the twist has no sign.
const stride = 11.0.to_radians()
const strides = 35

const halvings = 12

// An attitude whose only twist is about the faint axis.
data Sample { attitude: Attitude, twist: F64 }

fn sample_near(model: Model, start: Attitude, axis: Vector) -> Sample? {
  attitude = try settle_across(model, start, axis)
  Sample { attitude, twist: model.relative_twist(attitude).dot(axis) }
}

fn Sample.opposes(self, other: Sample) -> Bool {
  (@twist > 0) != (other.twist > 0) and min(@twist.abs(), other.twist.abs()) > signless
}

// Ends early if the way is lost.
fn samples_around(model: Model, start: Attitude, axis: Vector) -> List<Sample> {
  var samples = List<Sample>(), here = start
  for _ in 0..strides {
    sample = sample_near(model, here.turned(axis * stride), axis) else break
    samples.push(sample)
    here = sample.attitude
  }

  samples
}

// Closes in on the change of sign between two samples.
fn rest_between(model: Model, axis: Vector, first: Sample, second: Sample) -> Rest? {
  claim if result is some(rest) { is_balanced(model, rest.attitude) }

  var from = first, to = second
  for _ in 0..halvings {
    middle =
      try sample_near(model, from.attitude.turned(from.attitude.turn_to(to.attitude) / 2), axis)
    if (middle.twist > 0) == (from.twist > 0) { from = middle } else { to = middle }
  }

  settle(model, from.attitude)
}

fn Sample.is_beside(self, rest: Rest) -> Bool {
  @attitude.turn_to(rest.attitude).length() <= stride
}

// Returns more balances, which lie round a faint axis from one of `rests`. Some may be repeats. It
// doesn't look for loose ones, since they're never stable, and any start can lead to their family.
pub fn rests_around(model: Model, rests: [Rest]) -> List<Rest> {
  claim every rest in result { is_balanced(model, rest.attitude) and not rest.is_loose }

  held = rests.filter(rest => not rest.is_loose)
  var passed = List<Sample>(), found = List<Rest>()
  for rest in rests {
    hold = Decomposition(model.hold(rest.attitude))
    if hold.smallest_value() > faint or passed.any(sample => sample.is_beside(rest)) { continue }

    axis = hold.weakest_input()
    samples = samples_around(model, rest.attitude, axis)
    for i in 1..samples.size {
      (from, to) = (samples[i - 1], samples[i])
      is_known = held.any(known => from.is_beside(known) and to.is_beside(known))
      if is_known or not from.opposes(to) { continue }

      between = rest_between(model, axis, from, to) else continue
      if not between.is_loose { found.push(between) }
    }

    passed += samples
  }

  found
}
