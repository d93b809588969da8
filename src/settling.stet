// Newton's method, from one starting attitude to a balance.
import vectors { vec3 }
import ./attitude { Attitude }
import ./geometry { Matrix, origin }
import ./singular { Decomposition }
import ./twist { Model }

// As shares of the model's scale: a twist that's too weak to count, and one that's only rounding.
const negligible = 1e-8
const rounding = 1e-13

const longest_turn = 0.5  // radians
const shortest_turn = 1e-10
const most_steps = 40
const sidestep = vec3(2e-6, 3e-6, 7e-6)

// An attitude with no net twist.
pub data Rest {
  attitude: Attitude,
  is_loose: Bool,  // It can turn about some axis and meet no twist, so its neighbors balance too.
}

pub spec fn has_no_repeats(rests: [Rest]) -> Bool {
  every j in 0..rests.size {
    every i in 0..j { not rests[i].attitude.is_same(rests[j].attitude) }
  }
}

pub fn is_balanced(model: Model, attitude: Attitude) -> Bool {
  claim if result { model.net_twist(attitude).length() <= 1e-8 * model.scale }

  model.net_twist(attitude).length() <= negligible * model.scale
}

pub fn is_loose(model: Model, slope: Matrix) -> Bool {
  Decomposition(slope).smallest_value() <= negligible * model.scale
}

// Returns none if it doesn't arrive. A step is taken even if it makes the twist larger, because
// insisting on progress would trap many starts where the twist is small but never zero.
pub fn settle(model: Model, start: Attitude) -> Rest? {
  claim if result is some(rest) { is_balanced(model, rest.attitude) }

  var attitude = start
  for step in 0..most_steps {
    // Right on a crease, the slope is a blend of both sides' that can lead away again. So if it's
    // slow to arrive, the slope is measured just to one side.
    slope = model.slope(attitude, if step < most_steps / 2 { origin } else { sidestep })
    parts = Decomposition(slope).solve(-model.net_twist(attitude), negligible * model.scale)

    // Each part is shortened by itself. In thick air the roll is held far more weakly than the
    // heading, and a wild step in roll would otherwise shrink the heading's step to nothing.
    var turn = origin
    for part in parts {
      turn += part * (longest_turn / max(part.length(), longest_turn))
    }

    attitude = attitude.turned(turn)

    if turn.length() <= shortest_turn or slope.apply(turn).length() <= rounding * model.scale {
      if not is_balanced(model, attitude) { return none }
      return Rest { attitude, is_loose: is_loose(model, slope) }
    }
  }

  none
}
