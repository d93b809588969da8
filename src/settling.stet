// Newton's method, from one starting attitude to a balance.
import vectors { vec3 }
import ./attitude { Attitude }
import ./geometry { Matrix, Vector, matrix_of, origin }
import ./singular { Decomposition }
import ./twist { Model }

// As shares of the largest twist: one that's too weak to count, and one that's only rounding.
const negligible = 1e-8
const rounding = 1e-13

const longest_turn = 0.5  // radians
const shortest_turn = 1e-10
const most_iterations = 40
const sidestep = vec3(2e-6, 3e-6, 7e-6)

// An attitude with no net twist.
pub data Rest {
  attitude: Attitude,
  is_loose: Bool,  // It can turn about some axis and meet no twist, so its neighbors balance too.
}

pub spec fn has_no_repeats(rests: [Rest]) -> Bool {
  every j in 0..rests.size {
    every i in 0..j { not rests[i].attitude.is_same(rests[j].attitude) }
  }
}

pub fn is_balanced(model: Model, attitude: Attitude) -> Bool {
  claim if result { model.net_twist(attitude).length() <= 1e-8 * model.scale }
  claim if result {
    model.relative(attitude, model.net_twist(attitude)).length() <= 1e-8
  }

  twist = model.net_twist(attitude)
  twist.length() <= negligible * model.scale
    and model.relative(attitude, twist).length() <= negligible
}

// `scale` is the largest twist, which is 1 for a hold or any other relative slope.
pub fn is_loose(slope: Matrix, scale: F64 = 1) -> Bool {
  Decomposition(slope).smallest_value() <= negligible * scale
}

// Returns none if it doesn't arrive.
pub fn settle(model: Model, start: Attitude) -> Rest? {
  claim if result is some(rest) { is_balanced(model, rest.attitude) }

  var rest = try newton(start, model.scale, (attitude, aside) => {
    (model.net_twist(attitude), model.slope(attitude, aside))
  })

  // Beside strong drag, gravity's hold on the roll looks like none, so that's weighed by itself.
  if rest.is_loose {
    rest = try newton(rest.attitude, 1, (attitude, aside) => {
      (model.relative_twist(attitude), model.hold(attitude, aside))
    })
  }

  if is_balanced(model, rest.attitude) { rest } else { none }
}

// Cancels all of the twist but its part about `axis`, a unit vector, and doesn't turn about that.
pub fn settle_across(model: Model, start: Attitude, axis: Vector) -> Attitude? {
  rest = try newton(start, 1, (attitude, aside) => {
    (twist, hold) = (model.relative_twist(attitude), model.hold(attitude, aside))
    (across(twist, axis), matrix_of(turn => across(hold.apply(across(turn, axis)), axis)))
  })

  rest.attitude
}

fn across(vector: Vector, axis: Vector) -> Vector { vector - axis * axis.dot(vector) }

// Returns where the steps die away. `measure` gives the twist and its slope, and `scale` is the
// largest that it could be. A step is taken even if it makes the twist larger, because insisting on
// progress would trap many starts where the twist is small but never zero.
fn newton(start: Attitude, scale: F64, measure: fn(Attitude, Vector) -> (Vector, Matrix)) -> Rest? {
  var attitude = start
  for iteration in 0..most_iterations {
    // Right on a crease, the slope is a blend of both sides' that can lead away again. So if it's
    // slow to arrive, the slope is measured just to one side.
    aside = if iteration < most_iterations / 2 { origin } else { sidestep }
    (twist, slope) = measure(attitude, aside)
    parts = Decomposition(slope).solve(-twist, negligible * scale)

    // Each part is shortened by itself. In thick air the roll is held far more weakly than the
    // heading, and a wild step in roll would otherwise shrink the heading's step to nothing.
    var turn = origin
    for part in parts {
      turn += part * (longest_turn / max(part.length(), longest_turn))
    }

    attitude = attitude.turned(turn)

    if turn.length() <= shortest_turn or slope.apply(turn).length() <= rounding * scale {
      return Rest { attitude, is_loose: is_loose(slope, scale) }
    }
  }

  none
}
