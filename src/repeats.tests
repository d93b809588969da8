import math { tau }
import random
import ./geometry { x_axis }
import ./samples { facing, random_rotation, random_vector }

// Each cloud is some 0.1° wide, so it has many repeats and crosses the borders of cells.
test "it finds the same rotation just if a look at every attitude would" {
  var rng = random.new(each(0..4))
  center =
    each(facing(0, 0, 0), facing(90, 0, 180), Attitude { rotation: random_rotation(edit rng) })
  var seen = Seen(), all = List<Attitude>()
  for _ in 0..1000 {
    var next = center.turned(random_vector(edit rng, -1e-3, 1e-3))

    // A whole turn gives the same rotation the opposite quaternion.
    if rng.chance(0.5) { next = next.turned(x_axis * tau) }
    expect seen.has_same(next) == all.any(earlier => earlier.is_same(next))
    seen.add(next)
    all.push(next)
  }
}
