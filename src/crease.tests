import random
import vectors { vec3 }
import ./body { Block, Body }
import ./samples { air, facing, is_near, random_blocks, random_vector }

// Each part is turned at random about x, so with x ahead, all of their sides are edge on.
test "the twist is the model's own for a small turn, wherever the creases lie" {
  var rng = random.new(each(0..12))
  parts = random_blocks(edit rng, 3).map(part => {
    turn = facing(0, 0, 360 * rng.float()).rotation
    [a, b, c] = part.half_edges
    Block(vec3(a.length(), b.length(), c.length()) * 2, part.center, turn, part.mass)
  })

  (model, level) = (Model(Body(parts), air(3e-12)), facing(0, 0, 0))
  var sectors = Sectors(model, level)
  for _ in 0..200 {
    turn = random_vector(edit rng, -1, 1)
    expected = (model.net_twist(level.turned(turn * 1e-7)) - model.net_twist(level)) / 1e-7
    expect is_near(sectors.twist(turn), expected, 2e-4 * model.scale)
  }
}
