import random
import vectors { vec3 }
import ./geometry { origin, x_axis, y_axis, z_axis }
import ./samples { block, is_near, random_blocks, random_rotation }

test "a box shows one face head on, and three from a corner" {
  box = [block([1, 2, 3], [4, 5, 6], 1)]
  head_on = Silhouette(box, x_axis)
  expect head_on.area.is_near(6, 1e-12) and is_near(head_on.moment, vec3(0.0, 30.0, 36.0), 1e-12)
  expect Silhouette(box, vec3(2.0, -2.0, 1.0) / 3).area.is_near((2.0 * 6 + 2 * 3 + 2) / 3, 1e-12)
}

test "a panel that's edge on shows nothing, and hides nothing" {
  panel = block([9, 0, 9], [0, 0, 0], 1)
  expect Silhouette([panel], x_axis).area == 0
  expect Silhouette([panel, block([1, 1, 1], [0, 0, 0], 1)], x_axis).area.is_near(1, 1e-12)
}

// Each view is along an axis or a face, or only just off it, where edges nearly coincide.
test "stacked, repeated and enclosed blocks look like the one box that they fill" {
  whole = [block([1, 1, 3], [1, 2, 3], 1)]
  parts = [
    block([0.5, 0.5, 0.5], [1.1, 2, 3], 1),
    block([1, 1, 1], [1, 2, 2], 1),
    block([1, 1, 1], [1, 2, 3], 1),
    block([1, 0, 3], [1, 2.5, 3], 1),
    block([1, 1, 1], [1, 2, 4], 1),
    block([1, 1, 1], [1, 2, 4], 1),
  ]

  for base in [x_axis, -y_axis, z_axis, vec3(0.6, 0.0, 0.8), vec3(0.48, 0.6, -0.64)] {
    for power in 0..20 {
      view = (base + vec3(0.3, 0.5, -0.7) * 0.1.powi(power)).normalize_or_zero()
      (found, expected) = (Silhouette(parts, view), Silhouette(whole, view))
      expect found.area.is_near(expected.area, 1e-13)
      expect is_near(found.moment, expected.moment, 1e-13)
    }
  }
}

// Says whether the line through `point` along `view` hits a face of the block.
fn is_hit(target: Block, point: Vector, view: Vector) -> Bool {
  for i in 0..3 {
    (a, b) = (target.half_edges[(i + 1) % 3], target.half_edges[(i + 2) % 3])
    volume = a.cross(b).dot(view)
    for sign in [-1.0, 1.0] {
      from_face = point - target.center - target.half_edges[i] * sign
      if from_face.cross(b).dot(view).abs() < volume.abs()
          and a.cross(from_face).dot(view).abs() < volume.abs() {
        return true
      }
    }
  }

  false
}

test "agrees with a grid of rays" {
  var rng = random.new(each(0..12))
  blocks = random_blocks(edit rng, 5)
  turn = random_rotation(edit rng)
  view = turn.rotate(x_axis)

  spacing = 0.004
  var area = 0.0, moment = origin
  for row in -140..140 {
    for column in -140..140 {
      point = turn.rotate(vec3(0.0, F64(row), F64(column))) * spacing
      if blocks.any(target => is_hit(target, point, view)) {
        area += spacing * spacing
        moment += point * (spacing * spacing)
      }
    }
  }

  found = Silhouette(blocks, view)
  expect found.area.is_near(area, 3e-4) and is_near(found.moment, moment, 5e-5)
}
