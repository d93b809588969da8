import random
import vectors { vec3 }
import ./body { Block, Body }
import ./geometry { origin, yaw_pitch_roll, z_axis }
import ./samples { air, block, boom, brick, cube, facing, square_box, uniform }
import ./search { find_rests, starting_attitudes }

fn rests_of(blocks: [Block], density: F64) -> List<Rest> {
  find_rests(Model(Body(blocks), air(density)), z_axis, starting_attitudes(300))
}

test "a square box has a family for each of the six ways that its long axis can lie" {
  rests = rests_of([square_box], each(0.0, 1e-12))
  expect rests.all(rest => rest.is_loose)
  expect rests.map(rest => rest.attitude.aim_error(z_axis)) == [0.0, 90, 90, 90, 90, 180]
}

test "a cube balances in every attitude, which is one family" {
  expect rests_of([cube], 1e-12).size == 1
}

test "a tilted square box is listed by the member that aims the camera best" {
  rests = rests_of([Block(vec3(0.1, 0.1, 0.3), origin, yaw_pitch_roll(10, 30, 0), 4)], 0)
  errors = rests.map(rest => rest.attitude.aim_error(z_axis))
  expect errors.size == 6 and errors[0] == 30 and errors[5] == 150
  expect errors[1..5].all(error => error.is_near(60, 0.5))
}

// Drag leans it further when a corner is ahead than when a face is, so its families are wavy.
test "a square satellite with a weight on a thread has as few families in air" {
  parts = [square_box, block([0, 0, 0], [0, 0, -0.8], 0.1)]
  rests = rests_of(parts, each(1e-13, 3e-13))
  expect rests.size == 6 and rests.all(rest => rest.is_loose)
}

test "the shadow on a boom holds a square satellite faintly, with a face or a corner ahead" {
  parts = [square_box, boom]
  upright = rests_of(parts, 1e-13).filter(rest => rest.attitude.aim_error(z_axis) < 45)
  expect upright.size == 8 and upright.all(rest => not rest.is_loose)
}

// A square box's family is fixed by the way that its long axis lies, whatever its turn about that.
type Lie = down | up | ahead | behind | right | left

fn lying(lie: Lie, spin_deg: F64) -> Rest {
  (pitch, roll) = match lie {
    :down => (0.0, 0.0)
    :up => (0.0, 180.0)
    :ahead => (90.0, 0.0)
    :behind => (-90.0, 0.0)
    :right => (0.0, -90.0)
    :left => (0.0, 90.0)
  }

  Rest { attitude: facing(0, pitch, roll).turned(z_axis * spin_deg.to_radians()), is_loose: true }
}

test "just the first of each family is kept, in any order" (members: List<(Lie, u8)>) {
  var rests = List<Rest>(), firsts = List<Rest>(), seen = Set<Lie>()
  for (lie, spin) in members {
    rest = lying(lie, F64(spin) * 1.4)
    rests.push(rest)
    if not seen.has(lie) { firsts.push(rest) }
    seen.add(lie)
  }

  expect thin_out(Model(Body([square_box]), air(0)), rests) == firsts
}

test "a balance that joins two families makes them one" {
  model = Model(Body([brick]), air(0))
  rests = [0.0, 3, 1.5].map(yaw => Rest { attitude: facing(yaw, 0, 0), is_loose: true })
  expect thin_out(model, rests[..2]) == rests[..2]
  expect thin_out(model, rests) == [rests[0]]
}

// Some of its starts settle within a millionth of a radian of a crease.
test "a square box with a weight on its axis has only families, however it leans" {
  set_time_limit(120s)
  parts = [block([0.1, 0.1, 0.34], [0, 0, 0], 3), block([0.05, 0.05, 0.05], [0, 0, 0.1], 1)]
  model = Model(Body(parts), air(each(2e-13, 1e-12)))
  rests = find_rests(model, z_axis, starting_attitudes(1000))
  expect rests.size == 6 and rests.all(rest => rest.is_loose)
}

// Walks from every loose balance toward the nearest earlier member of every family.
fn plainly_thinned(model: Model, rests: [Rest]) -> List<Rest> {
  var families = List<List<Size>>()
  for index, rest in rests {
    var own: List<Size> = [index], others = List<List<Size>>()
    for family in families {
      nearest = family.max_by(member => rest.attitude.closeness(rests[member].attitude))
        else panic("it has a member")
      if rest.is_loose
          and rests[nearest].is_loose
          and is_joined(model, rest.attitude, rests[nearest].attitude) {
        own += family
      } else {
        others.push(family)
      }
    }

    families = others + [own.sorted()]
  }

  families.map(family => family[0]).sorted().map(first => rests[first])
}

// In this air, a boom's faint hold breaks some families into arcs, and a walk may hop the gaps.
test "the same are kept as if every walk were tried" {
  set_time_limit(120s)
  var rng = random.new(each(0..12))
  (length, width) = (uniform(edit rng, 0.2, 4), if rng.chance(0.3) { 0.0 } else { 0.01 })
  parts = [
    block([0.1, 0.1, uniform(edit rng, 0.1, 0.34)], [0, 0, 0], 4),
    block([width, width, length], [0, 0, -0.17 - length / 2], 0.1),
  ]

  model = Model(Body(parts), air(10.0.pow(uniform(edit rng, -14.5, -13.5))))
  rests = starting_attitudes(200)
    .filter_map(start => settle(model, start))
    .sorted_by(rest => rest.attitude.aim_error(z_axis))
  expect thin_out(model, rests) == plainly_thinned(model, rests)
}

test "the first of each family is kept when there are too many for all to scout" {
  set_time_limit(120s)
  var rng = random.new(each(0..3))
  var rests = List<Rest>(), firsts = List<Rest>()
  for lie in Lie.all {
    count = if rng.chance(0.3) { 1 + rng.below(5) } else { most_scouts }
    members = List.filled_by(count, _ => lying(lie, uniform(edit rng, 0, 360)))
    firsts.push(members[0])
    rests += members
  }

  expect thin_out(Model(Body([square_box]), air(0)), rests) == firsts
}
