import random
import vectors { vec3 }
import ./body { Block, Body }
import ./geometry { origin, z_axis }
import ./samples { air, block, brick, facing, random_blocks, random_rotation, uniform }

test "no attitude is far from a start" {
  var rng = random.new(1)
  starts = starting_attitudes(300)
  for _ in 0..2000 {
    target = Attitude { rotation: random_rotation(edit rng) }
    expect starts.any(start => start.closeness(target) > (35.0 / 2).to_radians().cos())
  }
}

test "every start is a quaternion of length 1" (count: u8) {
  for start in starting_attitudes(Int(count) * 20) {
    [x, y, z, w] = start.rotation.parts
    expect (x * x + y * y + z * z + w * w).is_near(1, 1e-14)
  }
}

test "a rotation is kept once, however it's written" {
  rests = [facing(10, 0, 0), facing(0, 0, 180), facing(370, 0, 0), facing(180, 180, 0)].map(
    attitude => Rest { attitude, is_loose: false }
  )
  var merged = List<Rest>()
  merge(edit merged, rests)
  expect merged == [rests[0], rests[1]]
}

test "in a vacuum, a box has just the 24 balances that line its edges up with the orbit" {
  var rng = random.new(each(0..5))
  turn = random_rotation(edit rng)
  size = each(vec3(0.2, 0.1, 0.3), vec3(0.01, 0.011, 5.0), vec3(0.1, 0.10001, 0.10002))
  model = Model(Body([Block(size, origin, turn, 4)]), air(0))
  rests = find_rests(model, z_axis, starting_attitudes(300))
  expect rests.size == 24
  for square in starting_attitudes(0) {
    expected = Attitude { rotation: square.rotation.times(turn.inverse()) }
    expect rests.any(rest => rest.attitude.is_same(expected) and not rest.is_loose)
  }
}

// By the Poincaré-Hopf theorem, the signs of the slopes' determinants add up to 0 over all the
// balances of any twist. So a balance that's missed, or listed twice, shows in the sum.
test "the signs of a lopsided satellite's balances cancel" {
  set_time_limit(120s)
  var rng = random.new(each(0..10))
  model = Model(Body(random_blocks(edit rng, 3)), air(each(1e-14, 3e-13, 1e-10, 1e-8)))
  rests = find_rests(model, z_axis, starting_attitudes(300))
  expect rests.size >= 8
  expect rests.count(rest => model.slope(rest.attitude).determinant() > 0) * 2 == rests.size
  expect rests.map(rest => rest.attitude.aim_error(z_axis)).is_sorted()
}

// The box's shadow on the boom turns it one way until a corner is ahead, and then the other. So it
// balances with each face ahead and with each corner, and the signs of the slopes take turns. That
// holds however the box is turned about the boom, and whatever axes they're described in. The air
// is thick enough for the hold at a corner to count.
test "a square box with a boom has eight upright balances, and eight upside down" {
  set_time_limit(120s)
  var rng = random.new(each(0..24))
  (width, length) = (uniform(edit rng, 0.3, 0.5), uniform(edit rng, 1.5, 3))
  (height, rod) = (width * uniform(edit rng, 1.2, 1.6), uniform(edit rng, 0.005, 0.01))
  axes = if rng.chance(0.5) { facing(0, 0, 0).rotation } else { random_rotation(edit rng) }
  spin = facing(if rng.chance(0.5) { 0.0 } else { uniform(edit rng, 0, 90) }, 0, 0).rotation
  parts = [
    Block(vec3(width, width, height), origin, axes.times(spin), 400 * width * width * height),
    Block(vec3(rod, rod, length), axes.rotate(z_axis * (-(height + length) / 2)), axes, 0.1),
  ]

  model = Model(Body(parts), air(uniform(edit rng, 1e-12, 1.5e-12)))
  camera = axes.rotate(z_axis)
  rests = find_rests(model, camera, starting_attitudes(1000))
  for down in [camera, -camera] {
    ring = rests.filter(rest => rest.attitude.aim_error(down) < 89)
    if ring.min_by(rest => rest.attitude.aim_error(down))?.is_loose == true {
      // With a face ahead it leans the least, and its hold there is under the line of 10⁻⁸.
      expect ring.count(rest => not rest.is_loose) == 4
    } else {
      expect ring.size == 8
      expect ring.count(rest => model.slope(rest.attitude).determinant() > 0) == 4
    }
  }
}

test "in thinner air, its corners are still found where its faces are too loose to count" {
  set_time_limit(120s)
  parts = [
    block([0.3, 0.3, 0.3], [0, 0, 0], 10.8),
    block([0.005, 0.005, 1], [0, 0, -0.65], 0.03),
    block([0, 0, 0], [0, 0, -1.15], 0.1),
  ]

  rests = find_rests(Model(Body(parts), air(1e-13)), z_axis, starting_attitudes(each(0, 1000)))
  upright = rests.filter(rest => rest.attitude.aim_error(z_axis) < 60)
  expect upright[0].is_loose and upright.count(rest => not rest.is_loose) == 4
}

test "a single start finds a balance and its twin" {
  model = Model(Body([brick]), air(1e-12))
  rests = find_rests(model, z_axis, [facing(5, 5, 5)])
  expect rests.map(rest => rest.attitude.aim_error(z_axis)) == [0.0, 180.0]
}

// With the panel edge on there's no drag, so gravity's eight balances that have x ahead or behind
// remain. Drag twists the same way on both sides of them, which Newton's method bounces off.
test "balances on a sharp crease are found, each with its twin" {
  parts = [block([0.2, 0, 0.2], [0, 0.1, 0.15], 0.05), block([0, 0, 0], [0, 0, -0.6], 0.3)]
  model = Model(Body(parts), air(each(1e-12, 1e-11, 1e-10)))
  rests = find_rests(model, z_axis, starting_attitudes(300))
  expect rests.count(rest => rest.attitude.ahead().x.abs() > 1 - 1e-12) == 8
  for rest in rests {
    expect rests.any(other => other.attitude.is_same(rest.attitude.rolled_over()))
  }
}
