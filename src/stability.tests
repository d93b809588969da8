import random
import vectors { vec3 }
import ./body { Block, Body }
import ./geometry { Vector, origin, x_axis, y_axis, z_axis }
import ./plain_flight
import ./samples {
  air, block, brick, brick_with_boom, dart, facing, is_near_matrix, lopsided_brick, random_blocks,
  random_rotation, random_vector, uniform,
}
import ./search { find_rests, starting_attitudes }
import ./settling { settle }

fn verdict(blocks: [Block], density: F64, damping: F64 = 0) -> Stability {
  model = Model(Body(blocks), air(density, damping))
  assess(model, settle(model, facing(0, 0, 0)) else panic("it settles"))
}

// The classic chart for gravity alone, with its Lagrange and DeBra-Delp regions.
test "in a vacuum, every shape of box agrees with the textbook" {
  var seen = Set<Text>()
  for width in 1..40 {
    for height in 1..40 {
      (x, y, z) = (1.003, F64(width) / 13.1, F64(height) / 12.7)
      (roll, pitch, yaw) = (y * y + z * z, x * x + z * z, x * x + y * y)
      (k1, k3) = ((pitch - yaw) / roll, (pitch - roll) / yaw)
      b = 1 + 3 * k1 + k1 * k3
      is_steady = roll > yaw and k1 * k3 > 0 and b > 0 and b * b > 16 * k1 * k3

      found = verdict([block([x, y, z], [0, 0, 0], 3)], 0)
      if not is_steady {
        expect found is :grows(_)
      } else {
        expect found == if k1 > 0 { :stable } else { :fragile }
        seen.add("{found}")
      }
    }
  }

  expect seen.size == 2
}

test "a box that lies along its path falls at the textbook's rate" {
  :grows(orbits) = verdict([block([3, 1, 2], [0, 0, 0], 3)], 0) else panic("it falls")
  expect orbits.is_near(2.0.ln() / (tau * (3.0 * (9 - 4) / (9 + 4)).sqrt()), 1e-12)
}

test "no damping is heavy enough to make a fall look stable" {
  damping = each(1e-9, 1e-3, 1.0, 1e6)
  expect verdict([block([0.1, 0.2, 0.05], [0, 0, 0], 3)], 0, damping) is :grows(_)
  expect verdict([block([0.2, 0.1, 0.3], [0, 0, 0], 3)], 0, damping) == :stable
}

test "a square box drifts when it's upright, and falls when it lies down" {
  density = each(0.0, 1e-12)
  expect verdict([block([0.1, 0.1, 0.3], [0, 0, 0], 3)], density) == :drifts
  expect verdict([block([0.3, 0.1, 0.1], [0, 0, 0], 3)], density) is :grows(_)
  expect verdict([block([0.1, 0.1, 0.1], [0, 0, 0], 3)], density) == :drifts
}

test "thick air holds a dart that's heavy in front, though gravity would topple it" {
  expect verdict(dart, 1e-14) is :grows(_)
  expect verdict(dart, each(1e-11, 1e-9, 1e-7)) == :stable

  backward = [dart[0], block([0, 0, 0], [-0.1, 0, 0], 1)]
  expect verdict(backward, 1e-11) is :grows(_)
}

test "a symmetric satellite that leans on a crease is stable without damping" {
  expect verdict(brick_with_boom, each(1e-18, 1e-17, 1e-16, 1e-15, 1e-14, 1e-13)) == :stable
}

// The fin and the box's sides are edge on, so drag has another slope in each of four quarters.
test "each side of a crease is tested" {
  parts = [brick, block([0.3, 0, 0.2], [-0.3, 0.1, 0.2], 0.2)]
  (model, level) = (Model(Body(parts), air(1e-12)), facing(0, 0, 0))
  slopes = slopes_around(model, level)
  for (yaw, pitch) in [(1.0, 1.0), (1, -1), (-1, 1), (-1, -1)] {
    aside = model.slope(facing(yaw * 1e-3, pitch * 1e-3, 0))
    expect slopes.count(slope => is_near_matrix(slope, aside, 1e-3)) == 2
  }
}

// Air points a dart along its path, nose or tail first, and has no say in its roll. Gravity rolls
// it until its height is upright or level, or leaves it free if it's square.
test "a dart has the same balances and verdicts however thick the air is" {
  set_time_limit(120s)
  var rng = random.new(each(0..6))
  (density, is_square) = (each(1e-9, 1e-8, 1e-7, 1e-6, 1e-5), each(false, true))
  turn = if rng.chance(0.3) { facing(0, 0, 0).rotation } else { random_rotation(edit rng) }
  height = if is_square { 0.1 } else { 0.1 + 10.0.pow(uniform(edit rng, -4, -1.5)) }
  parts = [
    Block(vec3(uniform(edit rng, 0.2, 0.4), 0.1, height), origin, turn, 3),
    Block(origin, turn.rotate(x_axis * 0.1), turn, 1),
  ]

  model = Model(Body(parts), air(density, 1e-5))
  rests = find_rests(model, turn.rotate(z_axis), starting_attitudes(100))
  expect rests.size == if is_square { 2 } else { 8 }
  for rest in rests {
    forward = rest.attitude.ahead().dot(turn.rotate(x_axis))
    upright = rest.attitude.down().dot(turn.rotate(z_axis)).abs()
    expect forward.abs().is_near(1, 1e-9) and rest.is_loose == is_square
    expect is_square or upright.is_near(1, 1e-6) or upright.is_near(0, 1e-6)

    found = assess(model, rest)
    if forward > 0 and is_square {
      expect found == :drifts
    } else if forward > 0 and upright > 0.5 {
      expect found == :stable
    } else {
      expect found is :grows(_)
    }
  }
}

fn rest_near(model: Model, yaw: F64) -> Rest {
  rests = find_rests(model, z_axis, starting_attitudes(200))
  rests.max_by(rest => rest.attitude.closeness(facing(yaw, 0, 0))) else panic("it has a balance")
}

// Returns the verdict on the balance near `yaw`, and the soonest that one side's rates double.
fn verdict_and_worst_side(blocks: [Block], density: F64, yaw: F64) -> (Stability, F64) {
  model = Model(Body(blocks), air(density))
  rest = rest_near(model, yaw)
  sides = rates_on_all_sides(model, rest.attitude, slopes_around(model, rest.attitude), 0)
  (assess(model, rest), sides.filter(is_growing).map(doubling_orbits).min() else panic("one grows"))
}

// Its disturbances take some five times as long to double as that side's would.
test "a balance that really doubles on a crease has the figure of its worst side" {
  parts = [block([0.1, 0.34, 0.34], [0, 0, 0], 15.03), block([0.2, 0.3, 0], [0.05, 0.15, 0], 0.3)]
  (found, worst) = verdict_and_worst_side(parts, 1e-12, 8.55)
  expect found == :grows(worst) and worst.is_near(0.507, 0.001)
}

test "a side's growth is checked unless it takes over 1,000 orbits to double" {
  set_time_limit(120s)
  parts = [block([0.1, 0.2, 0.34], [0, 0, 0], 8.84), block([0.2, 0.2, 0], [-0.05, -0.15, 0], 0.3)]
  (density, is_checked) = each((1e-13, true), (5e-14, true), (3e-14, false))
  (found, worst) = verdict_and_worst_side(parts, density, 90)
  expect (worst <= 1000) == is_checked
  expect found == if is_checked { :stable } else { :grows(worst) }
}

test "a balance that a flight shows to be stable needs its energy just if damping would topple it" {
  set_time_limit(120s)
  slanted: List<Block> = [
    block([0.155, 0.1, 0.231], [0, 0, 0], 4.65),
    Block(vec3(0.0, 0.1226, 0.2), vec3(-0.079, -0.114, 0.0), facing(25, 0, 0).rotation, 0.17),
  ]
  near_cube: List<Block> = [
    block([0.3, 0.3, 0.3], [0, 0, 0], 35.1),
    block([0.1, 0, 0.1], [0.1, -0.1, 0], 0.3),
    block([0, 0.2, 0.3], [0, -0.2, 0], 0.3),
  ]

  (parts, density, yaw, expected) =
    each((slanted, 2.3e-12, 130.0, Stability.stable), (near_cube, 1e-11, -109.0, Stability.fragile))
  expect verdict_and_worst_side(parts, density, yaw).0 == expected

  damped = Model(Body(parts), air(density, 1e-5))
  expect assess(damped, rest_near(damped, yaw)).is_stable() == (expected == :stable)
}

// The verdicts against a plain flight

const tiny_turn = 1e-8  // radians

// Returns the furthest that the satellite strays after a tiny turn, as a multiple of that turn.
fn stray_about(axis: Vector, model: Model, balance: Attitude, orbits: F64) -> F64 {
  start = balance.turned(axis * tiny_turn)
  plain_flight.furthest(model, start, orbits, now => balance.turn_to(now).length()) / tiny_turn
}

// It tries each axis, since any one turn may happen to miss the motion that grows.
fn stray(model: Model, balance: Attitude, orbits: F64) -> F64 {
  strays = [x_axis, y_axis, z_axis].map(axis => stray_about(axis, model, balance, orbits))
  strays.max() else panic("there are three")
}

test "a lopsided satellite strays from each balance as fast as the verdict says, or not at all" {
  set_time_limit(120s)
  var rng = random.new(each(0..4))
  model = Model(Body(random_blocks(edit rng, 2)), air(each(1e-13, 1e-12), each(0.0, 5e-6)))
  for rest in find_rests(model, z_axis, starting_attitudes(50)) {
    match assess(model, rest) {
      :grows(doubling) if doubling < 2 => {
        expect stray(model, rest.attitude, doubling * 16).log2().is_near(16, 3)
      }
      :grows(_) | :stable | :fragile => expect stray(model, rest.attitude, 4) < 30
      :drifts => panic("a lopsided satellite is held about every axis")
      :topples => panic("only a nudge of 1° gives that verdict")
    }
  }
}

test "drag slowly pumps a lopsided satellite's wobble, and a little damping stops it" {
  set_time_limit(120s)
  satellite = Body(lopsided_brick)

  undamped = Model(satellite, air(3e-13))
  rest = settle(undamped, facing(0, 0, 0)) else panic("it settles")
  :grows(doubling) = assess(undamped, rest) else panic("it grows")
  expect doubling > 2
  expect stray(undamped, rest.attitude, doubling * 10).log2().is_near(10, 2)

  damped = Model(satellite, air(3e-13, 1e-5))
  expect assess(damped, rest) == :stable
  expect stray(damped, rest.attitude, doubling * 10) < 3
}

test "a satellite that's called stable on a crease stays put for a hundred orbits" {
  set_time_limit(120s)
  model = Model(Body(brick_with_boom), air(1e-13))
  rest = settle(model, facing(0, 0, 0)) else panic("it settles")
  expect assess(model, rest) == :stable
  expect stray(model, rest.attitude, 100) < 10
}

// A CubeSat with one or two upright panels beside it. Its top mirrors its bottom, so it balances
// with both edge on to the air, at a yaw that depends on the panels.
fn random_paneled_box(edit rng: random.Rng) -> Body {
  (length, height) = (uniform(edit rng, 0.1, 0.2), uniform(edit rng, 0.1, 0.3))
  var parts: List<Block> = [block([length, 0.1, height], [0, 0, 0], 130 * length * height)]
  for _ in 0..=rng.below(2) {
    var size = [uniform(edit rng, 0.1, 0.3), uniform(edit rng, 0.1, 0.3), 0.2]
    size[rng.below(2)] = 0
    center = random_vector(edit rng, -0.15, 0.15)
    parts.push(block(size, [center.x, center.y, 0], uniform(edit rng, 0.1, 0.3)))
  }

  Body(parts)
}

// On a crease, a turn and its opposite meet different twists.
fn strays_far(model: Model, balance: Attitude, orbits: F64) -> Bool {
  axes = [x_axis, -x_axis, y_axis, -y_axis, z_axis, -z_axis]
  axes.any(axis => stray_about(axis, model, balance, orbits) > 100)
}

test "on a crease too, a balance is said to double just if a small disturbance grows" {
  set_time_limit(120s)
  var rng = random.new(each(0..30))
  damping = if rng.chance(0.5) { 0.0 } else { 10.0.pow(uniform(edit rng, -7.5, -6)) }
  density = 10.0.pow(uniform(edit rng, -12.3, -11.3))
  model = Model(random_paneled_box(edit rng), air(density, damping))
  for rest in find_rests(model, z_axis, starting_attitudes(100)) {
    match assess(model, rest) {
      // The figure is that of the worst side, and the real growth can be slower.
      :grows(doubling) if doubling < 10 => {
        expect strays_far(model, rest.attitude, doubling * 12)
          or strays_far(model, rest.attitude, 100)
      }
      :stable | :fragile => expect not strays_far(model, rest.attitude, 8)
      else => {}
    }
  }
}
