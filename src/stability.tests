import random
import vectors { vec3 }
import ./body { Block, Body }
import ./geometry { origin, x_axis, z_axis }
import ./samples {
  air, block, brick, brick_with_boom, dart, facing, is_near_matrix, random_rotation, uniform,
}
import ./search { find_rests, starting_attitudes }
import ./settling { settle }

fn verdict(blocks: [Block], density: F64, damping: F64 = 0) -> Stability {
  model = Model(Body(blocks), air(density, damping))
  assess(model, settle(model, facing(0, 0, 0)) else panic("it settles"))
}

// The classic chart for gravity alone, with its Lagrange and DeBra-Delp regions.
test "in a vacuum, every shape of box agrees with the textbook" {
  var seen = Set<Text>()
  for width in 1..40 {
    for height in 1..40 {
      (x, y, z) = (1.003, F64(width) / 13.1, F64(height) / 12.7)
      (roll, pitch, yaw) = (y * y + z * z, x * x + z * z, x * x + y * y)
      (k1, k3) = ((pitch - yaw) / roll, (pitch - roll) / yaw)
      b = 1 + 3 * k1 + k1 * k3
      is_steady = roll > yaw and k1 * k3 > 0 and b > 0 and b * b > 16 * k1 * k3

      found = verdict([block([x, y, z], [0, 0, 0], 3)], 0)
      if not is_steady {
        expect found is :grows(_)
      } else {
        expect found == if k1 > 0 { :stable } else { :fragile }
        seen.add("{found}")
      }
    }
  }

  expect seen.size == 2
}

test "a box that lies along its path falls at the textbook's rate" {
  :grows(orbits) = verdict([block([3, 1, 2], [0, 0, 0], 3)], 0) else panic("it falls")
  expect orbits.is_near(2.0.ln() / (tau * (3.0 * (9 - 4) / (9 + 4)).sqrt()), 1e-12)
}

test "no damping is heavy enough to make a fall look stable" {
  damping = each(1e-9, 1e-3, 1.0, 1e6)
  expect verdict([block([0.1, 0.2, 0.05], [0, 0, 0], 3)], 0, damping) is :grows(_)
  expect verdict([block([0.2, 0.1, 0.3], [0, 0, 0], 3)], 0, damping) == :stable
}

test "a square box drifts when it's upright, and falls when it lies down" {
  density = each(0.0, 1e-12)
  expect verdict([block([0.1, 0.1, 0.3], [0, 0, 0], 3)], density) == :drifts
  expect verdict([block([0.3, 0.1, 0.1], [0, 0, 0], 3)], density) is :grows(_)
  expect verdict([block([0.1, 0.1, 0.1], [0, 0, 0], 3)], density) == :drifts
}

test "thick air holds a dart that's heavy in front, though gravity would topple it" {
  expect verdict(dart, 1e-14) is :grows(_)
  expect verdict(dart, each(1e-11, 1e-9, 1e-7)) == :stable

  backward = [dart[0], block([0, 0, 0], [-0.1, 0, 0], 1)]
  expect verdict(backward, 1e-11) is :grows(_)
}

test "a symmetric satellite that leans on a crease is stable without damping" {
  expect verdict(brick_with_boom, each(1e-18, 1e-17, 1e-16, 1e-15, 1e-14, 1e-13)) == :stable
}

// The fin and the box's sides are edge on, so drag has another slope in each of four quarters.
test "each side of a crease is tested" {
  parts = [brick, block([0.3, 0, 0.2], [-0.3, 0.1, 0.2], 0.2)]
  (model, level) = (Model(Body(parts), air(1e-12)), facing(0, 0, 0))
  slopes = slopes_around(model, level)
  for (yaw, pitch) in [(1.0, 1.0), (1, -1), (-1, 1), (-1, -1)] {
    aside = model.slope(facing(yaw * 1e-3, pitch * 1e-3, 0))
    expect slopes.count(slope => is_near_matrix(slope, aside, 1e-3)) == 2
  }
}

// Air points a dart along its path, nose or tail first, and has no say in its roll. Gravity rolls
// it until its height is upright or level, or leaves it free if it's square.
test "a dart has the same balances and verdicts however thick the air is" {
  set_time_limit(120s)
  var rng = random.new(each(0..6))
  (density, is_square) = (each(1e-9, 1e-8, 1e-7, 1e-6, 1e-5), each(false, true))
  turn = if rng.chance(0.3) { facing(0, 0, 0).rotation } else { random_rotation(edit rng) }
  height = if is_square { 0.1 } else { 0.1 + 10.0.pow(uniform(edit rng, -4, -1.5)) }
  parts = [
    Block(vec3(uniform(edit rng, 0.2, 0.4), 0.1, height), origin, turn, 3),
    Block(origin, turn.rotate(x_axis * 0.1), turn, 1),
  ]

  model = Model(Body(parts), air(density, 1e-5))
  rests = find_rests(model, turn.rotate(z_axis), starting_attitudes(100))
  expect rests.size == if is_square { 2 } else { 8 }
  for rest in rests {
    forward = rest.attitude.ahead().dot(turn.rotate(x_axis))
    upright = rest.attitude.down().dot(turn.rotate(z_axis)).abs()
    expect forward.abs().is_near(1, 1e-9) and rest.is_loose == is_square
    expect is_square or upright.is_near(1, 1e-6) or upright.is_near(0, 1e-6)

    found = assess(model, rest)
    if forward > 0 and is_square {
      expect found == :drifts
    } else if forward > 0 and upright > 0.5 {
      expect found == :stable
    } else {
      expect found is :grows(_)
    }
  }
}

fn rest_near(model: Model, yaw: F64) -> Rest {
  rests = find_rests(model, z_axis, starting_attitudes(200))
  rests.max_by(rest => rest.attitude.closeness(facing(yaw, 0, 0))) else panic("it has a balance")
}

// Returns the verdict on the balance near `yaw`, and the soonest that one side's rates double.
fn verdict_and_worst_side(blocks: [Block], density: F64, yaw: F64) -> (Stability, F64) {
  model = Model(Body(blocks), air(density))
  rest = rest_near(model, yaw)
  sides = rates_on_all_sides(model, rest.attitude, slopes_around(model, rest.attitude), 0)
  (assess(model, rest), sides.filter(is_growing).map(doubling_orbits).min() else panic("one grows"))
}

// Its disturbances take some five times as long to double as that side's would.
test "a balance that really doubles on a crease has the figure of its worst side" {
  parts = [block([0.1, 0.34, 0.34], [0, 0, 0], 15.03), block([0.2, 0.3, 0], [0.05, 0.15, 0], 0.3)]
  (found, worst) = verdict_and_worst_side(parts, 1e-12, 8.55)
  expect found == :grows(worst) and worst.is_near(0.507, 0.001)
}

test "a side's growth is checked unless it takes over 1,000 orbits to double" {
  set_time_limit(120s)
  parts = [block([0.1, 0.2, 0.34], [0, 0, 0], 8.84), block([0.2, 0.2, 0], [-0.05, -0.15, 0], 0.3)]
  (density, is_checked) = each((1e-13, true), (5e-14, true), (3e-14, false))
  (found, worst) = verdict_and_worst_side(parts, density, 90)
  expect (worst <= 1000) == is_checked
  expect found == if is_checked { :stable } else { :grows(worst) }
}

test "a balance that a flight shows to be stable needs its energy just if damping would topple it" {
  set_time_limit(120s)
  slanted: List<Block> = [
    block([0.155, 0.1, 0.231], [0, 0, 0], 4.65),
    Block(vec3(0.0, 0.1226, 0.2), vec3(-0.079, -0.114, 0.0), facing(25, 0, 0).rotation, 0.17),
  ]
  near_cube: List<Block> = [
    block([0.3, 0.3, 0.3], [0, 0, 0], 35.1),
    block([0.1, 0, 0.1], [0.1, -0.1, 0], 0.3),
    block([0, 0.2, 0.3], [0, -0.2, 0], 0.3),
  ]

  (parts, density, yaw, expected) =
    each((slanted, 2.3e-12, 130.0, Stability.stable), (near_cube, 1e-11, -109.0, Stability.fragile))
  expect verdict_and_worst_side(parts, density, yaw).0 == expected

  damped = Model(Body(parts), air(density, 1e-5))
  expect assess(damped, rest_near(damped, yaw)).is_stable() == (expected == :stable)
}
