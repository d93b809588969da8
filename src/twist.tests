import math { tau }
import random
import vectors { vec3 }
import ./geometry { y_axis, z_axis }
import ./samples {
  air, block, brick, facing, is_near, is_near_matrix, random_blocks, random_rotation, weighted_sail,
}

expect (tau / Orbit.at_altitude(400).rate() / 60).is_near(92.56, 0.01)
expect Orbit.at_altitude(400).speed().is_near(7668.6, 0.1)

// Returns the net twist in N·m.
fn newton_meters(satellite: Body, conditions: Conditions, facing_now: Attitude) -> Vector {
  unit = satellite.inertia.x.x + satellite.inertia.y.y + satellite.inertia.z.z
  Model(satellite, conditions).net_twist(facing_now) * (unit * conditions.orbit.rate().powi(2))
}

test "agrees with Newton's gravity and the centrifugal force on point masses" {
  var rng = random.new(each(0..10))
  points = random_blocks(edit rng, 4)
    .map(part => Block { ..part, center: part.center * 100, half_edges: [origin; 3] })
  satellite = Body(points)
  rotation = random_rotation(edit rng)
  orbit = air(0).orbit

  var expected = origin
  for point in points {
    arm = rotation.rotate(point.center - satellite.center_of_mass)
    place = arm - z_axis * orbit.radius  // from Earth's center
    gravity = place * (-3.986004418e14 / place.length().powi(3))
    centrifugal = vec3(place.x, 0.0, place.z) * orbit.rate().powi(2)
    expected += arm.cross(gravity + centrifugal) * point.mass
  }

  found = rotation.rotate(newton_meters(satellite, air(0), Attitude { rotation }))
  expect is_near(found, expected, expected.length() * 1e-4)
}

test "air on a sail above the center of mass lifts the nose" {
  satellite = Body(weighted_sail)
  force = 0.5 * 1e-12 * 7668.558.powi(2) * 2.2 * 2
  found = newton_meters(satellite, air(1e-12), facing(0, 0, 0))
  expect is_near(found, y_axis * (force * 0.25), 1e-10)
}

test "drag grows with its coefficient, and damping is measured in N·m·s" {
  sail = Body(weighted_sail)
  usual = newton_meters(sail, air(1e-12), facing(0, 0, 0))
  rough = newton_meters(sail, Conditions { ..air(1e-12), drag_coefficient: 4.4 }, facing(0, 0, 0))
  expect is_near(rough, usual * 2, 1e-15)

  // The moments add up to 0.5 kg·m², and a radian of the orbit takes 883.89 s.
  cube = Body([block([1, 1, 1], [0, 0, 0], 1)])
  expect Model(cube, air(0, 1e-3)).damping.is_near(1e-3 * 883.89 / 0.5, 1e-4)
}

test "the slope is how the net twist changes" {
  var rng = random.new(each(0..20))
  model = Model(Body(random_blocks(edit rng, 3)), air(1e-12))
  start = Attitude { rotation: random_rotation(edit rng) }
  expected = matrix_of(turn => {
    (model.net_twist(start.turned(turn * 1e-5)) - model.net_twist(start.turned(turn * -1e-5)))
      / 2e-5
  })

  expect is_near_matrix(model.slope(start), expected, model.scale * 1e-8)
}

test "numbers that can't be calculated with are refused" {
  cube = Body([block([1, 1, 1], [0, 0, 0], 1)])
  expect Model(cube, air(1e300)) fails OutOfRange.drag
  expect Model(cube, air(0, 1e300)) fails OutOfRange.damping
  size = each([1e200, 1.0, 1.0], [1e-200, 1e-200, 1e-200], [1.0, 1e-9, 1e-9])
  expect Model(Body([block(size, [0, 0, 0], 1)]), air(0)) fails OutOfRange.inertia
}

test "a speck on a hair-thin boom isn't too thin, even in thick air" {
  parts = [
    brick,
    block([1e-9, 1e-9, 100], [0, 0, -50], 0.1),
    block([1e-9, 1e-9, 1e-9], [0, 0, -100], 1),
  ]

  expect Model(Body(parts), air(each(0.0, 1e-12, 1e-6))) succeeds
}
