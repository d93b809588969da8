import math { pi }
import random
import ./body { Block, Body }
import ./geometry { origin, y_axis, z_axis }
import ./plain_flight
import ./samples { air, brick, cube, facing, random_finned_box, random_vector, uniform }

const heavy_cube = Block { ..cube, mass: 4 }

fn in_vacuum(box: Block, damping: F64 = 0) -> Model { Model(Body([box]), air(0, damping)) }

fn pitching(degrees: F64, rate: F64) -> Motion {
  Motion { attitude: facing(0, degrees, 0), turning: y_axis * rate }
}

fn errors_of(model: Model, start: Motion, orbits: Size) -> List<F64> {
  widest_errors(model, z_axis, start, orbits) else panic("it's finished")
}

// In pitch it's a pendulum, and its energy gives the top of its swing.
test "the top of each swing is seen, in every orbit of a long flight" {
  set_time_limit(120s)
  model = in_vacuum(brick)
  rate = (3 * (model.inertia.x.x - model.inertia.z.z) / model.inertia.y.y).sqrt()
  top = each(0.1, 10.0, 60.0)
  errors = errors_of(model, pitching(0, rate * top.to_radians().sin()), 1020)
  expect errors.size == 1020 and errors.all(error => error.is_near(top, 0.002))
}

// Nothing twists a cube, so every step is exact, however long it is.
test "a steady spin turns over on time, and the flight ends there" {
  (orbits_to_90, last) = each((0.001, 1), (0.25, 1), (0.99, 1), (1.01, 2), (37.5, 38))
  errors = errors_of(in_vacuum(heavy_cube), pitching(0, 0.25 / orbits_to_90), 100)
  expect errors.size == last and errors[last - 1] > 90
  for orbit in 1..last {
    expect errors[orbit - 1].is_near(90 * F64(orbit) / orbits_to_90, 1e-5)
  }
}

test "the very start is watched, and exactly 90° isn't over" {
  model = in_vacuum(brick, 1e-3)
  expect errors_of(model, pitching(90, -1), 3).size == 3
  expect errors_of(model, pitching(90, -1), 3)[0] == 90
  expect errors_of(model, pitching(90.001, -1), 3) == [90.001]
}

// Damping stops a spin after it has turned by its momentum over the damping.
test "damping of any strength stops a fast spin where it should" {
  model = in_vacuum(heavy_cube, each(1e-3, 1.0, 1e3, 1e6))
  start = pitching(0, (pi / 6) * model.damping / model.inertia.y.y)
  errors = widest_errors(model, z_axis, start, 21, limit: 5000) else panic("it's short")
  expect errors.size == 21 and errors.all(error => error.is_near(30, 0.01))
}

test "a flight that can't be finished gives no answer" {
  model = in_vacuum(brick)
  expect widest_errors(model, z_axis, pitching(30, 0), 100, limit: 2000) is none
  expect widest_errors(model, z_axis, pitching(0, each(1e200, F64.infinity())), 1) is none
  expect widest_errors(model, z_axis, Motion { attitude: facing(0, 0, 0), turning: origin }, 1)
    == [0.0]
}

test "from any motion, each orbit's widest error is a plain flight's, to 0.05°" {
  set_time_limit(120s)
  var rng = random.new(each(0..24))
  satellite = random_finned_box(edit rng)
  model = Model(
    satellite.body(satellite.designs()[0]),
    air(10.0.pow(uniform(edit rng, -14, -11.5)), each(0.0, 1e-5, 1e-3)),
  )

  angles = random_vector(edit rng, -25, 25)
  start = Motion {
    attitude: facing(angles.x * 7, angles.y, angles.z),
    turning: random_vector(edit rng, -0.7, 0.7),
  }

  camera = satellite.camera.axis()
  expected = plain_flight.widest_errors(model, camera, start, 5)
  found = widest_errors(model, camera, start, 5) else panic("it's finished")
  expect found.size == expected.size
  for orbit, error in expected {
    if error > 90 { expect found[orbit] > 90 } else { expect found[orbit].is_near(error, 0.05) }
  }
}
