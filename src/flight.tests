// Checks the stability verdicts by flying the satellite, with the full equations of motion and
// none of the linear theory.
import math { tau }
import random
import vectors { vec3 }
import extra/space { Quat }
import ./advice
import ./attitude { Attitude }
import ./body { Block, Body }
import ./description
import ./geometry { Vector, x_axis, y_axis, z_axis }
import ./motion { Motion }
import ./nudge_flight
import ./samples {
  air, block, brick_with_boom, dart, facing, lopsided_brick, random_blocks, random_vector,
  trim_example, uniform,
}
import ./search { find_rests, starting_attitudes }
import ./settling { Rest, settle }
import ./stability { assess }
import ./study
import ./twist { Model }
import ./release_flight

// The satellite's quaternion and angular velocity, relative to the stars.
data State { parts: [F64; 4], spin: Vector }

State is vector

fn State.attitude(self, time: F64) -> Attitude {
  rotation = Quat.from_rotation_vector(y_axis * time).times(Quat { parts: @parts })
  Attitude { rotation: rotation.normalize() else panic("the flight is finite") }
}

fn State.change(self, model: Model, time: F64) -> State {
  attitude = @attitude(time)
  right = attitude.right()

  // The net twist allows for turning once an orbit, and here the real spin takes its place.
  outside = model.net_twist(attitude) + right.cross(model.inertia.apply(right))
  twist = outside - @spin.cross(model.inertia.apply(@spin)) - (@spin + right) * model.damping
  inverse = model.inertia.inverse() else panic("the inertia has an inverse")
  half = Quat { parts: [@spin.x / 2, @spin.y / 2, @spin.z / 2, 0] }
  State { parts: Quat { parts: @parts }.times(half).parts, spin: inverse.apply(twist) }
}

fn State.after(self, model: Model, time: F64, step: F64) -> State {
  a = @change(model, time)
  b = (self + a * (step / 2)).change(model, time + step / 2)
  c = (self + b * (step / 2)).change(model, time + step / 2)
  d = (self + c * step).change(model, time + step)
  self + (a + b * 2 + c * 2 + d) * (step / 6)
}

const nudge = 1e-8

// Returns the furthest that the satellite strays after a nudge, as a multiple of the nudge. It
// tries each axis, since any one nudge may happen to miss the motion that grows.
fn stray(model: Model, balance: Attitude, orbits: F64) -> F64 {
  var furthest = 0.0
  for axis in [x_axis, y_axis, z_axis] {
    angle = fly(model, balance.turned(axis * nudge), orbits, now => balance.turn_to(now).length())
    furthest = max(furthest, angle)
  }

  furthest / nudge
}

// Starts at rest relative to the orbit, and returns the largest `distance` along the way.
fn fly(model: Model, start: Attitude, orbits: F64, distance: fn(Attitude) -> F64) -> F64 {
  var state = State { parts: start.rotation.parts, spin: -start.right() }
  var time = 0.0, furthest = 0.0

  // In thick air, the wobble speeds up with the square root of the twist.
  step = min(0.02, 0.25 / model.scale.sqrt())
  while time < orbits * tau {
    state = state.after(model, time, step)
    time += step
    furthest = max(furthest, distance(state.attitude(time)))
  }

  furthest
}

test "a lopsided satellite strays from each balance as fast as the verdict says, or not at all" {
  set_time_limit(120s)
  var rng = random.new(each(0..4))
  model = Model(Body(random_blocks(edit rng, 2)), air(each(1e-13, 1e-12), each(0.0, 5e-6)))
  for rest in find_rests(model, z_axis, starting_attitudes(50)) {
    match assess(model, rest) {
      :grows(doubling) if doubling < 2 => {
        expect stray(model, rest.attitude, doubling * 16).log2().is_near(16, 3)
      }
      :grows(_) | :stable | :fragile => expect stray(model, rest.attitude, 4) < 30
      :drifts => panic("a lopsided satellite is held about every axis")
      :topples => panic("only a nudge of 1° gives that verdict")
    }
  }
}

test "drag slowly pumps a lopsided satellite's wobble, and a little damping stops it" {
  set_time_limit(120s)
  satellite = Body(lopsided_brick)

  undamped = Model(satellite, air(3e-13))
  rest = settle(undamped, facing(0, 0, 0)) else panic("it settles")
  :grows(doubling) = assess(undamped, rest) else panic("it grows")
  expect doubling > 2
  expect stray(undamped, rest.attitude, doubling * 10).log2().is_near(10, 2)

  damped = Model(satellite, air(3e-13, 1e-5))
  expect assess(damped, rest) == :stable
  expect stray(damped, rest.attitude, doubling * 10) < 3
}

test "a satellite that's called stable on a crease stays put for a hundred orbits" {
  set_time_limit(120s)
  model = Model(Body(brick_with_boom), air(1e-13))
  rest = settle(model, facing(0, 0, 0)) else panic("it settles")
  expect assess(model, rest) == :stable
  expect stray(model, rest.attitude, 100) < 10
}

// A CubeSat with one or two upright panels beside it. Its top mirrors its bottom, so it balances
// with both edge on to the air, at a yaw that depends on the panels.
fn random_paneled_box(edit rng: random.Rng) -> Body {
  (length, height) = (uniform(edit rng, 0.1, 0.2), uniform(edit rng, 0.1, 0.3))
  var parts: List<Block> = [block([length, 0.1, height], [0, 0, 0], 130 * length * height)]
  for _ in 0..=rng.below(2) {
    var size = [uniform(edit rng, 0.1, 0.3), uniform(edit rng, 0.1, 0.3), 0.2]
    size[rng.below(2)] = 0
    center = random_vector(edit rng, -0.15, 0.15)
    parts.push(block(size, [center.x, center.y, 0], uniform(edit rng, 0.1, 0.3)))
  }

  Body(parts)
}

// On a crease, a nudge and its opposite meet different twists.
fn strays_far(model: Model, balance: Attitude, orbits: F64) -> Bool {
  [x_axis, -x_axis, y_axis, -y_axis, z_axis, -z_axis].any(axis => {
    start = balance.turned(axis * nudge)
    fly(model, start, orbits, now => balance.turn_to(now).length()) > 100 * nudge
  })
}

test "on a crease too, a balance is said to double just if a small disturbance grows" {
  set_time_limit(120s)
  var rng = random.new(each(0..30))
  damping = if rng.chance(0.5) { 0.0 } else { 10.0.pow(uniform(edit rng, -7.5, -6)) }
  density = 10.0.pow(uniform(edit rng, -12.3, -11.3))
  model = Model(random_paneled_box(edit rng), air(density, damping))
  for rest in find_rests(model, z_axis, starting_attitudes(100)) {
    match assess(model, rest) {
      // The figure is that of the worst side, and the real growth can be slower.
      :grows(doubling) if doubling < 10 => {
        expect strays_far(model, rest.attitude, doubling * 12)
          or strays_far(model, rest.attitude, 100)
      }
      :stable | :fragile => expect not strays_far(model, rest.attitude, 8)
      else => {}
    }
  }
}

// Returns the most that the camera error differs from the balance's, in degrees, in the 200 orbits
// after a turn of 1° about the axis midway between ahead, right and down.
fn camera_stray(model: Model, camera: Vector, balance: Attitude) -> F64 {
  turn = Quat.from_axis_angle(vec3(1.0, 1.0, 1.0), 1.0.to_radians()) else panic("it's an axis")
  start = Attitude { rotation: turn.times(balance.rotation) }
  fly(model, start, 200, now => (now.aim_error(camera) - balance.aim_error(camera)).abs())
}

fn expect_same_stray(model: Model, camera: Vector, balance: Attitude) {
  expected = camera_stray(model, camera, balance)
  expect nudge_flight.survives(model, camera, balance, expected * 1.01) == true
  expect nudge_flight.survives(model, camera, balance, expected * 0.99) == false
}

test "the program's flight strays as far as this one, to 1%" {
  set_time_limit(120s)
  (parts, density, damping) = each(
    (lopsided_brick, 0.0, 0.0),
    (lopsided_brick, 3e-14, 0.0),  // It's still growing at the end, so the flight's length matters.
    (lopsided_brick, 3e-13, 1e-5),
    (lopsided_brick, 3e-12, 1e-3),
    (brick_with_boom, 1e-13, 0.0),
  )

  model = Model(Body(parts), air(density, damping))
  balance = settle(model, facing(0, 0, 0))?.attitude else panic("it settles")
  expect_same_stray(model, each(z_axis, x_axis), balance)
}

test "it does in thick air too, where a dart swings up to hundreds of times an orbit" {
  set_time_limit(300s)
  (density, damping) = each((1e-10, 0.0), (1e-9, 0.0), (1e-9, 1e-4), (1e-8, 1e-6), (1e-7, 0.0))
  expect_same_stray(Model(Body(dart), air(density, damping)), z_axis, facing(0, 0, 0))
}

// A box with an upright or a flat panel. Its left mirrors its right, as on most real satellites, so
// it balances on a crease, where small disturbances say least about larger ones.
fn random_finned_box(edit rng: random.Rng) -> description.Description {
  (x, z) = (uniform(edit rng, -0.3, 0.3), uniform(edit rng, -0.3, 0.3))
  description.parse("""
    \{
      "altitude_km": 400, "densities_kg_m3": [{10.0.pow(uniform(edit rng, -12.5, -11.5))}],
      "damping_n_m_s": {if rng.chance(0.5) { 0.0 } else { 10.0.pow(uniform(edit rng, -8, -5)) }},
      "camera": \{"direction": [{uniform(edit rng, -0.3, 0.3)}, 0.1, 1], "max_error_deg": 45},
      "boxes": [\{"size_m": [{uniform(edit rng, 0.1, 0.3)}, 0.1, 0.34], "mass_kg": 6}],
      "panels": [\{
        "size_m": {if rng.chance(0.5) { "[0.3, 0, 0.2]" } else { "[0.3, 0.2, 0]" }},
        "center_m": [{x}, 0, {z}], "mass_kg": 0.2
      }],
      "trim": \{"position_m": [0, 0, -0.15], "mass_kg": \{"from": 0, "to": 0.4, "count": 2}}
    }
    """)
}

fn expect_flights_to_agree(satellite: description.Description) {
  camera = satellite.camera.axis()
  studies = study.study_all(satellite, starting_attitudes(50))

  var safe_errors = List<F64>()
  for tried in studies {
    [survey] = tried.surveys else panic("there's one density")
    model = Model(satellite.body(tried.design), satellite.conditions(survey.density))
    for balance in survey.balances {
      linear = assess(model, Rest { attitude: balance.attitude, is_loose: balance.is_family })
      is_nudged = linear.is_stable() and balance.aim_error <= 90
      if is_nudged and camera_stray(model, camera, balance.attitude) > 10 {
        expect balance.stability == :topples
      } else {
        expect balance.stability == linear
        if is_nudged and balance.aim_error <= satellite.camera.max_error_deg {
          safe_errors.push(balance.aim_error)
        }
      }
    }
  }

  expect advice.recommend(studies, satellite.camera)?.worst_error == safe_errors.min()
}

test "just the balances that survive a 1° nudge are stable, and the best of them is recommended" {
  set_time_limit(120s)
  var rng = random.new(each(0..12))
  expect_flights_to_agree(random_finned_box(edit rng))
}

test "the same holds in thick air" {
  set_time_limit(300s)
  var rng = random.new(each(0..4))
  satellite = random_finned_box(edit rng)
  expect_flights_to_agree(description.Description {
    ..satellite,
    densities_kg_m3: [each(1e-10, 1e-9)],
  })
}

test "the trim example's verdicts hold in its thickest air, where its heaviest trims topple" {
  set_time_limit(120s)
  expect_flights_to_agree(description.parse(trim_example.replace("1e-12, 4e-12, ", "")))
}

// Returns the largest camera error in each orbit, from 2,000 even steps, until one is over 90°.
fn plain_errors(model: Model, camera: Vector, start: Motion, orbits: Size) -> List<F64> {
  spin = start.turning - start.attitude.right()
  var state = State { parts: start.attitude.rotation.parts, spin }, errors = List<F64>()
  step = tau / 2000
  for orbit in 0..orbits {
    var widest = state.attitude(tau * F64(orbit)).aim_error(camera)
    for index in 0..2000 {
      time = tau * F64(orbit) + step * F64(index)
      state = state.after(model, time, step)
      widest = max(widest, state.attitude(time + step).aim_error(camera))
    }

    errors.push(widest)
    if widest > 90 { break }
  }

  errors
}

test "from any motion, each orbit's widest error is this flight's, to 0.05°" {
  set_time_limit(120s)
  var rng = random.new(each(0..24))
  satellite = random_finned_box(edit rng)
  model = Model(
    satellite.body(satellite.designs()[0]),
    air(10.0.pow(uniform(edit rng, -14, -11.5)), each(0.0, 1e-5, 1e-3)),
  )

  angles = random_vector(edit rng, -25, 25)
  start = Motion {
    attitude: facing(angles.x * 7, angles.y, angles.z),
    turning: random_vector(edit rng, -0.7, 0.7),
  }

  camera = satellite.camera.axis()
  expected = plain_errors(model, camera, start, 5)
  found = release_flight.widest_errors(model, camera, start, 5) else panic("it's finished")
  expect found.size == expected.size
  for orbit, error in expected {
    if error > 90 { expect found[orbit] > 90 } else { expect found[orbit].is_near(error, 0.05) }
  }
}
