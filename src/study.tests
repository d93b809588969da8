import random
import ./description
import ./plain_flight
import ./samples { box_file, random_finned_box, trim_example, uniform }
import ./search { starting_attitudes }
import ./twist { OutOfRange }

const trimmed_brick =
  box_file(`"trim": {"position_m": [0, 0, 0.1], "mass_kg": {"from": 0, "to": 0.1, "count": 2}},`)

test "each design is surveyed at each density" {
  [plain, trimmed] =
    study_all(description.parse(trimmed_brick), starting_attitudes(50)) else panic("two")
  expect plain.design.trim_mass == 0.0 and trimmed.design.trim_mass == 0.1

  // Only with both air and a center of mass that's off center does it lean.
  for survey in plain.surveys + [trimmed.surveys[0]] {
    stable = survey.balances.filter(balance => balance.stability.is_stable())
    expect survey.balances.size == 24
    expect stable.map(balance => balance.aim_error) == [0.0, 0, 180, 180]
  }

  expect trimmed.surveys[1].density == 1e-12
  expect 1 < trimmed.surveys[1].balances[0].aim_error < 10
}

test "one density that's out of range fails the whole study" {
  satellite =
    description.parse(trimmed_brick.replace("1e-12]", `1e-12], "drag_coefficient": 2.2e24`))
  expect study_all(satellite, starting_attitudes(0)) fails OutOfRange.drag
}

// Drag doesn't twist a plain box, so air should make no difference to it.
test "a box of a CubeSat's size is as stable as in a vacuum, in any air that's accepted" {
  set_time_limit(120s)
  var rng = random.new(each(0..8))
  density = each(1e-10, 1e-9, 1e-8, 1e-7, 1e-6, 1e-5)
  (length, height) = (uniform(edit rng, 0.105, 0.2), uniform(edit rng, 0.21, 0.34))
  text = trimmed_brick
    .replace("1e-12", "{density}")
    .replace("0.2, 0.1, 0.3", "{length}, 0.1, {height}")
    .replace(": 4}", ": {uniform(edit rng, 1, 12)}}")

  satellite = description.parse(text) catch _ {
    expect density > 1e-9
    return
  }

  for survey in Study(satellite, satellite.designs()[0], starting_attitudes(50)).surveys {
    stable = survey.balances.filter(balance => balance.stability.is_stable())
    expect survey.balances.size == 24
    expect stable.map(balance => balance.aim_error) == [0.0, 0, 180, 180]
  }
}

test "just the designs whose balances pass are flown, from each state at each density" {
  release = `"release": {"within_orbits": 1, "states": [{"yaw_pitch_roll_deg": [0, 0, 180]}, {}]},`
  strict = trimmed_brick.replace(": 10}", ": 1}")
  satellite = description.parse(strict.replace("400,", "400, {release}"))
  [plain, trimmed] = study_all(satellite, starting_attitudes(50)) else panic("two")
  expect plain.trials.map(trial => trial.density) == [0, 1e-12] and not trimmed.was_flown()
  for trial in plain.trials { expect trial.outcomes is [:turns_over(1), :settles(0, _)] }

  unreleased = study_all(description.parse(strict), starting_attitudes(50))
  expect unreleased == [Study { ..plain, trials: [] }, trimmed]
}

// Checks each nudged verdict, and the recommendation, against a plain flight.
fn expect_flights_to_agree(satellite: Description) {
  camera = satellite.camera.axis()
  studies = study_all(satellite, starting_attitudes(50))

  var safe_errors = List<F64>()
  for tried in studies {
    [survey] = tried.surveys else panic("there's one density")
    model = Model(satellite.body(tried.design), satellite.conditions(survey.density))
    for balance in survey.balances {
      linear = assess(model, Rest { attitude: balance.attitude, is_loose: balance.is_family })
      is_nudged = linear.is_stable() and balance.aim_error <= 90
      if is_nudged and plain_flight.camera_stray(model, camera, balance.attitude) > 10 {
        expect balance.stability == :topples
      } else {
        expect balance.stability == linear
        if is_nudged and balance.aim_error <= satellite.camera.max_error_deg {
          safe_errors.push(balance.aim_error)
        }
      }
    }
  }

  expect advice.recommend(studies, satellite.camera)?.worst_error == safe_errors.min()
}

test "just the balances that survive a 1° nudge are stable, and the best of them is recommended" {
  set_time_limit(120s)
  var rng = random.new(each(0..12))
  expect_flights_to_agree(random_finned_box(edit rng))
}

test "the same holds in thick air" {
  set_time_limit(300s)
  var rng = random.new(each(0..4))
  satellite = random_finned_box(edit rng)
  expect_flights_to_agree(Description { ..satellite, densities_kg_m3: [each(1e-10, 1e-9)] })
}

test "the trim example's verdicts hold in its thickest air, where its heaviest trims topple" {
  set_time_limit(120s)
  expect_flights_to_agree(description.parse(trim_example.replace("1e-12, 4e-12, ", "")))
}
