import random
import ./description
import ./samples { box_file, uniform }
import ./search { starting_attitudes }
import ./twist { OutOfRange }

const trimmed_brick =
  box_file(`"trim": {"position_m": [0, 0, 0.1], "mass_kg": {"from": 0, "to": 0.1, "count": 2}},`)

test "each design is surveyed at each density" {
  [plain, trimmed] =
    study_all(description.parse(trimmed_brick), starting_attitudes(50)) else panic("two")
  expect plain.design.trim_mass == 0.0 and trimmed.design.trim_mass == 0.1

  // Only with both air and a center of mass that's off center does it lean.
  for survey in plain.surveys + [trimmed.surveys[0]] {
    stable = survey.balances.filter(balance => balance.stability.is_stable())
    expect survey.balances.size == 24
    expect stable.map(balance => balance.aim_error) == [0.0, 0, 180, 180]
  }

  expect trimmed.surveys[1].density == 1e-12
  expect 1 < trimmed.surveys[1].balances[0].aim_error < 10
}

test "one density that's out of range fails the whole study" {
  satellite =
    description.parse(trimmed_brick.replace("1e-12]", `1e-12], "drag_coefficient": 2.2e24`))
  expect study_all(satellite, starting_attitudes(0)) fails OutOfRange.drag
}

// Drag doesn't twist a plain box, so air should make no difference to it.
test "a box of a CubeSat's size is as stable as in a vacuum, in any air that's accepted" {
  set_time_limit(120s)
  var rng = random.new(each(0..8))
  density = each(1e-10, 1e-9, 1e-8, 1e-7, 1e-6, 1e-5)
  (length, height) = (uniform(edit rng, 0.105, 0.2), uniform(edit rng, 0.21, 0.34))
  text = trimmed_brick
    .replace("1e-12", "{density}")
    .replace("0.2, 0.1, 0.3", "{length}, 0.1, {height}")
    .replace(": 4}", ": {uniform(edit rng, 1, 12)}}")

  satellite = description.parse(text) catch _ {
    expect density > 1e-9
    return
  }

  for survey in Study(satellite, satellite.designs()[0], starting_attitudes(50)).surveys {
    stable = survey.balances.filter(balance => balance.stability.is_stable())
    expect survey.balances.size == 24
    expect stable.map(balance => balance.aim_error) == [0.0, 0, 180, 180]
  }
}

test "just the designs whose balances pass are flown, from each state at each density" {
  release = `"release": {"within_orbits": 1, "states": [{"yaw_pitch_roll_deg": [0, 0, 180]}, {}]},`
  strict = trimmed_brick.replace(": 10}", ": 1}")
  satellite = description.parse(strict.replace("400,", "400, {release}"))
  [plain, trimmed] = study_all(satellite, starting_attitudes(50)) else panic("two")
  expect plain.trials.map(trial => trial.density) == [0, 1e-12] and not trimmed.was_flown()
  for trial in plain.trials { expect trial.outcomes is [:turns_over(1), :settles(0, _)] }

  unreleased = study_all(description.parse(strict), starting_attitudes(50))
  expect unreleased == [Study { ..plain, trials: [] }, trimmed]
}
