const boom_example: [u8] = embed "../examples/boom.json"

fn outcomes_of(text: [u8], design: Design, release: Str) -> List<List<Outcome>> {
  satellite = description.parse(text.replace(`"camera"`, "\"release\": {release}, \"camera\""))
  given = satellite.releases() else panic("it has one")
  fly_all(satellite, design, given).map(trial => trial.outcomes)
}

test "from 30° of pitch in its thickest air, the example's long boom settles slowly" {
  set_time_limit(120s)
  (length, within, expected) = each((1.0, 41, 41), (4.0, 385, 385), (4.0, 384, 0))
  [[ending]] = outcomes_of(
    boom_example.replace("2e-14, 1e-13, ", ""),
    Design { boom_length: length, trim_mass: none },
    "\{\"within_orbits\": {within}, \"states\": [\{\"yaw_pitch_roll_deg\": [0, 30, 0]}]}",
  ) else panic("there's one flight")

  if expected == 0 {
    expect ending is :never_settles(_)
  } else {
    expect ending is :settles(orbits, swing) and orbits == expected and swing.widest == 30
  }
}

const cube = """
  \{
    "altitude_km": 400, "densities_kg_m3": [0],
    "camera": \{"direction": [0, 0, 1], "max_error_deg": 10},
    "boxes": [\{"size_m": [0.1, 0.1, 0.1], "mass_kg": 1}]
  }
  """

const as_described = Design { boom_length: none, trim_mass: none }

// Nothing twists a cube, and at this rate it pitches by 90° in 25.5 orbits.
test "a flight lasts 20 orbits more than it has to settle, and no longer" {
  release = `{"within_orbits": 5, "states": [{"turning_deg_s": [0, 0.0006355, 0]}]}`
  expect outcomes_of(cube, as_described, release)[0][0] is :never_settles(_)
  expect outcomes_of(cube, as_described, release.replace(": 5", ": 6")) == [[:turns_over(26)]]
}

test "a flight that can't be finished is an error" {
  release = `{"within_orbits": 1, "states": [{}, {"turning_deg_s": [0, 0, 10]}]}`
  expect outcomes_of(cube.replace("400", "1e150"), as_described, release) fails OutOfRange.wobble
}

test "a state's angles may be of any size" {
  angles = each("[1e308, 0, 0]", "[-1.7e308, 3.6e20, -720]")
  release = "\{\"within_orbits\": 1, \"states\": [\{\"yaw_pitch_roll_deg\": {angles}}]}"
  expect outcomes_of(cube, as_described, release)[0][0] is :settles(0, swing) and swing.widest == 0
}
