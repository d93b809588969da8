import ./samples { boom_example }

fn outcomes_of(text: [u8], design: Design, release: Str) -> List<List<Outcome>> {
  satellite = description.parse(text.replace(`"camera"`, "\"release\": {release}, \"camera\""))
  given = satellite.release() else panic("it has one")
  fly_all(satellite, design, given).map(trial => trial.outcomes)
}

// Returns the outcomes of the flight from exactly 30° of pitch, and of that release as a whole, for
// the example in its thickest air.
fn from_30_degrees(boom_length: F64, within_orbits: Int) -> (Outcome, Outcome) {
  satellite = description.parse(boom_example)
  model =
    Model(satellite.body(Design { boom_length, trim_mass: none }), satellite.conditions(5e-13))
  state = State { yaw_pitch_roll_deg: [0, 30, 0] }
  release = Release { within_orbits, states: [state] }
  (
    fly(satellite, model, release, state.motion(satellite.orbit())),
    try_release(satellite, model, release, state),
  )
}

test "the example's short boom settles from 30° of pitch, and as soon from beside that" {
  set_time_limit(120s)
  (exact, whole) = from_30_degrees(1, within_orbits: 41)
  expect exact is :settles(41, swing) and swing.widest == 30
  expect whole == exact
}

// It only settles while it swings in pitch alone, which a hair of yaw ends.
test "its long boom settles slowly from exactly there, but the release never does" {
  set_time_limit(120s)
  (exact, whole) = from_30_degrees(4, within_orbits: 385)
  expect exact is :settles(385, swing) and swing.widest == 30
  expect whole is :never_settles(_)
}

test "with one orbit less, even that exact flight doesn't settle" {
  set_time_limit(120s)
  expect from_30_degrees(4, within_orbits: 384) is (:never_settles(_), :never_settles(_))
}

const cube = """
  \{
    "altitude_km": 400, "densities_kg_m3": [0],
    "camera": \{"direction": [0, 0, 1], "max_error_deg": 10},
    "boxes": [\{"size_m": [0.1, 0.1, 0.1], "mass_kg": 1}]
  }
  """

const as_described = Design { boom_length: none, trim_mass: none }

// Nothing twists a cube, and at this rate it pitches by 90° in 25.5 orbits.
test "a flight lasts 20 orbits more than it has to settle, and no longer" {
  release = `{"within_orbits": 5, "states": [{"turning_deg_s": [0, 0.0006355, 0]}]}`
  expect outcomes_of(cube, as_described, release)[0][0] is :never_settles(_)
  expect outcomes_of(cube, as_described, release.replace(": 5", ": 6")) == [[:turns_over(26)]]
}

test "a flight that can't be finished is an error" {
  release = `{"within_orbits": 1, "states": [{}, {"turning_deg_s": [0, 0, 10]}]}`
  expect outcomes_of(cube.replace("400", "1e150"), as_described, release) fails OutOfRange.wobble
}

test "a state's angles may be of any size" {
  angles = each("[1e308, 0, 0]", "[-1.7e308, 3.6e20, -720]")
  release = "\{\"within_orbits\": 1, \"states\": [\{\"yaw_pitch_roll_deg\": {angles}}]}"
  expect outcomes_of(cube, as_described, release)[0][0] is :settles(0, swing) and swing.widest == 0
}

// A cube stays where it's let go. The second flight's 0.01° adds 0.0058° to its pitch.
test "the flight from beside a state takes the first one's place just if it does worse" {
  (pitch, settles) = each((9.99, true), (9.999, false), (-9.999, true))
  release = "\{\"within_orbits\": 1, \"states\": [\{\"yaw_pitch_roll_deg\": [0, {pitch}, 0]}]}"
  ending = outcomes_of(cube, as_described, release)[0][0]
  if settles {
    expect ending is :settles(0, swing) and swing.widest.is_near(pitch.abs(), 1e-4)
  } else {
    expect ending is :never_settles(swing) and swing.widest.is_near(pitch + 0.00577, 1e-4)
  }
}

// It swings back by 0.1° an orbit, so the second flight is on target 0.06 orbits later, or sooner.
test "of two flights that settle, the later one counts, and the second has the same turning" {
  (pitch, turning, expected) =
    each((10.097, -0.000018, 2), (-10.103, 0.000018, 2), (10.09, -0.000018, 1))
  state = "\{\"yaw_pitch_roll_deg\": [0, {pitch}, 0], \"turning_deg_s\": [0, {turning}, 0]}"
  ending = outcomes_of(cube, as_described, "\{\"within_orbits\": 5, \"states\": [{state}]}")[0][0]
  expect ending is :settles(orbits, _) and orbits == expected
}
