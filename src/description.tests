import random
import ./samples { block, brick, facing, is_near, is_near_matrix, random_rotation, random_vector }
import ./search { starting_attitudes }
import ./silhouette { Silhouette }

const full = """
  \{
    "altitude_km": 400, "densities_kg_m3": [0, 1e-12],
    "camera": \{"direction": [0, 0, 2], "max_error_deg": 10},
    "boxes": [\{"name": "bus", "size_m": [0.2, 0.1, 0.3], "mass_kg": 4}],
    "panels": [\{
      "size_m": [0.3, 0, 0.2], "center_m": [0, 0.2, 0], "yaw_pitch_roll_deg": [90, 0, 0],
      "mass_kg": 0.25
    }],
    "boom": \{
      "root_m": [0, 0, -0.15], "direction": [0, 0, -3], "width_m": 0.02, "kg_per_m": 0.05,
      "tip_mass_kg": 0.1, "length_m": \{"from": 0, "to": 2, "count": 3}
    },
    "trim": \{"position_m": [0.1, 0, 0], "mass_kg": \{"from": 0.25, "to": 0.5, "count": 2}}
  }
  """

test "the designs pair every boom length with every trim mass" {
  pairs = parse(full).designs().map(design => (design.boom_length, design.trim_mass))
  expect pairs == [(0.0, 0.25), (0.0, 0.5), (1.0, 0.25), (1.0, 0.5), (2.0, 0.25), (2.0, 0.5)]
}

test "a sweep's values rise in even steps" (from_mm: u16, step_mm: u16, steps: u8) {
  (from, step, count) = (F64(from_mm) / 1000, (F64(step_mm) + 1) / 1000, Int(steps) + 1)
  values = Sweep { from, to: from + step * F64(count - 1), count }.values()
  expect values.size == count
  for index, value in values { expect value.is_near(from + step * F64(index), 1e-9) }
}

test "with no boom and no trim there's one design" {
  plain = Description { ..parse(full), boom: none, trim: none }
  expect plain.designs() == [Design { boom_length: none, trim_mass: none }]
}

test "a design's body has every part in its place" {
  found = parse(full).body(Design { boom_length: 2, trim_mass: 0.5 })
  expected = Body([
    brick,
    block([0, 0.3, 0.2], [0, 0.2, 0], 0.25),
    block([0.02, 0.02, 2], [0, 0, -1.15], 0.1),
    block([0, 0, 0], [0, 0, -2.15], 0.1),
    block([0, 0, 0], [0.1, 0, 0], 0.5),
  ])

  expect found.mass.is_near(4.95, 1e-12) and found.surfaces.size == 3
  expect is_near(found.center_of_mass, expected.center_of_mass, 1e-12)
  expect is_near_matrix(found.inertia, expected.inertia, 1e-12)
  expect parse(full).camera.axis() == z_axis
}

// Returns the area that the rod shows to air that comes along `view`.
fn rod_area(direction: Triple, view: Vector) -> F64 {
  boom = parse(full).boom else panic("it has one")
  Silhouette(Boom { ..boom, direction }.blocks(2)[..1], view).area
}

test "a boom that's a tenth of a degree off -z catches as much air as one that's on it" {
  expect rod_area([0, 0, -1], x_axis).is_near(0.04, 1e-9)
  expect rod_area([0.002, 0.001, -1], x_axis).is_near(0.04, 1e-5)
}

test "a boom catches the same air however the satellite's axes are named" {
  var rng = random.new(each(0..20))
  (given, view) = (random_vector(edit rng, -1, 1), random_rotation(edit rng).rotate(x_axis))
  renamed = each(starting_attitudes(0)).rotation
  turned = renamed.rotate(given)
  expect rod_area([turned.x, turned.y, turned.z], renamed.rotate(view))
    .is_near(rod_area([given.x, given.y, given.z], view), 1e-9)
}

test "a boom of length 0 leaves its tip mass at its root" {
  found = parse(full).body(Design { boom_length: 0, trim_mass: 0.5 })
  expect found.mass.is_near(4.85, 1e-12) and found.surfaces.size == 2
  expect found.center_of_mass.z.is_near(-0.15 * 0.1 / 4.85, 1e-12)
}

test "the air and the damping are the file's, or else the usual ones" {
  orbit = Orbit { radius: 6_778_137 }
  expect parse(full).conditions(3)
    == Conditions { orbit, density: 3, drag_coefficient: 2.2, damping: 0 }

  given = parse(full.replace("400,", `400, "drag_coefficient": 2.5, "damping_n_m_s": 1e-5,`))
  expect given.conditions(3)
    == Conditions { orbit, density: 3, drag_coefficient: 2.5, damping: 1e-5 }
}

fn complaint(good: Str, bad: Str) -> Text {
  _ = parse(full.replace(good, bad)) catch e { return "{e}" }
  "accepted"
}

test "a satellite needs a box or a panel, and either will do" {
  start = `{"altitude_km": 400, "densities_kg_m3": [0],`
    + `"camera": {"direction": [0, 0, 1], "max_error_deg": 10}`
  expect parse(start + `, "panels": [{"size_m": [1, 2, 0], "mass_kg": 1}]}`) succeeds
  expect parse(start + "}") fails _
}

test "a mistake is refused, with its place" {
  expect complaint("400", "0") == `"altitude_km": must be more than 0`
  expect complaint("400", "1e999") == `"altitude_km": is out of range`
  expect complaint("400", `"NaN"`).starts_with(`"altitude_km"`)
  expect complaint("[0, 1e-12]", "[]") == `"densities_kg_m3": needs at least one density`
  expect complaint("1e-12", "-1e-12") == `"densities_kg_m3[1]": can't be negative`
  expect complaint("1e-12", "-1e999") == `"densities_kg_m3[1]": is out of range`
  expect complaint("[0, 0, 2]", "[0, 0, 0]") == `"camera.direction": needs to point somewhere`
  expect complaint(": 10}", ": 90}").contains("less than 90")
  expect complaint("[0.2, 0.1, 0.3]", "[0.2, 0, 0.3]").contains("needs three sides")
  expect complaint("[0.3, 0, 0.2]", each("[0.3, 1, 0.2]", "[0.3, -1, 0.2]", "[0.3, 0, 0]"))
    .contains("needs one side of 0")
  expect complaint(`"mass_kg": 4`, `"mass_kg": 0`) == `"boxes[0].mass_kg": must be more than 0`
  expect complaint(`"count": 3`, each(`"count": 1`, `"count": 0`)).contains("boom.length_m")
  expect complaint(`"count": 3`, `"count": -99999999999999999999`)
    == `"boom.length_m.count": is out of range`
  expect complaint(`"to": 0.5`, `"to": 0.1`).contains("trim.mass_kg")
  expect complaint("center_m", "centre_m").contains("centre_m")
}

// The trim's count is near the most that fits beside the boom's, or else far beyond it.
test "a file is accepted just if it asks for 10,000 designs or fewer" {
  var rng = random.new(each(0..50))
  booms = each(2, 100, rng.between(2, 5000), rng.between(2, Int.max_value()))
  most = max(10_000 / booms, 2)
  trims = each(most, most + 1, rng.between(2, Int.max_value()))
  text =
    full.replace(`"count": 2}`, "\"count\":{trims}}").replace(`"count": 3}`, "\"count\":{booms}}")

  if F64(booms) * F64(trims) <= 10_000 {
    expect parse(text).designs().size == booms * trims
  } else {
    expect parse(text) fails _
  }
}

fn releasing(release: Str) -> Text { full.replace("400,", "400, \"release\": {release},") }

fn states(count: Size) -> Text { "[{List.filled(count, `{}`).join(",")}]" }

test "a state's angles are a balance's, and its turning is in orbits' worth, or else they're 0" {
  satellite = parse(
    releasing(
      `{"within_orbits": 1, "states": [{},`
        + `{"yaw_pitch_roll_deg": [10, 20, 400], "turning_deg_s": [10, -10, 0.5]}]}`
    )
  )
  release = satellite.release() else panic("it has one")
  [still, moving] = release.states.map(state => state.motion(satellite.orbit())) else panic("two")
  expect still == Motion { attitude: facing(0, 0, 0), turning: origin }
  expect moving.attitude == facing(10, 20, 40)

  // This orbit takes 5,553.6 seconds.
  expect is_near(moving.turning, vec3(10.0, -10.0, 0.5) * (5553.6 / 360), 0.01)
  expect parse(full).release() is none
}

test "a release may have up to 1,000 orbits and 100 states" {
  text = releasing("\{\"within_orbits\": 1000, \"states\": {states(100)}}")
  expect parse(text).release().map(given => (given.within_orbits, given.states.size)) == (1000, 100)
}

test "any other release is refused, with its place" {
  good = `{"within_orbits": 30, "states": [{"turning_deg_s": [0, 0, 1]}]}`
  state = `[{"turning_deg_s": [0, 0, 1]}]`
  (part, mistake, words) = each(
    ("30", "0", `"release.within_orbits": must be 1 to 1000`),
    ("30", "1001", `"release.within_orbits": must be 1 to 1000`),
    ("30", "1.5", `"release.within_orbits": must be a whole number`),
    ("30", "99999999999999999999", `"release.within_orbits": is out of range`),
    (`"within_orbits": 30,`, "", "within_orbits"),
    (state, "[]", `"release.states": needs 1 to 100 states`),
    (state, states(101)[..], `"release.states": needs 1 to 100 states`),
    ("1]", "10.001]", `"release.states[0].turning_deg_s[2]": must be -10 to 10`),
    ("[0, 0,", "[-10.001, 0,", `"release.states[0].turning_deg_s[0]": must be -10 to 10`),
    ("[0, 0, 1]", "[0, 0]", "turning_deg_s"),
    ("[0, 0, 1]", "null", "turning_deg_s"),
    ("turning_deg_s", "turning", "turning"),
    (good, "null", "can't have a release that's null"),
  )

  _ = parse(releasing(good.replace(part, mistake))) catch e {
    expect "{e}".contains(words)
    return
  }

  panic("it was accepted")
}
