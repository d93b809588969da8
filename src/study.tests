import ./description
import ./search { starting_attitudes }
import ./twist { OutOfRange }

const brick = """
  \{
    "altitude_km": 400, "densities_kg_m3": [0, 1e-12],
    "camera": \{"direction": [0, 0, 1], "max_error_deg": 10},
    "boxes": [\{"size_m": [0.2, 0.1, 0.3], "mass_kg": 4}],
    "trim": \{"position_m": [0, 0, 0.1], "mass_kg": \{"from": 0, "to": 0.1, "count": 2}}
  }
  """

test "each design is surveyed at each density" {
  [plain, trimmed] = study_all(description.parse(brick), starting_attitudes(50)) else panic("two")
  expect plain.design.trim_mass == 0.0 and trimmed.design.trim_mass == 0.1

  // Only with both air and a center of mass that's off center does it lean.
  for survey in plain.surveys + [trimmed.surveys[0]] {
    stable = survey.balances.filter(balance => balance.stability.is_stable())
    expect survey.balances.size == 24
    expect stable.map(balance => balance.aim_error) == [0.0, 0, 180, 180]
  }

  expect trimmed.surveys[1].density == 1e-12
  expect 1 < trimmed.surveys[1].balances[0].aim_error < 10
}

test "one density that's out of range fails the whole study" {
  satellite = description.parse(brick.replace("1e-12]", `1e-12], "drag_coefficient": 2.2e24`))
  expect study_all(satellite, starting_attitudes(0)) fails OutOfRange.drag
}
