import ./body { Body }
import ./samples { air, brick, facing }

// Flies an upright box in a vacuum, with a coupling that doubles every wobble at this rate.
fn box_stays_small(doublings_an_orbit: F64, orbits: F64 = 1000) -> Bool {
  (model, level) = (Model(Body([brick]), air(0)), facing(0, 0, 0))
  coupling = model.inertia * (-2 * doublings_an_orbit * 2.0.ln() / tau)
  stays_small(model, level, [model.slope(level)], coupling, orbits)
}

test "a wobble that dies away, or keeps its size, stays small" {
  expect box_stays_small(each(0.0, -1e-4, -0.01, -1, -1e3))
}

test "one that grows doesn't, even if it takes longer than the flight to double" {
  expect not box_stays_small(1 / each(0.1, 10, 200, 1000, 10_000))
}

test "a flight that would take too many steps shows nothing" {
  expect not box_stays_small(-1, orbits: 1e7)
}
