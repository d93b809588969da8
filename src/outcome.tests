fn outcome_of(first: [F64], last: F64 = 1) -> Outcome {
  Outcome.of(first + List.filled(19, 2.0) + [last], 10)
}

test "it turns over in the first orbit that's over 90°, whatever comes later" {
  expect Outcome.of([90.000001], 10) == :turns_over(1)
  expect outcome_of([5, 90, 91, 180]) == :turns_over(3)
  expect outcome_of([5], last: 91) == :turns_over(21)
}

test "it doesn't settle if it's over the limit in any of the last 20 orbits" {
  expect outcome_of([30], last: 11) == :never_settles(Swing { widest: 30, at_end: 11 })
  expect Outcome.of(List.filled_by(21, orbit => if orbit == 1 { 10.000001 } else { 0.0 }), 10)
    is :never_settles(_)
}

test "it settles after the last orbit that's over the limit, even if earlier ones weren't" {
  expect outcome_of([30, 5, 90, 10]) == :settles(3, Swing { widest: 90, at_end: 2 })
  expect outcome_of([11]) == :settles(1, Swing { widest: 11, at_end: 2 })
  expect outcome_of([10], last: 10) == :settles(0, Swing { widest: 10, at_end: 10 })
}
