import ./description { Design }
import ./outcome { Outcome, Swing }
import ./samples { facing }
import ./stability { Stability }
import ./trial { Trial }

const camera = Camera { direction: [0, 0, 1], max_error_deg: 10 }

fn found(aim_error: F64, stability: Stability = :stable) -> Balance {
  Balance { attitude: facing(0, aim_error, 0), aim_error, stability, is_family: false }
}

fn study_of(by_density: [List<Balance>]) -> Study {
  var surveys = List<Survey>()
  for index, balances in by_density { surveys.push(Survey { density: F64(index), balances }) }
  Study { design: Design { boom_length: none, trim_mass: none }, surveys }
}

test "one bad density rules a design out" {
  bad: List<Balance> = each(
    List<Balance>(),
    [found(10.000001)],
    [found(0, :drifts)],
    [found(0, :topples)],
    [found(0, :grows(50_000)), found(180)],
    [found(F64.nan())],
  )

  expect recommend([study_of([[found(0)], bad, [found(0)]])], camera) is none
}

test "the design with the least error at its worst density wins, and the first wins a tie" {
  studies = [
    study_of([[found(0)], [found(10)]]),
    study_of([[found(9), found(0, :drifts), found(6)], [found(5, :fragile)]]),
    study_of([[found(6)], [found(6)]]),
  ]

  advice = recommend(studies, camera) else panic("they all pass")
  expect advice.choice == 1 and advice.worst_error == 6
  expect recommend(studies[..1], camera)?.worst_error == 10.0
}

test "nothing is recommended on no evidence" {
  expect recommend([], camera) is none and recommend([study_of([])], camera) is none
}

test "every stable balance that misses the target is a trap, even in a design that passes" {
  thin: List<Balance> = [
    found(1),
    found(90),
    found(170, :fragile),
    found(179, :grows(1)),
    found(180),
  ]
  passing = study_of([thin, [found(2)]])
  off_target = traps(passing, camera)
  expect recommend([passing], camera) is not none
  expect off_target.map(survey => survey.balances.size) == [3, 0]
  expect off_target[0].balances.map(trap => trap.is_upside_down()) == [false, true, true]
}

test "the closest design passes at the most densities, and then aims best" {
  studies = [
    study_of([[found(11)], [found(11)]]),
    study_of([[found(1)], []]),
    study_of([[found(9)], [found(30)]]),
    study_of([[found(1)], [found(40)]]),
  ]

  expect closest(studies, camera) == 2
}

const settled: Outcome = :settles(3, Swing { widest: 30, at_end: 2 })
const unsettled: Outcome = :never_settles(Swing { widest: 30, at_end: 20 })
const flipped: Outcome = :turns_over(1)

// It has two densities, and the given aim and flights at the second.
fn flown(aim_error: F64, outcomes: [Outcome]) -> Study {
  Study {
    ..study_of([[found(0)], [found(aim_error)]]),
    trials: [
      Trial { density: 0, outcomes: outcomes.map(_ => settled) },
      Trial { density: 1, outcomes },
    ],
  }
}

test "one flight that doesn't settle rules a design out, and the best of the rest wins" {
  studies = [
    flown(1, [settled, each(unsettled, flipped)]),
    flown(7, [settled, settled]),
    flown(6, [settled, settled]),
  ]

  expect recommend(studies, camera)?.choice == 2 and recommend(studies[..1], camera) is none
}

test "the closest is the flown design with the most flights that settle, then the best aim" {
  studies = [
    study_of([[found(0)], [found(11)]]),
    flown(1, [flipped, unsettled]),
    flown(9, [settled, unsettled]),
    flown(8, [flipped, settled]),
    flown(8, [settled, unsettled]),
  ]

  expect closest(studies, camera) == 3 and closest(studies[..2], camera) == 1
}
