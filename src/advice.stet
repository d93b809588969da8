// Chooses the design to recommend.
import ./description { Camera }
import ./study { Balance, Study, Survey }
import ./trial { flights_settled }

pub data Recommendation {
  choice: Size,      // its position among the studies
  worst_error: F64,  // the camera's error at the density where it's largest, in degrees
}

pub spec fn holds_still(balance: Balance) -> Bool { balance.stability is :stable | :fragile }

pub spec fn can_aim_within(survey: Survey, degrees: F64) -> Bool {
  any balance in survey.balances { holds_still(balance) and balance.aim_error <= degrees }
}

// No camera error is over 180°, so that limit leaves no stable balance out.
spec fn has_stable_balance(survey: Survey) -> Bool { can_aim_within(survey, 180) }

pub spec fn always_aims_within(study: Study, degrees: F64) -> Bool {
  study.surveys.size > 0 and (every survey in study.surveys { can_aim_within(survey, degrees) })
}

// A design that wasn't flown has no flight against it.
pub spec fn always_settles(study: Study) -> Bool {
  every trial in study.trials {
    every ending in trial.outcomes { ending is :settles(_, _) }
  }
}

pub spec fn passes_within(study: Study, degrees: F64) -> Bool {
  always_aims_within(study, degrees) and always_settles(study)
}

// At some density, no stable balance has an error of less than `degrees`.
spec fn is_held_back_to(study: Study, degrees: F64) -> Bool {
  any survey in study.surveys {
    every balance in survey.balances { not (holds_still(balance) and balance.aim_error < degrees) }
  }
}

pub spec fn shows_every_upside_down(shown: [Survey], study: Study) -> Bool {
  shown.size == study.surveys.size
    and (every i, survey in study.surveys {
      identical(shown[i].density, survey.density)
        and (every balance in survey.balances {
          if holds_still(balance) and balance.aim_error > 90 {
            any trap in shown[i].balances { identical(trap, balance) }
          }
        })
    })
}

spec fn is_in(survey: Survey, balance: Balance) -> Bool {
  any listed in survey.balances { identical(listed, balance) }
}

spec fn is_best_stable(survey: Survey, best: Balance) -> Bool {
  holds_still(best)
    and is_in(survey, best)
    and can_aim_within(survey, best.aim_error)
    and (every other in survey.balances {
      not (holds_still(other) and other.aim_error < best.aim_error)
    })
}

// Returns the stable balance that aims the camera best, if its error is at most `limit`.
pub fn best_aim(survey: Survey, limit: F64) -> Balance? {
  claim (result is not none) == can_aim_within(survey, limit)
  claim if result is some(best) { is_best_stable(survey, best) and best.aim_error <= limit }

  survey.balances
    .filter(balance => balance.stability.is_stable() and balance.aim_error <= limit)
    .min_by(balance => balance.aim_error)
}

const straight_up = 180.0  // the largest camera error that there is, in degrees

// Returns the stable balance that aims the camera best, however far off that is.
pub fn best_stable(survey: Survey) -> Balance? {
  claim (result is not none) == has_stable_balance(survey)
  claim if result is some(best) { is_best_stable(survey, best) }

  best_aim(survey, straight_up)
}

// Returns the largest of the densities' best errors, or none if any of them is over the limit.
pub fn worst_error(study: Study, limit: F64) -> F64? {
  claim (result is not none) == always_aims_within(study, limit)
  claim if result is some(worst) {
    worst <= limit and always_aims_within(study, worst) and is_held_back_to(study, worst)
  }

  var worst: F64? = none
  for index, survey in study.surveys {
    invariant (worst is none) == (index == 0)
    invariant if worst is some(so_far) {
      so_far <= limit
        and is_held_back_to(study, so_far)
        and (every done in study.surveys[..index] { can_aim_within(done, so_far) })
    }

    best = try best_aim(survey, limit)
    if worst is not some(so_far) or best.aim_error > so_far { worst = best.aim_error }
  }

  worst
}

// Returns the error at the worst density, or none if the design fails on its balances or a flight.
pub fn score(study: Study, limit: F64) -> F64? {
  claim (result is not none) == passes_within(study, limit)
  claim if result is not none { identical(result, worst_error(study, limit)) }

  settles = study.trials.all(trial => trial.outcomes.all(ending => ending is :settles(_, _)))
  if settles { worst_error(study, limit) } else { none }
}

// For each density, returns the stable balances in which it could be stuck with its camera off
// target.
pub fn traps(study: Study, camera: Camera) -> List<Survey> {
  claim shows_every_upside_down(result, study)
  claim every i, survey in study.surveys {
    every balance: Balance {
      is_in(result[i], balance)
        == (is_in(survey, balance)
          and holds_still(balance)
          and balance.aim_error > camera.max_error_deg)
    }
  }

  study.surveys.map(survey => Survey {
    density: survey.density,
    balances: survey.balances.filter(balance => {
      balance.stability.is_stable() and balance.aim_error > camera.max_error_deg
    }),
  })
}

// Of the designs that are equally good, the first wins.
pub fn recommend(studies: [Study], camera: Camera) -> Recommendation? {
  claim (result is none)
    == (every study in studies { not passes_within(study, camera.max_error_deg) })
  claim if result is some(advice) {
    advice.choice < studies.size
      and passes_within(studies[advice.choice], camera.max_error_deg)
      and always_aims_within(studies[advice.choice], advice.worst_error)
  }

  // No other design that settles does better at its own worst density.
  claim if result is some(advice) {
    every study in studies {
      study.surveys.size == 0
        or not always_settles(study)
        or is_held_back_to(study, advice.worst_error)
    }
  }

  // Every earlier design does worse.
  claim if result is some(advice) {
    every study in studies[..advice.choice] { not passes_within(study, advice.worst_error) }
  }

  // The harm: the team flies it, and at some density it can only tumble or look away from Earth.
  claim if result is some(advice) {
    every survey in studies[advice.choice].surveys {
      any balance in survey.balances {
        balance.stability is not :grows(_) | :drifts | :topples and balance.aim_error < 90
      }
    }
  }

  var best: (Size, F64)? = none
  for index, study in studies {
    invariant every done in studies[..index] {
      not passes_within(done, camera.max_error_deg)
        or (best is some((_, least)) and is_held_back_to(done, least))
    }

    error = score(study, camera.max_error_deg) else continue
    if best is not some((_, least)) or error < least { best = (index, error) }
  }

  (choice, least) = try best
  Recommendation { choice, worst_error: least }
}

spec fn densities_failed(study: Study, degrees: F64) -> Int {
  study.surveys.count(survey => not can_aim_within(survey, degrees))
}

spec fn densities_unstable(study: Study) -> Int {
  study.surveys.count(survey => not has_stable_balance(survey))
}

// At some density, the best stable balance is more than `degrees` off.
spec fn misses_by_over(study: Study, degrees: F64) -> Bool {
  any survey in study.surveys {
    best_stable(survey) is some(best) and best.aim_error > degrees
  }
}

spec fn is_as_close(study: Study, other: Study, camera: Camera) -> Bool {
  limit = camera.max_error_deg
  if densities_failed(study, limit) != densities_failed(other, limit) {
    densities_failed(study, limit) < densities_failed(other, limit)
  } else if densities_unstable(study) != densities_unstable(other) {
    densities_unstable(study) < densities_unstable(other)
  } else if flights_settled(study.trials) != flights_settled(other.trials) {
    flights_settled(study.trials) > flights_settled(other.trials)
  } else {
    every degrees: F64 {
      if misses_by_over(study, degrees) { misses_by_over(other, degrees) }
    }
  }
}

// When no design passes, returns the one whose balances pass at the most densities, which is a
// flown one if any was flown. Of those, it's the one that's stable at the most, then the one with
// the most flights that settle, and then the one whose stable balances aim best.
pub fn closest(studies: [Study], camera: Camera) -> Size? {
  claim (result is none) == studies.is_empty()
  claim if result is some(position) {
    position < studies.size
      and every other in studies { is_as_close(studies[position], other, camera) }
  }

  // The first wins a tie.
  claim if result is some(position) {
    every earlier in studies[..position] { not is_as_close(earlier, studies[position], camera) }
  }

  studies.find_min_by(
    study => (
      study.surveys.count(survey => best_aim(survey, camera.max_error_deg) is none),
      study.surveys.count(survey => best_stable(survey) is none),
      -flights_settled(study.trials),
      worst_stable_error(study),
    )
  )
}

// Like `worst_error`, but it passes over the densities that have no stable balance.
fn worst_stable_error(study: Study) -> F64 {
  claim not result.is_nan()
  claim every degrees: F64 { misses_by_over(study, degrees) == (result > degrees) }

  study.surveys.filter_map(survey => best_stable(survey)?.aim_error).max() else -F64.infinity()
}
