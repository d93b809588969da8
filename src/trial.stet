// A design's flights from the team's releases.
import parallel
import ./description { Description, Design, Release, State }
import ./motion { Motion }
import ./outcome { Outcome, last_orbits, never_exceeds }
import ./twist { Model, OutOfRange }
import ./release_flight { widest_errors }

// What became of each release at one density, in the order that they're listed.
pub data Trial { density: F64, outcomes: List<Outcome> }

pub fn flights_made(trials: [Trial]) -> Int { trials.sum(trial => trial.outcomes.size) }

pub fn flights_settled(trials: [Trial]) -> Int {
  trials.sum(trial => trial.outcomes.count(ending => ending is :settles(_, _)))
}

// The widest errors of one flight, or none if it's given up.
spec fn errors_from(
  satellite: Description,
  model: Model,
  release: Release,
  start: Motion,
) -> List<F64>? {
  widest_errors(model, satellite.camera.axis(), start, release.within_orbits + 20)
}

// The harm is a flight that stops short, turns over, or is off target after its time is up.
spec fn is_safe(errors: [F64], release: Release, max_error: F64) -> Bool {
  errors.size == release.within_orbits + 20
    and never_exceeds(errors, 90)
    and never_exceeds(errors[release.within_orbits..], max_error)
}

spec fn is_safe_from(
  satellite: Description,
  model: Model,
  release: Release,
  start: Motion,
) -> Bool {
  errors_from(satellite, model, release, start) is some(errors)
    and is_safe(errors, release, satellite.camera.max_error_deg)
}

spec fn beside(start: Motion) -> Motion {
  Motion { attitude: start.attitude.nudged(0.01.to_radians()), turning: start.turning }
}

// No release is exact, so it has to be safe from 0.01° beside its state too.
spec fn is_safe_around(
  satellite: Description,
  model: Model,
  release: Release,
  state: State,
) -> Bool {
  start = state.motion(satellite.orbit())
  is_safe_from(satellite, model, release, start)
    and is_safe_from(satellite, model, release, beside(start))
}

// This is none if the flight is given up.
spec fn outcome_from(
  satellite: Description,
  model: Model,
  release: Release,
  start: Motion,
) -> Outcome? {
  Outcome.of(try errors_from(satellite, model, release, start), satellite.camera.max_error_deg)
}

// The first flight stands, unless it settles and the one beside it does worse.
spec fn ends_as(
  satellite: Description,
  model: Model,
  release: Release,
  state: State,
  ending: Outcome,
) -> Bool {
  start = state.motion(satellite.orbit())
  (ending is :settles(_, _)) == is_safe_around(satellite, model, release, state)
    and outcome_from(satellite, model, release, start) is some(first)
    and if first is :settles(orbits, _) {
      outcome_from(satellite, model, release, beside(start)) is some(second)
        and identical(
          ending,
          if second is :settles(later, _) and later <= orbits { first } else { second },
        )
    } else {
      identical(ending, first)
    }
}

spec fn Trial.is_flown(self, satellite: Description, design: Design, release: Release) -> Bool {
  Model(satellite.body(design), satellite.conditions(@density)) returns model
    and @outcomes.size == release.states.size
    and every i, ending in @outcomes {
      ends_as(satellite, model, release, release.states[i], ending)
    }
}

// Every state is flown at every density, in their order.
pub spec fn flies_all(
  satellite: Description,
  design: Design,
  release: Release,
  trials: [Trial],
) -> Bool {
  trials.size == satellite.densities_kg_m3.size and every i, trial in trials {
    identical(trial.density, satellite.densities_kg_m3[i])
      and trial.is_flown(satellite, design, release)
  }
}

pub spec fn is_safe_everywhere(satellite: Description, design: Design, release: Release) -> Bool {
  every density in satellite.densities_kg_m3 {
    Model(satellite.body(design), satellite.conditions(density)) returns model
      and every state in release.states { is_safe_around(satellite, model, release, state) }
  }
}

fn fly(satellite: Description, model: Model, release: Release, start: Motion) -> Outcome {
  claim fails == (errors_from(satellite, model, release, start) is none)
  claim if succeeds {
    identical(some(result), outcome_from(satellite, model, release, start))
      and (result is :settles(_, _)) == is_safe_from(satellite, model, release, start)
  }

  orbits = release.within_orbits + last_orbits
  errors = widest_errors(model, satellite.camera.axis(), start, orbits) else fail OutOfRange.wobble
  Outcome.of(errors, satellite.camera.max_error_deg)
}

const release_error = 0.01.to_radians()

// A flight that settles is flown again from beside its state, which may sit on an unstable balance.
fn try_release(satellite: Description, model: Model, release: Release, state: State) -> Outcome {
  claim if succeeds { ends_as(satellite, model, release, state, result) }

  // Only a flight that was needed, and was given up, is an error.
  spec exact = state.motion(satellite.orbit())
  claim fails
    == (errors_from(satellite, model, release, exact) is none
      or (is_safe_from(satellite, model, release, exact)
        and errors_from(satellite, model, release, beside(exact)) is none))

  start = state.motion(satellite.orbit())
  first = fly(satellite, model, release, start)
  :settles(orbits, _) = first else return first

  aside = Motion { ..start, attitude: start.attitude.nudged(release_error) }
  second = fly(satellite, model, release, aside)
  if second is :settles(later, _) and later <= orbits { first } else { second }
}

fn Trial.new(satellite: Description, design: Design, release: Release, density: F64) -> Trial {
  claim if succeeds {
    identical(result.density, density) and result.is_flown(satellite, design, release)
  }

  model = Model(satellite.body(design), satellite.conditions(density))
  outcomes = parallel.map(release.states, state => try_release(satellite, model, release, state))
  Trial { density, outcomes }
}

pub fn fly_all(satellite: Description, design: Design, release: Release) -> List<Trial> {
  claim if succeeds { flies_all(satellite, design, release, result) }
  claim if succeeds {
    is_safe_everywhere(satellite, design, release) == every trial in result {
      every ending in trial.outcomes { ending is :settles(_, _) }
    }
  }

  parallel.map(satellite.densities_kg_m3, density => Trial(satellite, design, release, density))
}
