// The balances of each design, and its flights from the releases, at each density of air.
import parallel
import ./advice { always_aims_within, always_settles }
import ./attitude { Attitude }
import ./description { Description, Design }
import ./geometry { Vector }
import ./nudge_flight
import ./search { find_rests }
import ./settling { Rest }
import ./stability { Stability, assess }
import ./trial { Trial, flies_all, fly_all, is_safe_everywhere }
import ./twist { Model, OutOfRange }

pub data Balance {
  attitude: Attitude,
  aim_error: F64,  // the camera's angle from straight down, in degrees
  stability: Stability,
  is_family: Bool,  // It stands for a continuous family of balances.
}

pub fn Balance.is_upside_down(self) -> Bool { @aim_error > 90 }

// What was found at one density, from the best aim to the worst.
pub data Survey { density: F64, balances: List<Balance> }

pub data Study {
  design: Design,
  surveys: List<Survey>,
  trials: List<Trial> = [],  // one for each density, or none if it wasn't flown
}

pub fn Study.was_flown(self) -> Bool { not @trials.is_empty() }

const widest_stray = 10.0  // degrees of camera error

spec fn survives_nudge(model: Model, camera: Vector, balance: Balance) -> Bool {
  nudge_flight.survives(model, camera, balance.attitude, 10) is some(true)
}

// The harm: a team trusts a stable balance, and one nudge sends its camera away.
spec fn can_be_trusted(model: Model, camera: Vector, balance: Balance) -> Bool {
  if balance.stability is :stable | :fragile and not (balance.aim_error > 90) {
    survives_nudge(model, camera, balance)
  }
}

// The nudge costs no survivor its verdict, and no upside-down balance its warning.
spec fn loses_nothing(model: Model, camera: Vector, balance: Balance) -> Bool {
  rest = Rest { attitude: balance.attitude, is_loose: balance.is_family }
  if balance.aim_error > 90 or survives_nudge(model, camera, balance) {
    identical(balance.stability, assess(model, rest))
  }
}

// Only a balance that withstands small disturbances is nudged, and it can only lose by toppling.
spec fn follows_small_disturbances(model: Model, camera: Vector, balance: Balance) -> Bool {
  linear = assess(model, Rest { attitude: balance.attitude, is_loose: balance.is_family })
  if balance.stability is :topples {
    linear is :stable | :fragile
      and nudge_flight.survives(model, camera, balance.attitude, 10) is some(false)
  } else {
    identical(balance.stability, linear)
  }
}

spec fn is_judged_well(model: Model, camera: Vector, balance: Balance) -> Bool {
  identical(balance.aim_error, balance.attitude.aim_error(camera))
    and follows_small_disturbances(model, camera, balance)
    and can_be_trusted(model, camera, balance)
    and loses_nothing(model, camera, balance)
}

spec fn is_listed_as(rest: Rest, balance: Balance) -> Bool {
  identical(balance.attitude, rest.attitude) and balance.is_family == rest.is_loose
}

// These are just the balances that the search returns, in its order, and each is judged well.
spec fn lists_all(model: Model, camera: Vector, starts: [Attitude], balances: [Balance]) -> Bool {
  opaque
  rests = find_rests(model, camera, starts)
  balances.size == rests.size
    and (every i, balance in balances {
      is_listed_as(rests[i], balance) and is_judged_well(model, camera, balance)
    })
}

spec fn is_studied_well(satellite: Description, starts: [Attitude], study: Study) -> Bool {
  study.surveys.size == satellite.densities_kg_m3.size
    and (every i, survey in study.surveys {
      identical(survey.density, satellite.densities_kg_m3[i])
        and Model(satellite.body(study.design), satellite.conditions(survey.density)) returns model
        and lists_all(model, satellite.camera.axis(), starts, survey.balances)
    })
}

// A design is flown just if there are releases and its balances pass. It then counts as settling
// just if it's safe from every one of them, at every density.
spec fn is_flown_well(satellite: Description, study: Study) -> Bool {
  if satellite.release() is some(release)
      and always_aims_within(study, satellite.camera.max_error_deg) {
    flies_all(satellite, study.design, release, study.trials)
      and always_settles(study) == is_safe_everywhere(satellite, study.design, release)
  } else {
    study.trials.is_empty()
  }
}

fn judge(model: Model, camera: Vector, rest: Rest) -> Balance {
  claim if succeeds {
    is_listed_as(rest, result) and is_judged_well(model, camera, result)
  }

  // Only a flight that was needed, and was given up, is an error.
  claim if fails {
    assess(model, rest) is :stable | :fragile
      and not (rest.attitude.aim_error(camera) > 90)
      and nudge_flight.survives(model, camera, rest.attitude, 10) is none
  }

  var balance = Balance {
    attitude: rest.attitude,
    aim_error: rest.attitude.aim_error(camera),
    stability: assess(model, rest),
    is_family: rest.is_loose,
  }

  if balance.stability.is_stable() and not balance.is_upside_down() {
    survives =
      nudge_flight.survives(model, camera, rest.attitude, widest_stray) else fail OutOfRange.wobble
    if not survives { balance.stability = :topples }
  }

  balance
}

fn balances_of(model: Model, camera: Vector, starts: [Attitude]) -> List<Balance> {
  claim if succeeds { lists_all(model, camera, starts, result) }

  parallel.map(find_rests(model, camera, starts), rest => judge(model, camera, rest))
}

pub fn Study.new(satellite: Description, design: Design, starts: [Attitude]) -> Study {
  // No listed density is skipped, and no balance that's found at one.
  claim if succeeds {
    identical(result.design, design) and is_studied_well(satellite, starts, result)
  }

  claim if succeeds { is_flown_well(satellite, result) }

  body = satellite.body(design)
  var surveys = List<Survey>()
  for density in satellite.densities_kg_m3 {
    model = Model(body, satellite.conditions(density))
    surveys.push(Survey { density, balances: balances_of(model, satellite.camera.axis(), starts) })
  }

  var study = Study { design, surveys }
  if satellite.release() is some(release)
      and advice.worst_error(study, satellite.camera.max_error_deg) is not none {
    study.trials = fly_all(satellite, design, release)
  }

  study
}

pub fn study_all(satellite: Description, starts: [Attitude]) -> List<Study> {
  claim if succeeds {
    result.size == satellite.designs().size and every i, study in result {
      identical(study.design, satellite.designs()[i]) and is_studied_well(satellite, starts, study)
    }
  }

  claim if succeeds {
    every study in result { is_flown_well(satellite, study) }
  }

  parallel.map(satellite.designs(), design => Study(satellite, design, starts))
}
