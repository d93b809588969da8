// A design's flights from the team's releases.
import parallel
import ./description { Description, Design, Release }
import ./outcome { Outcome, last_orbits }
import ./twist { Model, OutOfRange }
import ./watch { widest_errors }

// What became of each release at one density, in the order that they're listed.
pub data Trial { density: F64, outcomes: List<Outcome> }

pub fn flights_made(trials: [Trial]) -> Int { trials.sum(trial => trial.outcomes.size) }

pub fn flights_settled(trials: [Trial]) -> Int {
  trials.sum(trial => trial.outcomes.count(ending => ending is :settles(_, _)))
}

fn Trial.new(satellite: Description, design: Design, release: Release, density: F64) -> Trial {
  model = Model(satellite.body(design), satellite.conditions(density))
  outcomes = parallel.map(release.states, state => {
    (start, orbits) = (state.motion(satellite.orbit()), release.within_orbits + last_orbits)
    errors =
      widest_errors(model, satellite.camera.axis(), start, orbits) else fail OutOfRange.wobble
    Outcome.of(errors, satellite.camera.max_error_deg)
  })

  Trial { density, outcomes }
}

pub fn fly_all(satellite: Description, design: Design, release: Release) -> List<Trial> {
  parallel.map(satellite.densities_kg_m3, density => Trial(satellite, design, release, density))
}
