// The balances of each design, at each density of air.
import parallel
import ./attitude { Attitude }
import ./description { Description, Design }
import ./geometry { Vector }
import ./search { find_rests }
import ./stability { Stability, assess }
import ./twist { Model }

pub data Balance {
  attitude: Attitude,
  aim_error: F64,  // the camera's angle from straight down, in degrees
  stability: Stability,
  is_family: Bool,  // It stands for a continuous family of balances.
}

pub fn Balance.is_upside_down(self) -> Bool { @aim_error > 90 }

// What was found at one density, from the best aim to the worst.
pub data Survey { density: F64, balances: List<Balance> }

pub data Study { design: Design, surveys: List<Survey> }

fn balances_of(model: Model, camera: Vector, starts: [Attitude]) -> List<Balance> {
  find_rests(model, camera, starts).map(rest => Balance {
    attitude: rest.attitude,
    aim_error: rest.attitude.aim_error(camera),
    stability: assess(model, rest),
    is_family: rest.is_loose,
  })
}

pub fn Study.new(satellite: Description, design: Design, starts: [Attitude]) -> Study {
  // No listed density is skipped.
  claim if succeeds {
    result.surveys.size == satellite.densities_kg_m3.size and every i, survey in result.surveys {
      identical(survey.density, satellite.densities_kg_m3[i])
    }
  }

  body = satellite.body(design)
  var surveys = List<Survey>()
  for density in satellite.densities_kg_m3 {
    model = Model(body, satellite.conditions(density))
    surveys.push(Survey { density, balances: balances_of(model, satellite.camera.axis(), starts) })
  }

  Study { design, surveys }
}

pub fn study_all(satellite: Description, starts: [Attitude]) -> List<Study> {
  parallel.map(satellite.designs(), design => Study(satellite, design, starts))
}
