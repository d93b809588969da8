// What the command prints. The verdict comes last, where it stays on the screen.
import math { tau }
import ./advice { Recommendation, best_aim }
import ./description { Camera, Description }
import ./study { Study, Survey }
import ./wording { balance_table, degrees, indented_table, number }

pub fn write(satellite: Description, studies: [Study], recommendation: Recommendation?) -> Text {
  camera = satellite.camera
  position = recommendation?.choice else advice.closest(studies, camera)
  shown = studies[position else panic("there's always a design")]

  var sections: List<Text> = [overview(satellite, shown)]
  for survey in shown.surveys { sections.push(balances(survey)) }
  if studies.size > 1 {
    sections.push(comparison(satellite, studies, recommendation?.choice))
  }

  if recommendation is some(chosen) {
    sections += [endorsement(shown, chosen.worst_error, camera), warning(chosen.traps)]
  } else {
    sections += [refusal(shown, studies.size, camera), warning(advice.traps(shown, camera))]
  }

  sections.join("\n")
}

fn overview(satellite: Description, shown: Study) -> Text {
  body = satellite.body(shown.design)
  center = [body.center_of_mass.x, body.center_of_mass.y, body.center_of_mass.z]
  moments = [body.inertia.x.x, body.inertia.y.y, body.inertia.z.z]
  minutes = tau / satellite.orbit().rate() / 60
  "Balances of {wording.design(shown.design)}\n" + indented_table(
    [
      ["orbit", "{number(satellite.altitude_km)} km up, {minutes.to_fixed(1)} minutes"],
      ["mass", "{number(body.mass)} kg"],
      ["center of mass", "{center.map(x => number(x.round_to(6) + 0)).join(", ")} m"],
      ["inertia about x, y, z", "{moments.map(number).join(", ")} kg·m²"],
    ],
    0,
  )
}

fn balances(survey: Survey) -> Text {
  count = survey.balances.size.with_noun("balance", "balances")
  stable = survey.balances.count(balance => balance.stability.is_stable())
  "At {wording.density(survey.density)}: {count}, {stable} stable\n{balance_table([survey])}"
}

fn comparison(satellite: Description, studies: [Study], choice: Size?) -> Text {
  var heading = List<Text>()
  if satellite.boom is not none { heading.push("boom m") }
  if satellite.trim is not none { heading.push("trim kg") }
  heading += satellite.densities_kg_m3.map(number)
  numeric = heading.size

  var rows: List<List<Text>> = [heading + ["verdict", "stable upside down"]]
  for index, study in studies {
    var row = [study.design.boom_length, study.design.trim_mass].filter_map(x => x.map(number))
    for survey in study.surveys {
      row.push(best_aim(survey, 180).map(best => degrees(best.aim_error)) else "none")
    }

    passes = advice.worst_error(study, satellite.camera.max_error_deg) is not none
    row.push(if choice == index { "recommended" } else if passes { "passes" } else { "fails" })
    row.push(if can_flip(study.surveys) { "yes" } else { "no" })
    rows.push(row)
  }

  "Designs tried, with the camera error of the best stable balance at each density\n"
    + indented_table(rows, numeric)
}

fn can_flip(surveys: [Survey]) -> Bool {
  surveys.any(survey => {
    survey.balances.any(balance => balance.stability.is_stable() and balance.is_upside_down())
  })
}

fn endorsement(chosen: Study, worst_error: F64, camera: Camera) -> Text {
  aims = chosen.surveys.map(survey => {
    best = best_aim(survey, camera.max_error_deg) else panic("it passes everywhere")
    Survey { density: survey.density, balances: [best] }
  })

  "Recommended: {wording.design(chosen.design)}\n"
    + "At every listed density, it has a stable balance with the camera within "
    + "{degrees(worst_error)} of straight down.\n{balance_table(aims)}"
}

fn refusal(closest: Study, tried: Size, camera: Camera) -> Text {
  var text = "Nothing is recommended: no design has a stable balance with the camera within "
  text += "{number(camera.max_error_deg)}° of straight down at every listed density.\n"
  if tried > 1 { text += "The closest is {wording.design(closest.design)}.\n" }
  for survey in closest.surveys {
    if best_aim(survey, camera.max_error_deg) is none {
      text += "  At {wording.density(survey.density)}, {shortfall(survey, camera)}.\n"
    }
  }

  text
}

// Says why a density has no stable balance on target.
fn shortfall(survey: Survey, camera: Camera) -> Text {
  on_target = survey.balances.filter(balance => balance.aim_error <= camera.max_error_deg)
  if on_target.any(balance => balance.stability is :drifts) {
    "a balance is on target, but nothing holds it about one axis. Try a less symmetric shape"
  } else if not on_target.is_empty() {
    "disturbances grow in every balance that's on target"
  } else if best_aim(survey, 180) is some(best) {
    "the best stable balance is {degrees(best.aim_error)} off"
  } else {
    "no balance that was found is on target, or stable"
  }
}

fn warning(traps: [Survey]) -> Text {
  if traps.all(survey => survey.balances.is_empty()) {
    return "No stable balance was found that's upside down or off target.\n"
  }

  risk = if can_flip(traps) { "upside down" } else { "off target" }
  "Warning: it could also settle {risk}. These balances are stable too.\n{balance_table(traps)}"
}
