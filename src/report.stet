// What the command prints. The verdict comes last, where it stays on the screen.
import math { tau }
import ./advice { best_aim, best_stable, holds_still, passes_within }
import ./description { Camera, Description }
import ./excerpt { RowLimit }
import ./study { Study, Survey }
import ./trial { flights_made, flights_settled }
import ./wording { balance_table, degrees, flight_table, indented_table, number, short_table }

spec fn has_stable(surveys: [Survey], beyond_degrees: F64) -> Bool {
  any survey in surveys {
    any balance in survey.balances { holds_still(balance) and balance.aim_error > beyond_degrees }
  }
}

pub spec fn has_passing_design(satellite: Description, studies: [Study]) -> Bool {
  any study in studies { passes_within(study, satellite.camera.max_error_deg) }
}

pub data Report { sections: List<Text>, has_recommendation: Bool }

pub fn Report.text(self) -> Text { @sections.join("\n") }

pub fn Report.new(satellite: Description, studies: [Study], limit: RowLimit? = none) -> Report {
  spec advised = advice.recommend(studies, satellite.camera)
  spec featured = studies[advised?.choice else advice.closest(studies, satellite.camera) else 0]
  spec count = featured.surveys.size
  claim result.has_recommendation == has_passing_design(satellite, studies)

  // It lists the balances of the design that's recommended, or else of the closest.
  claim result.sections.size
    == count + (if studies.size > 1 { 4 } else { 3 }) + (if featured.was_flown() { 1 } else { 0 })
  claim result.sections[0] == overview(satellite, featured)
  claim every i, survey in featured.surveys { result.sections[i + 1] == balances(survey, limit) }
  claim if studies.size > 1 {
    result.sections[count + 1] == comparison(satellite, studies, advised?.choice)
  }

  claim if featured.was_flown() {
    result.sections[result.sections.size - 3] == flights(satellite, featured)
  }

  // It ends with the verdict on that same design, and that design's warning.
  claim result.sections.last_items(2) == [
    if advised is some(chosen) {
      endorsement(featured, chosen.worst_error, satellite.camera)
    } else {
      refusal(featured, studies.size, satellite.camera)
    },
    warning(advice.traps(featured, satellite.camera), limit),
  ]

  // The harm: it can settle upside down, and the team isn't told.
  claim if has_stable(featured.surveys, 90) {
    result.sections.last() is some(last)
      and last.starts_with("Warning: it could also settle upside down")
  }

  // Or a limit on rows drops one of those balances from the warning.
  claim advice.shows_every_upside_down(
    excerpt.of_warning(advice.traps(featured, satellite.camera), limit),
    featured,
  )

  camera = satellite.camera
  recommendation = advice.recommend(studies, camera)
  position = recommendation?.choice else advice.closest(studies, camera)
  shown = studies[position else panic("there's always a design")]

  var sections: List<Text> = [overview(satellite, shown)]
  for survey in shown.surveys { sections.push(balances(survey, limit)) }
  if studies.size > 1 {
    sections.push(comparison(satellite, studies, recommendation?.choice))
  }

  if shown.was_flown() { sections.push(flights(satellite, shown)) }

  verdict = if recommendation is some(chosen) {
    endorsement(shown, chosen.worst_error, camera)
  } else {
    refusal(shown, studies.size, camera)
  }

  sections += [verdict, warning(advice.traps(shown, camera), limit)]
  Report { sections, has_recommendation: recommendation is not none }
}

fn overview(satellite: Description, shown: Study) -> Text {
  claim result.starts_with("Balances of {wording.design(shown.design)}\n")

  body = satellite.body(shown.design)
  center = [body.center_of_mass.x, body.center_of_mass.y, body.center_of_mass.z]
  moments = [body.inertia.x.x, body.inertia.y.y, body.inertia.z.z]
  minutes = tau / satellite.orbit().rate() / 60
  "Balances of {wording.design(shown.design)}\n" + indented_table(
    [
      ["orbit", "{number(satellite.altitude_km)} km up, {minutes.to_fixed(1)} minutes"],
      ["mass", "{number(body.mass)} kg"],
      ["center of mass", "{center.map(x => number(x.round_to(6) + 0)).join(", ")} m"],
      ["inertia about x, y, z", "{moments.map(number).join(", ")} kg·m²"],
    ],
    0,
  )
}

fn balances(survey: Survey, limit: RowLimit?) -> Text {
  claim result.starts_with("At {wording.density(survey.density)}: ")
  claim result.ends_with(short_table([excerpt.of_list(survey, limit)], [survey]))

  count = survey.balances.size.with_noun("balance", "balances")
  stable = survey.balances.count(balance => balance.stability.is_stable())
  table = short_table([excerpt.of_list(survey, limit)], [survey])
  "At {wording.density(survey.density)}: {count}, {stable} stable\n{table}"
}

fn comparison(satellite: Description, studies: [Study], choice: Size?) -> Text {
  claim any indented_table(cells, _) returned table {
    result.ends_with(table)
      and cells.size == studies.size + 1
      and every i, study in studies { cells[i + 1] == design_row(satellite, study, choice == i) }
  }

  var heading = List<Text>()
  if satellite.boom is not none { heading.push("boom m") }
  if satellite.trim is not none { heading.push("trim kg") }
  heading += satellite.densities_kg_m3.map(number)
  if satellite.release() is not none { heading.push("settled") }
  numeric = heading.size

  var rows: List<List<Text>> = [heading + ["verdict", "stable upside down"]]
  for index, study in studies { rows.push(design_row(satellite, study, choice == index)) }

  "Designs tried, with the camera error of the best stable balance at each density\n"
    + indented_table(rows, numeric)
}

fn design_row(satellite: Description, study: Study, is_chosen: Bool) -> List<Text> {
  claim result.size >= 2 and {
    verdict = result[result.size - 2]
    (verdict == "recommended") == is_chosen
      and (verdict == "passes")
        == (not is_chosen and passes_within(study, satellite.camera.max_error_deg))
      and (verdict == "fails")
        == (not is_chosen and not passes_within(study, satellite.camera.max_error_deg))
  }

  claim result.last() == if has_stable(study.surveys, 90) { "yes" } else { "no" }

  var row = [study.design.boom_length, study.design.trim_mass].filter_map(x => x.map(number))
  for survey in study.surveys {
    row.push(best_stable(survey).map(best => degrees(best.aim_error)) else "none")
  }

  if satellite.release() is not none { row.push(tally(study)) }

  passes = advice.score(study, satellite.camera.max_error_deg) is not none
  row.push(if is_chosen { "recommended" } else if passes { "passes" } else { "fails" })
  row.push(if can_flip(study.surveys) { "yes" } else { "no" })
  row
}

fn tally(study: Study) -> Text {
  if study.was_flown() {
    "{flights_settled(study.trials)} of {flights_made(study.trials)}"
  } else {
    "-"
  }
}

fn can_flip(surveys: [Survey]) -> Bool {
  surveys.any(survey => {
    survey.balances.any(balance => balance.stability.is_stable() and balance.is_upside_down())
  })
}

fn flights(satellite: Description, shown: Study) -> Text {
  claim result.ends_with(flight_table(shown.trials))

  release = satellite.release() else panic("only a release is flown")
  "Releases, with {wording.orbit_count(release.within_orbits)} to settle\n{flight_table(shown.trials)}"
}

fn endorsement(chosen: Study, worst_error: F64, camera: Camera) -> Text {
  claim result.starts_with("Recommended: {wording.design(chosen.design)}\n")
  claim any balance_table(listed) returned table {
    result.ends_with("within {degrees(worst_error)} of straight down.\n{table}")
      and listed.size == chosen.surveys.size
      and every i, survey in chosen.surveys {
        best_aim(survey, camera.max_error_deg) is some(best)
          and identical(listed[i], Survey { density: survey.density, balances: [best] })
      }
  }

  aims = chosen.surveys.map(survey => {
    best = best_aim(survey, camera.max_error_deg) else panic("it passes everywhere")
    Survey { density: survey.density, balances: [best] }
  })

  "Recommended: {wording.design(chosen.design)}\n"
    + "At every listed density, it has a stable balance with the camera within "
    + "{degrees(worst_error)} of straight down.\n{balance_table(aims)}"
}

fn refusal(closest: Study, tried: Size, camera: Camera) -> Text {
  claim result.starts_with("Nothing is recommended")

  var text = "Nothing is recommended: "
  if closest.was_flown() {
    text += "no design that aims well enough settles from every release.\n"
  } else {
    text += "no design has a stable balance with the camera within "
    text += "{number(camera.max_error_deg)}° of straight down at every listed density.\n"
  }

  if tried > 1 { text += "The closest is {wording.design(closest.design)}.\n" }
  for survey in closest.surveys {
    if best_aim(survey, camera.max_error_deg) is none {
      text += "  At {wording.density(survey.density)}, {shortfall(survey, camera)}.\n"
    }
  }

  text
}

// Says why a density has no stable balance on target.
fn shortfall(survey: Survey, camera: Camera) -> Text {
  on_target = survey.balances.filter(balance => balance.aim_error <= camera.max_error_deg)
  if on_target.any(balance => balance.stability is :drifts) {
    "a balance is on target, but nothing holds it about one axis. Try a less symmetric shape"
  } else if not on_target.is_empty() {
    "disturbances grow in every balance that's on target"
  } else if best_stable(survey) is some(best) {
    "the best stable balance is {degrees(best.aim_error)} off"
  } else {
    "no balance that was found is on target, or stable"
  }
}

fn warning(traps: [Survey], limit: RowLimit?) -> Text {
  claim result.starts_with("Warning: it could also settle upside down") == has_stable(traps, 90)
  claim if traps.any(survey => survey.balances.size > 0) {
    result.ends_with(short_table(excerpt.of_warning(traps, limit), traps))
  }

  if traps.all(survey => survey.balances.is_empty()) {
    return "No stable balance was found that's upside down or off target.\n"
  }

  table = short_table(excerpt.of_warning(traps, limit), traps)
  if can_flip(traps) {
    "Warning: it could also settle upside down. These balances are stable too.\n{table}"
  } else {
    "Warning: it could also settle off target. These balances are stable too.\n{table}"
  }
}
