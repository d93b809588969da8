// Reads the printed report back, and compares it with the rules as README.md and NOTES.md give
// them.
import ./description { Design, Release, State }
import ./outcome { Outcome, Swing }
import ./samples { box_file, facing }
import ./stability { Stability }
import ./study { Balance }
import ./trial { Trial }

const boom_and_trim = """
  "boom": \{
    "root_m": [0, 0, 0], "direction": [0, 0, -1], "width_m": 0, "kg_per_m": 0, "tip_mass_kg": 1,
    "length_m": \{"from": 0, "to": 3, "count": 4}
  },
  "trim": \{"position_m": [0, 0, 0.1], "mass_kg": \{"from": 0.5, "to": 0.5, "count": 1}},
  """

const described = description.parse(box_file(boom_and_trim, densities: "[1e-10, 2e-10]"))

// There are few of these, so that designs often tie, and they lie on both sides of each limit.
table Aim  | degrees: Int {
  exact    | 0
  at_limit | 10
  off      | 11
  level    | 90
  flipped  | 91
}

table Kind | stability: Stability | is_steady: Bool | words: Str {
  stable   | :stable              | true            | "stable"
  fragile  | :fragile             | true            | "stable until it loses energy"
  drifts   | :drifts              | false           | "drifts"
  topples  | :topples             | false           | "topples after a 1° nudge"
  grows    | :grows(7)            | false           | "doubles in 7 orbits"
}

data Found { aim: Aim, kind: Kind }

// What was found for one design, at each of the two densities.
type Tried = [List<Found>; 2]
type Designs = List<Tried> where 1 <= it.size <= 4

fn studies_of(designs: [Tried]) -> List<Study> {
  var studies = List<Study>()
  for length, tried in designs {
    surveys = List.filled_by(2, index => Survey {
      density: described.densities_kg_m3[index],
      balances: tried[index].map(found => Balance {
        attitude: facing(0, 0, 0),
        aim_error: F64(found.aim.degrees),
        stability: found.kind.stability,
        is_family: false,
      }),
    })

    studies.push(Study { design: Design { boom_length: F64(length), trim_mass: 0.5 }, surveys })
  }

  studies
}

const no_aim = 999

fn best(found: [Found]) -> Int {
  found.filter(one => one.kind.is_steady).map(one => one.aim.degrees).min() else no_aim
}

fn worst(tried: Tried) -> Int { max(best(tried[0]), best(tried[1])) }

// The least is shown: by the densities that fail, by those with nothing stable, and then by aim.
fn rank(tried: Tried) -> (Int, Int, Int) {
  aims = tried.map(found => best(found))
  (
    aims.count(aim => aim > 10),
    aims.count(aim => aim == no_aim),
    aims.filter(aim => aim != no_aim).max() else 0,
  )
}

fn flips(found: Found) -> Bool { found.kind.is_steady and found.aim is :flipped }

// Returns the table's rows for the balances that `keep` accepts, with single spaces.
fn rows_of(tried: Tried, keep: fn(Int, Found) -> Bool) -> List<Text> {
  var rows = List<Text>()
  for index, listed in tried {
    for found in listed.filter(one => keep(index, one)) {
      note = if flips(found) { ", UPSIDE DOWN" } else { "" }
      rows.push(
        "{index + 1}e-10 {found.aim.degrees}.00° 0.00° 0.00° 0.00° +z +x {found.kind.words}{note}"
      )
    }
  }

  rows
}

// Returns the paragraph that starts with `title`, with single spaces, or no lines if there's none.
fn paragraph(text: Str, title: Str) -> List<Text> {
  found = text.split_text("\n\n").first_where(part => part.starts_with(title)) else ""
  found.lines().map(line => line.words().list().join(" "))
}

fn expect_true_report(designs: [Tried]) {
  report = Report(described, studies_of(designs))
  text = report.text()
  ranks = designs.map(rank)
  winner = ranks.find(ranks.sorted()[0]) else panic("it's one of them")
  (shown, passes) = (designs[winner], worst(designs[winner]) <= 10)
  name = "a boom of {winner} m and a trim of 0.5 kg"

  expect report.has_recommendation == passes and not text.contains("Releases")
  expect text.starts_with("Balances of {name}\n")
  for index, found in shown {
    listed = paragraph(text, "At {index + 1}e-10 kg/m³: {found.size} balance")
    expect listed[0].ends_with(", {found.count(one => one.kind.is_steady)} stable")
    expect listed[2..] == rows_of(shown, (at, _) => at == index)
  }

  var compared: List<Text> = ["boom m trim kg 1e-10 2e-10 verdict stable upside down"]
  for length, tried in designs {
    errors = tried.map(found => if best(found) == no_aim { "none" } else { "{best(found)}.00°" })
    verdict = if worst(tried) > 10 {
      "fails"
    } else if length == winner {
      "recommended"
    } else {
      "passes"
    }

    can_flip = if tried.any(found => found.any(flips)) { "yes" } else { "no" }
    compared.push("{length} 0.5 {errors.join(" ")} {verdict} {can_flip}")
  }

  table = paragraph(text, "Designs tried")
  if designs.size > 1 { expect table[1..] == compared } else { expect table.is_empty() }

  (endorsed, refused) = (paragraph(text, "Recommended"), paragraph(text, "Nothing is recommended"))
  if passes {
    expect refused.is_empty() and endorsed[0] == "Recommended: {name}"
    expect endorsed[1].contains(" within {worst(shown)}.00° ") and endorsed.size == 5
    for index, found in shown {
      expect endorsed[3 + index].starts_with("{index + 1}e-10 {best(found)}.00° ")
    }
  } else {
    expect endorsed.is_empty() and refused.has("The closest is {name}.") == (designs.size > 1)
    for index, found in shown {
      expect refused.any(line => line.starts_with("At {index + 1}e-10 kg/m³, "))
        == (best(found) > 10)
    }
  }

  traps = rows_of(shown, (_, found) => found.kind.is_steady and found.aim.degrees > 10)
  if traps.is_empty() {
    expect text.ends_with("\n\nNo stable balance was found that's upside down or off target.\n")
  } else {
    risk = if shown.any(found => found.any(flips)) { "upside down" } else { "off target" }
    expect paragraph(text, "Warning: it could also settle {risk}.")[2..] == traps
  }
}

test "the report says what the rules give, whatever was found" (designs: Designs) {
  expect_true_report(designs)
}

test "the report is true of every pair of designs that have one stable balance at each density" {
  expect_true_report(List.filled_by(2, _ => {
    [[Found { aim: each(Aim.all), kind: :stable }], [Found { aim: each(Aim.all), kind: :fragile }]]
  }))
}

test "it's true of every pair of designs that have nothing stable at one density" {
  expect_true_report(List.filled_by(2, _ => {
    held: List<Found> = [Found { aim: each(Aim.all), kind: each(Kind.stable, Kind.drifts) }]
    if each(false, true) { [held, []] } else { [[], held] }
  }))
}

// Returns what a limit should leave of a list or a warning, with single spaces.
fn shortened(section: Str, limit: Int) -> List<Text> {
  lines = paragraph(section, "")
  var kept = copy lines[..2]
  for index, row in lines[2..] {
    is_warned_of = section.starts_with("Warning") and row.contains("UPSIDE DOWN")
    if index < limit or is_warned_of { kept.push(row) }
  }

  if kept.size < lines.size { kept.push("and {lines.size - kept.size} more") }
  kept
}

fn expect_true_short_report(designs: [Tried], limit: RowLimit) {
  studies = studies_of(designs)
  (whole, short) = (Report(described, studies), Report(described, studies, limit))
  expect short.has_recommendation == whole.has_recommendation
  expect short.sections.size == whole.sections.size
  for index, section in whole.sections {
    can_shorten = section.starts_with("At ") or section.starts_with("Warning")
    if can_shorten and section.lines().size > 2 + limit {
      expect paragraph(short.sections[index], "") == shortened(section, limit)
    } else {
      expect short.sections[index] == section
    }
  }
}

test "a limit on rows only shortens the lists and the warning" (designs: Designs) {
  expect_true_short_report(designs, each(1, 2, 3, 7, 1000))
}

test "it's so wherever the limit falls among the balances that are upside down" {
  tried = List.filled_by(2, _ => {
    List.filled_by(each(0..=3), _ => Found { aim: each(Aim.level, Aim.flipped), kind: :stable })
  })

  expect_true_short_report([[tried[0], tried[1]]], each(1, 2, 3, 4, 5, 6))
}

table Ending | outcome: Outcome                                 | cells: Str {
  at_once    | :settles(0, Swing { widest: 9.5, at_end: 0.49 }) | "10° 0° settles after 0 orbits"
  soon       | :settles(1, Swing { widest: 28.4, at_end: 2.5 }) | "28° 3° settles after 1 orbit"
  late       | :settles(1000, Swing { widest: 90, at_end: 10 }) | "90° 10° settles after 1000 orbits"
  swinging   | :never_settles(Swing { widest: 40, at_end: 11 }) | "40° 11° doesn't settle"
  tumbling   | :turns_over(1020)                                | "- - turns over in orbit 1020"
}

// A design's stable balance at each of two densities, and how its two flights there would end.
data Released { aims: [Aim; 2], endings: [[Ending; 2]; 2] }

type ReleasedDesigns = List<Released> where 1 <= it.size <= 4

fn Released.tried(self) -> Tried {
  [[Found { aim: @aims[0], kind: :stable }], [Found { aim: @aims[1], kind: :stable }]]
}

fn Released.is_flown(self) -> Bool { worst(@tried()) <= 10 }

fn Released.settled(self) -> Int {
  @endings.sum(pair => pair.count(ending => ending.cells.contains("settles after")))
}

fn report_with_releases(designs: [Released]) -> Report {
  var studies = studies_of(designs.map(design => design.tried()))
  for index, design in designs {
    if not design.is_flown() { continue }
    studies[index].trials = List.filled_by(2, at => Trial {
      density: described.densities_kg_m3[at],
      outcomes: design.endings[at].map(ending => ending.outcome),
    })
  }

  release = Release { within_orbits: 1000, states: [State {}, State {}] }
  Report(Description { ..described, written_release: some(some(release)) }, studies)
}

fn expect_true_report_of_releases(designs: [Released]) {
  report = report_with_releases(designs)
  text = report.text()
  flown = List.filled_by(designs.size, index => index).filter(index => designs[index].is_flown())
  winner = flown.min_by(index => (-designs[index].settled(), worst(designs[index].tried()), index))
  passes = winner is some(index) and designs[index].settled() == 4
  expect report.has_recommendation == passes

  if designs.size > 1 {
    table = paragraph(text, "Designs tried")
    expect table[1] == "boom m trim kg 1e-10 2e-10 settled verdict stable upside down"
    for index, design in designs {
      cells = if not design.is_flown() {
        "- fails"
      } else if design.settled() < 4 {
        "{design.settled()} of 4 fails"
      } else if winner == index {
        "4 of 4 recommended"
      } else {
        "4 of 4 passes"
      }

      expect table[2 + index].contains("° {cells} ")
    }
  }

  shown = winner else {
    unreleased = Report(described, studies_of(designs.map(design => design.tried())))
    expect report.sections.filter(part => not part.starts_with("Designs tried"))
      == unreleased.sections.filter(part => not part.starts_with("Designs tried"))
    return
  }

  var rows: List<Text> = [
    "Releases, with 1000 orbits to settle",
    "density release widest at the end outcome",
  ]
  for at, pair in designs[shown].endings {
    for index, ending in pair { rows.push("{at + 1}e-10 {index + 1} {ending.cells}") }
  }

  name = "a boom of {shown} m and a trim of 0.5 kg"
  [flights, verdict, _] = report.sections.last_items(3) else panic("there are more")
  expect text.starts_with("Balances of {name}\n") and paragraph(flights, "Releases") == rows
  if passes {
    expect verdict.starts_with("Recommended: {name}\n")
  } else {
    expect verdict
      == "Nothing is recommended: no design that aims well enough settles from every release.\n"
        + if designs.size > 1 { "The closest is {name}.\n" } else { "" }
  }
}

test "with releases, the report says what the rules give" (designs: ReleasedDesigns) {
  expect_true_report_of_releases(designs)
}

test "it does for every three designs that aim and settle well or badly" {
  set_time_limit(120s)
  expect_true_report_of_releases(List.filled_by(3, _ => Released {
    aims: [:exact, each(Aim.exact, Aim.at_limit, Aim.off)],
    endings: [
      [:soon, each(Ending.late, Ending.swinging)],
      [each(Ending.at_once, Ending.tumbling), :soon],
    ],
  }))
}
