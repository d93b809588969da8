// Reads the printed report back, and compares it with the rules as README.md and NOTES.md give
// them.
import ./description { Design }
import ./samples { facing }
import ./stability { Stability }
import ./study { Balance }

const described = description.parse("""
  \{
    "altitude_km": 400, "densities_kg_m3": [1e-10, 2e-10],
    "camera": \{"direction": [0, 0, 1], "max_error_deg": 10},
    "boxes": [\{"size_m": [0.2, 0.1, 0.3], "mass_kg": 4}],
    "boom": \{
      "root_m": [0, 0, 0], "direction": [0, 0, -1], "width_m": 0, "kg_per_m": 0, "tip_mass_kg": 1,
      "length_m": \{"from": 0, "to": 3, "count": 4}
    },
    "trim": \{"position_m": [0, 0, 0.1], "mass_kg": \{"from": 0.5, "to": 0.5, "count": 1}}
  }
  """)

// There are few of these, so that designs often tie, and they lie on both sides of each limit.
table Aim  | degrees: Int {
  exact    | 0
  at_limit | 10
  off      | 11
  level    | 90
  flipped  | 91
}

table Kind | stability: Stability | is_steady: Bool | words: Str {
  stable   | :stable              | true            | "stable"
  fragile  | :fragile             | true            | "stable until it loses energy"
  drifts   | :drifts              | false           | "drifts"
  topples  | :topples             | false           | "topples after a 1° nudge"
  grows    | :grows(7)            | false           | "doubles in 7 orbits"
}

data Found { aim: Aim, kind: Kind }

// What was found for one design, at each of the two densities.
type Tried = [List<Found>; 2]
type Designs = List<Tried> where 1 <= it.size <= 4

fn report_on(designs: [Tried]) -> Report {
  var studies = List<Study>()
  for length, tried in designs {
    surveys = List.filled_by(2, index => Survey {
      density: described.densities_kg_m3[index],
      balances: tried[index].map(found => Balance {
        attitude: facing(0, 0, 0),
        aim_error: F64(found.aim.degrees),
        stability: found.kind.stability,
        is_family: false,
      }),
    })

    studies.push(Study { design: Design { boom_length: F64(length), trim_mass: 0.5 }, surveys })
  }

  Report(described, studies)
}

const no_aim = 999

fn best(found: [Found]) -> Int {
  found.filter(one => one.kind.is_steady).map(one => one.aim.degrees).min() else no_aim
}

fn worst(tried: Tried) -> Int { max(best(tried[0]), best(tried[1])) }

// The least is shown: by the densities that fail, by those with nothing stable, and then by aim.
fn rank(tried: Tried) -> (Int, Int, Int) {
  aims = tried.map(found => best(found))
  (
    aims.count(aim => aim > 10),
    aims.count(aim => aim == no_aim),
    aims.filter(aim => aim != no_aim).max() else 0,
  )
}

fn flips(found: Found) -> Bool { found.kind.is_steady and found.aim is :flipped }

// Returns the table's rows for the balances that `keep` accepts, with single spaces.
fn rows_of(tried: Tried, keep: fn(Int, Found) -> Bool) -> List<Text> {
  var rows = List<Text>()
  for index, listed in tried {
    for found in listed.filter(one => keep(index, one)) {
      note = if flips(found) { ", UPSIDE DOWN" } else { "" }
      rows.push(
        "{index + 1}e-10 {found.aim.degrees}.00° 0.00° 0.00° 0.00° +z +x {found.kind.words}{note}"
      )
    }
  }

  rows
}

// Returns the paragraph that starts with `title`, with single spaces, or no lines if there's none.
fn paragraph(text: Str, title: Str) -> List<Text> {
  found = text.split_text("\n\n").first_where(part => part.starts_with(title)) else ""
  found.lines().map(line => line.words().list().join(" "))
}

fn expect_true_report(designs: [Tried]) {
  report = report_on(designs)
  text = report.text()
  ranks = designs.map(rank)
  winner = ranks.find(ranks.sorted()[0]) else panic("it's one of them")
  (shown, passes) = (designs[winner], worst(designs[winner]) <= 10)
  name = "a boom of {winner} m and a trim of 0.5 kg"

  expect report.has_recommendation == passes
  expect text.starts_with("Balances of {name}\n")
  for index, found in shown {
    listed = paragraph(text, "At {index + 1}e-10 kg/m³: {found.size} balance")
    expect listed[0].ends_with(", {found.count(one => one.kind.is_steady)} stable")
    expect listed[2..] == rows_of(shown, (at, _) => at == index)
  }

  var compared: List<Text> = ["boom m trim kg 1e-10 2e-10 verdict stable upside down"]
  for length, tried in designs {
    errors = tried.map(found => if best(found) == no_aim { "none" } else { "{best(found)}.00°" })
    verdict = if worst(tried) > 10 {
      "fails"
    } else if length == winner {
      "recommended"
    } else {
      "passes"
    }

    can_flip = if tried.any(found => found.any(flips)) { "yes" } else { "no" }
    compared.push("{length} 0.5 {errors.join(" ")} {verdict} {can_flip}")
  }

  table = paragraph(text, "Designs tried")
  if designs.size > 1 { expect table[1..] == compared } else { expect table.is_empty() }

  (endorsed, refused) = (paragraph(text, "Recommended"), paragraph(text, "Nothing is recommended"))
  if passes {
    expect refused.is_empty() and endorsed[0] == "Recommended: {name}"
    expect endorsed[1].contains(" within {worst(shown)}.00° ") and endorsed.size == 5
    for index, found in shown {
      expect endorsed[3 + index].starts_with("{index + 1}e-10 {best(found)}.00° ")
    }
  } else {
    expect endorsed.is_empty() and refused.has("The closest is {name}.") == (designs.size > 1)
    for index, found in shown {
      expect refused.any(line => line.starts_with("At {index + 1}e-10 kg/m³, "))
        == (best(found) > 10)
    }
  }

  traps = rows_of(shown, (_, found) => found.kind.is_steady and found.aim.degrees > 10)
  if traps.is_empty() {
    expect text.ends_with("\n\nNo stable balance was found that's upside down or off target.\n")
  } else {
    risk = if shown.any(found => found.any(flips)) { "upside down" } else { "off target" }
    expect paragraph(text, "Warning: it could also settle {risk}.")[2..] == traps
  }
}

test "the report says what the rules give, whatever was found" (designs: Designs) {
  expect_true_report(designs)
}

test "the report is true of every pair of designs that have one stable balance at each density" {
  expect_true_report(List.filled_by(2, _ => {
    [[Found { aim: each(Aim.all), kind: :stable }], [Found { aim: each(Aim.all), kind: :fragile }]]
  }))
}

test "it's true of every pair of designs that have nothing stable at one density" {
  expect_true_report(List.filled_by(2, _ => {
    held: List<Found> = [Found { aim: each(Aim.all), kind: each(Kind.stable, Kind.drifts) }]
    if each(false, true) { [held, []] } else { [[], held] }
  }))
}
