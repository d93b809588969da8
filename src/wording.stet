// Balances, designs and numbers, in the words that the report uses.
import printf
import unicode
import ./advice { holds_still }
import ./attitude { Attitude }
import ./description { Design }
import ./excerpt { row_count, rows_in }
import ./geometry { Vector }
import ./outcome { Outcome }
import ./stability { Stability }
import ./study { Balance, Survey }
import ./trial { Trial }

// Up to six digits, with no trailing zeros.
pub fn number(x: F64) -> Text { printf.format_double(x, 'g', 6) }

pub fn degrees(angle: F64) -> Text { "{angle.to_fixed(2)}°" }

pub fn density(kg_m3: F64) -> Text { "{number(kg_m3)} kg/m³" }

pub fn orbit_count(count: Int) -> Text {
  if count == 1 { "1 orbit" } else { "{count} orbits" }
}

pub fn design(choice: Design) -> Text {
  match (choice.boom_length, choice.trim_mass) {
    (some(length), some(mass)) => "a boom of {number(length)} m and a trim of {number(mass)} kg"
    (some(length), none) => "a boom of {number(length)} m"
    (none, some(mass)) => "a trim of {number(mass)} kg"
    (none, none) => "the satellite as described"
  }
}

pub fn stability(verdict: Stability) -> Text {
  claim result.starts_with("stable") == (verdict is :stable | :fragile)

  match verdict {
    :stable => "stable"
    :fragile => "stable until it loses energy"
    :drifts => "drifts"
    :topples => "topples after a 1° nudge"
    :grows(orbits) if orbits < 99 => "doubles in {printf.format_double(orbits, 'g', 2)} orbits"
    :grows(orbits) => "doubles in {orbits.to_fixed(0)} orbits"
  }
}

// Rounds to two places, above -180 and up to 180, so that each angle has one spelling.
fn signed_degrees(angle: F64) -> Text { degrees(180 - (180 - angle.round_to(2)).floor_mod(360)) }

fn yaw_pitch_roll(attitude: Attitude) -> List<Text> {
  (yaw, pitch, roll) = attitude.rotation.to_euler(:zyx)

  // With the nose straight up or down, yaw and roll are the same turn, so it's all shown as yaw.
  is_vertical = pitch.to_degrees().round_to(2).abs() == 90
  angles = if is_vertical { [yaw - roll * pitch.sign(), pitch, 0] } else { [yaw, pitch, roll] }
  angles.map(angle => signed_degrees(angle.to_degrees()))
}

fn nearest_axis(direction: Vector) -> Text {
  axis = direction.dominant_axis()
  sign = if direction.component(axis) < 0 { "-" } else { "+" }
  "{sign}{["x", "y", "z"][axis]}"
}

fn verdict(balance: Balance) -> Text {
  claim result.starts_with("stable") == holds_still(balance)
  claim if holds_still(balance) and balance.aim_error > 90 { result.contains("UPSIDE DOWN") }

  var words = stability(balance.stability)
  if balance.stability.is_stable() and balance.is_upside_down() { words += ", UPSIDE DOWN" }
  if balance.is_family { words += ", one of a family" }
  words
}

// The first `numeric` columns are aligned right.
pub fn indented_table(rows: [List<Text>], numeric: Size) -> Text {
  table = unicode.format_table(rows, List.filled(numeric, unicode.Align.right))
  table.lines().map(line => "  {line}\n").join("")
}

fn balance_row(kg_m3: F64, balance: Balance) -> List<Text> {
  claim result.size == 8
  claim result[0] == number(kg_m3) and result[1] == degrees(balance.aim_error)
  claim result[2..5] == yaw_pitch_roll(balance.attitude) and result[7] == verdict(balance)

  var row: List<Text> = [number(kg_m3), degrees(balance.aim_error)]
  row += yaw_pitch_roll(balance.attitude)
  row += [nearest_axis(balance.attitude.down()), nearest_axis(balance.attitude.ahead())]
  row.push(verdict(balance))
  row
}

pub fn balance_table(surveys: [Survey]) -> Text {
  // There's a row for each balance, and only a heading besides.
  claim any indented_table(cells, _) returned table {
    table == result
      and cells.size == 1 + surveys.sum(survey => survey.balances.size)
      and every survey in surveys {
        every balance in survey.balances { cells.has(balance_row(survey.density, balance)) }
      }
  }

  var rows: List<List<Text>> = [
    ["density", "camera error", "yaw", "pitch", "roll", "down", "ahead", "disturbance"],
  ]

  for survey in surveys {
    for balance in survey.balances { rows.push(balance_row(survey.density, balance)) }
  }

  prove rows.size == 1 + surveys.sum(survey => survey.balances.size)
  prove every survey in surveys {
    every balance in survey.balances { rows.has(balance_row(survey.density, balance)) }
  }

  indented_table(rows, 7)
}

// A table of the balances that are `shown`, and a line that counts the rest of the `whole`.
pub fn short_table(shown: [Survey], whole: [Survey]) -> Text {
  proved require rows_in(shown) <= rows_in(whole)

  // The rows and the count add up to the whole table's rows.
  claim if rows_in(shown) == rows_in(whole) {
    result == balance_table(shown)
  } else {
    result == "{balance_table(shown)}  and {rows_in(whole) - rows_in(shown)} more\n"
  }

  left_out = row_count(whole) - row_count(shown)
  if left_out == 0 { balance_table(shown) } else { "{balance_table(shown)}  and {left_out} more\n" }
}

fn whole_degrees(angle: F64) -> Text { "{angle.round().to_fixed(0)}°" }

fn outcome_words(ending: Outcome) -> Text {
  claim result.starts_with("settles") == (ending is :settles(_, _))
  claim result.starts_with("turns over") == (ending is :turns_over(_))

  match ending {
    :turns_over(orbit) => "turns over in orbit {orbit}"
    :never_settles(_) => "doesn't settle"
    :settles(orbits, _) => "settles after {orbit_count(orbits)}"
  }
}

fn flight_row(kg_m3: F64, index: Size, ending: Outcome) -> List<Text> {
  claim result.size == 5 and result[0] == number(kg_m3) and result[4] == outcome_words(ending)

  (widest, at_end): (Text, Text) = match ending {
    :turns_over(_) => ("-", "-")
    :never_settles(swing) | :settles(_, swing) =>
      (whole_degrees(swing.widest), whole_degrees(swing.at_end))
  }

  [number(kg_m3), "{index + 1}", widest, at_end, outcome_words(ending)]
}

pub fn flight_table(trials: [Trial]) -> Text {
  // There's a row for each flight, and only a heading besides.
  claim any indented_table(cells, _) returned table {
    table == result
      and cells.size == 1 + trials.sum(trial => trial.outcomes.size)
      and every trial in trials {
        every index, ending in trial.outcomes {
          cells.has(flight_row(trial.density, index, ending))
        }
      }
  }

  var rows: List<List<Text>> = [["density", "release", "widest", "at the end", "outcome"]]
  for trial in trials {
    for index, ending in trial.outcomes { rows.push(flight_row(trial.density, index, ending)) }
  }

  prove rows.size == 1 + trials.sum(trial => trial.outcomes.size)
  prove every trial in trials {
    every index, ending in trial.outcomes { rows.has(flight_row(trial.density, index, ending)) }
  }

  indented_table(rows, 4)
}
