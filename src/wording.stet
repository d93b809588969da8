// Balances, designs and numbers, in the words that the report uses.
import printf
import unicode
import ./attitude { Attitude }
import ./description { Design }
import ./geometry { Vector }
import ./stability { Stability }
import ./study { Balance }

// Up to six digits, with no trailing zeros.
pub fn number(x: F64) -> Text { printf.format_double(x, 'g', 6) }

pub fn degrees(angle: F64) -> Text { "{angle.to_fixed(2)}°" }

pub fn density(kg_m3: F64) -> Text { "{number(kg_m3)} kg/m³" }

pub fn design(choice: Design) -> Text {
  match (choice.boom_length, choice.trim_mass) {
    (some(length), some(mass)) => "a boom of {number(length)} m and a trim of {number(mass)} kg"
    (some(length), none) => "a boom of {number(length)} m"
    (none, some(mass)) => "a trim of {number(mass)} kg"
    (none, none) => "the satellite as described"
  }
}

pub fn stability(verdict: Stability) -> Text {
  match verdict {
    :stable => "stable"
    :fragile => "stable until it loses energy"
    :drifts => "drifts"
    :topples => "topples after a 1° nudge"
    :grows(orbits) if orbits < 99 => "doubles in {printf.format_double(orbits, 'g', 2)} orbits"
    :grows(orbits) => "doubles in {orbits.to_fixed(0)} orbits"
  }
}

// Rounds to two places, above -180 and up to 180, so that each angle has one spelling.
fn signed_degrees(angle: F64) -> Text { degrees(180 - (180 - angle.round_to(2)).floor_mod(360)) }

fn yaw_pitch_roll(attitude: Attitude) -> List<Text> {
  (yaw, pitch, roll) = attitude.rotation.to_euler(:zyx)

  // With the nose straight up or down, yaw and roll are the same turn, so it's all shown as yaw.
  is_vertical = pitch.to_degrees().round_to(2).abs() == 90
  angles = if is_vertical { [yaw - roll * pitch.sign(), pitch, 0] } else { [yaw, pitch, roll] }
  angles.map(angle => signed_degrees(angle.to_degrees()))
}

fn nearest_axis(direction: Vector) -> Text {
  axis = direction.dominant_axis()
  sign = if direction.component(axis) < 0 { "-" } else { "+" }
  "{sign}{["x", "y", "z"][axis]}"
}

fn verdict(balance: Balance) -> Text {
  var words = stability(balance.stability)
  if balance.stability.is_stable() and balance.is_upside_down() { words += ", UPSIDE DOWN" }
  if balance.is_family { words += ", one of a family" }
  words
}

// The first `numeric` columns are aligned right.
pub fn indented_table(rows: [List<Text>], numeric: Size) -> Text {
  table = unicode.format_table(rows, List.filled(numeric, unicode.Align.right))
  table.lines().map(line => "  {line}\n").join("")
}

// Each row is a density and a balance at it.
pub fn balance_table(found: [(F64, Balance)]) -> Text {
  var rows: List<List<Text>> = [
    ["density", "camera error", "yaw", "pitch", "roll", "down", "ahead", "disturbance"],
  ]

  for (kg_m3, balance) in found {
    var row: List<Text> = [number(kg_m3), degrees(balance.aim_error)]
    row += yaw_pitch_roll(balance.attitude)
    row += [nearest_axis(balance.attitude.down()), nearest_axis(balance.attitude.ahead())]
    row.push(verdict(balance))
    rows.push(row)
  }

  indented_table(rows, 7)
}
