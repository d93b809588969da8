// Which balances get a row when `--rows` shortens a table.
import ./study { Survey }

pub const most_rows = 1000

pub type RowLimit = Int where 1 <= it <= most_rows

pub spec fn rows_in(surveys: [Survey]) -> Int { surveys.sum(survey => survey.balances.size) }

pub fn row_count(surveys: [Survey]) -> Int { surveys.sum(survey => survey.balances.size) }

// How many of a survey's rows are within the limit, in a table that has `above` rows before them.
spec fn rows_within(limit: RowLimit?, above: Int, survey: Survey) -> Int {
  size = survey.balances.size
  if limit is some(rows) { min(max(rows - above, 0), size) } else { size }
}

pub fn of_list(survey: Survey, limit: RowLimit?) -> Survey {
  claim identical(result.density, survey.density)
  claim identical(result.balances, survey.balances[..rows_within(limit, 0, survey)])

  rows = limit else return survey
  Survey { density: survey.density, balances: survey.balances.first_items(rows) }
}

// The limit is for all the densities together. An upside-down balance keeps its row even past the
// limit, since those are always reported.
pub fn of_warning(traps: [Survey], limit: RowLimit?) -> List<Survey> {
  claim result.size == traps.size and rows_in(result) <= rows_in(traps)
  claim every i, survey in traps {
    cut = rows_within(limit, rows_in(traps[..i]), survey)
    identical(result[i].density, survey.density)
      and identical(
        result[i].balances,
        survey.balances[..cut] + survey.balances[cut..].filter(balance => balance.aim_error > 90),
      )
  }

  // The harm: a short report hides a way that the satellite can settle upside down.
  claim every i, survey in traps {
    every balance in survey.balances {
      if balance.aim_error > 90 {
        any kept in result[i].balances { identical(kept, balance) }
      }
    }
  }

  rows = limit else return copy traps
  var shown = List<Survey>(), room: Size = rows
  for index, survey in traps {
    invariant room == max(rows - rows_in(traps[..index]), 0)

    first = survey.balances.first_items(room)
    flipped = survey.balances[first.size..].filter(balance => balance.is_upside_down())
    shown.push(Survey { density: survey.density, balances: first + flipped })
    room -= first.size
  }

  shown
}
