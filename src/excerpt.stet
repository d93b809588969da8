// Which balances get a row when `--rows` shortens a table.
import ./study { Survey }

pub const most_rows = 1000

pub type RowLimit = Int where 1 <= it <= most_rows

pub fn row_count(surveys: [Survey]) -> Int { surveys.sum(survey => survey.balances.size) }

pub fn of_list(survey: Survey, limit: RowLimit?) -> Survey {
  rows = limit else return survey
  Survey { density: survey.density, balances: survey.balances.first_items(rows) }
}

// The limit is for all the densities together. An upside-down balance keeps its row even past the
// limit, since those are always reported.
pub fn of_warning(traps: [Survey], limit: RowLimit?) -> List<Survey> {
  rows = limit else return copy traps
  var shown = List<Survey>(), room: Size = rows
  for survey in traps {
    first = survey.balances.first_items(room)
    flipped = survey.balances[first.size..].filter(balance => balance.is_upside_down())
    shown.push(Survey { density: survey.density, balances: first + flipped })
    room -= first.size
  }

  shown
}
