// Which balances get a row when `--rows` shortens a table.
import ./study { Survey }

pub const most_rows = 1000

pub type RowLimit = Int where 1 <= it <= most_rows

pub fn row_count(surveys: [Survey]) -> Int { surveys.sum(survey => survey.balances.size) }

pub fn of_list(survey: Survey, limit: RowLimit?) -> Survey {
  rows = limit else return survey
  Survey { density: survey.density, balances: survey.balances.first_items(rows) }
}
