// An ordering table, which is all that buyers are ever sent about the range.
import ./choices { Choice, Code }
import ./rows { Combination, Row }

// `choices` describes each code that's in the rows, in the order that they're shown in.
pub data Catalog { choices: List<Choice> = [], rows: List<Row> = [] }

pub fn Catalog.offers(self, combination: Combination) -> Bool {
  @rows.any(row => row.offers(combination))
}

// No combination is in two rows, so none is counted twice.
pub fn combination_count(table_rows: [Row]) -> Int {
  table_rows.sum(row => row.combination_count())
}
