// An ordering table, which is all that buyers are ever sent about the range.
import ./choices { Choice, Code, Part }
import ./rows { Combination, Row, times_offered }

// `choices` describes each code that's in the rows, in the order that they're shown in.
pub data Catalog { choices: List<Choice> = [], rows: List<Row> = [] }

pub fn Catalog.offers(self, combination: Combination) -> Bool {
  claim result == (times_offered(@rows, combination) > 0)

  @rows.any(row => row.offers(combination))
}

pub fn Catalog.combinations(self) -> List<Combination> {
  claim every c: Combination { result.has(c) == (times_offered(@rows, c) > 0) }

  var listed = List<Combination>()
  for row in @rows { listed.append(row.combinations()) }

  listed
}

pub fn Catalog.choice(self, part: Part, code: Code) -> Choice? {
  @choices.first_where(choice => choice.part == part and choice.code == code)
}

pub fn Catalog.choices_in(self, row: Row, part: Part) -> List<Choice> {
  @choices.filter(choice => row.cell(part).has(choice.code))
}

// No combination is in two rows, so none is counted twice.
pub fn combination_count(table_rows: [Row]) -> Int {
  table_rows.sum(row => row.combination_count())
}
