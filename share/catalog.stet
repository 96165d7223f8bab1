// An ordering table, which is all that buyers are ever sent about the range.
import ./choices { Choice, Code, Part }
import ./rows { Combination, every_way_has_the_offered, none_repeats, Row, times_offered }

// `choices` describes each code that's in the rows, in the order that they're shown in.
pub data Catalog { choices: List<Choice> = [], rows: List<Row> = [] }

pub fn Catalog.offers(self, combination: Combination) -> Bool {
  claim result == (times_offered(@rows, combination) > 0)

  @rows.any(row => row.offers(combination))
}

pub fn Catalog.combinations(self) -> List<Combination> {
  claim every c: Combination { result.has(c) == (times_offered(@rows, c) > 0) }
  claim result == zippers_of(@rows)

  var listed = List<Combination>()
  for row in @rows { listed.append(row.combinations()) }

  listed
}

pub fn Catalog.choice(self, part: Part, code: Code) -> Choice? {
  @choices.first_where(choice => choice.part == part and choice.code == code)
}

pub fn Catalog.choices_in(self, row: Row, part: Part) -> List<Choice> {
  @choices.filter(choice => row.cell(part).has(choice.code))
}

// The list that every count of zippers is claimed to count.
pub spec fn zippers_of(table_rows: [Row]) -> List<Combination> {
  table_rows.flat_map(row => row.every_way())
}

// So a table that offers each of its zippers once counts each of them once, and counts no other.
pub proof fn each_is_listed_as_offered(table_rows: [Row], c: Combination) {
  claim zippers_of(table_rows).has(c) == (times_offered(table_rows, c) > 0)
  claim if none_repeats(table_rows) {
    zippers_of(table_rows).count_of(c) == times_offered(table_rows, c)
  }

  last = table_rows.last() else return
  each_is_listed_as_offered(table_rows[..table_rows.size - 1], c)
  every_way_has_the_offered(last, c)
}

pub fn combination_count(table_rows: [Row]) -> Int {
  claim result == zippers_of(table_rows).size

  table_rows.sum(row => row.combination_count())
}
