// Combinations, and the rows of a table that offer them.
part proofs/rows

import unicode
import ./choices { Code, Part }

pub data Combination { teeth: Code, tape: Code, slider: Code, finish: Code }

pub fn Combination.code(self, part: Part) -> Code {
  match part {
    :teeth => @teeth
    :tape => @tape
    :slider => @slider
    :finish => @finish
  }
}

pub fn Combination.order_code(self) -> Text { "{@teeth}-{@tape}-{@slider}-{@finish}" }

// Reads an order code as a person might type it, or paste it from a word processor.
pub fn Combination.parse(order_code: Str) -> Combination? {
  words = unicode.split_where(order_code, c => c is '-' | '\u{2010}'..='\u{2015}' | '\u{2212}')
  [teeth, tape, slider, finish] =
    words.map(word => Code.of(unicode.trim(word).upper_ascii())) else return none
  Combination { teeth: try teeth, tape: try tape, slider: try slider, finish: try finish }
}

// A row offers every way of taking one choice from each of its four cells.
pub data Row { teeth: List<Code>, tape: List<Code>, slider: List<Code>, finish: List<Code> }

pub fn Row.offers(self, combination: Combination) -> Bool {
  @teeth.has(combination.teeth)
    and @tape.has(combination.tape)
    and @slider.has(combination.slider)
    and @finish.has(combination.finish)
}

pub fn Row.cell(self, part: Part) -> [Code] {
  match part {
    :teeth => @teeth
    :tape => @tape
    :slider => @slider
    :finish => @finish
  }
}

pub fn Row.with_cell(take self, part: Part, take codes: List<Code>) -> Row {
  match part {
    :teeth => Row { ..self, teeth: codes }
    :tape => Row { ..self, tape: codes }
    :slider => Row { ..self, slider: codes }
    :finish => Row { ..self, finish: codes }
  }
}

pub spec fn Row.is_within(self, whole: Row) -> Bool {
  every part: Part {
    every code in @cell(part) { whole.cell(part).has(code) }
  }
}

pub fn Row.is_empty(self) -> Bool {
  @teeth.is_empty() or @tape.is_empty() or @slider.is_empty() or @finish.is_empty()
}

// What the claims count. It takes each code of a cell in turn, even one that's repeated.
pub spec fn Row.every_way(self) -> List<Combination> {
  @teeth.flat_map(teeth => with_one(self, teeth))
}

spec fn with_one(row: Row, teeth: Code) -> List<Combination> {
  row.tape.flat_map(tape => with_two(row, teeth, tape))
}

spec fn with_two(row: Row, teeth: Code, tape: Code) -> List<Combination> {
  row.slider.flat_map(slider => with_three(row, teeth, tape, slider))
}

spec fn with_three(row: Row, teeth: Code, tape: Code, slider: Code) -> List<Combination> {
  row.finish.map(finish => Combination { teeth, tape, slider, finish })
}

pub fn Row.combination_count(self) -> Int {
  claim result == @every_way().size

  proof counts_multiply(self, (_, _) => true, _ => true)
  @teeth.size * @tape.size * @slider.size * @finish.size
}

pub fn Row.combinations(self) -> List<Combination> {
  claim result == @every_way()
  claim every combination: Combination { result.has(combination) == @offers(combination) }

  prove every c: Combination { @every_way().has(c) == @offers(c) } by {
    every_way_has_the_offered(self, c)
  }

  @teeth.flat_map(teeth => @tape.flat_map(tape => {
    @slider.flat_map(slider => @finish.map(finish => Combination { teeth, tape, slider, finish }))
  }))
}

pub fn times_offered(rows: [Row], combination: Combination) -> Int {
  rows.count(row => row.offers(combination))
}

pub spec fn once_if(condition: Bool) -> Int {
  if condition { 1 } else { 0 }
}

pub spec fn all_within(rows: [Row], whole: Row) -> Bool {
  every row in rows { row.is_within(whole) }
}

// A code that was twice in a cell would be printed twice, and its zippers counted twice.
pub spec fn Row.has_no_repeats(self) -> Bool {
  every code: Code {
    @teeth.count_of(code) <= 1
      and @tape.count_of(code) <= 1
      and @slider.count_of(code) <= 1
      and @finish.count_of(code) <= 1
  }
}

// No cell is empty, and none has a code twice.
pub spec fn Row.is_tidy(self) -> Bool { not @is_empty() and @has_no_repeats() }

pub spec fn all_tidy(rows: [Row]) -> Bool {
  every row in rows { row.is_tidy() }
}

pub spec fn none_repeats(rows: [Row]) -> Bool {
  every row in rows { row.has_no_repeats() }
}
