// The plant's private draft, from which each edition is made.
import calls
import ../share/choices { Choice, Code, Details, max_choices_per_part, Part }
import ../share/clashes { Clashes, Pair, Reason }
import ../share/naming { name_key, Names }

// A choice stays out of every edition until it's marked ready.
pub data Entry { choice: Choice, is_ready: Bool = false }

// The entries are in the order that they're shown in.
pub data Rulebook { entries: List<Entry> = [], clashes: Clashes = Map() }
  where has_sound_entries(entries)

fn has_sound_entries(entries: [Entry]) -> Bool {
  entries.all(entry => {
    entries.count(other => other.choice.code == entry.choice.code) == 1
      and entries.count(other => other.choice.part == entry.choice.part) <= max_choices_per_part
  })
}

pub fn Rulebook.find(self, code: Code) -> Int? {
  @entries.find_where(entry => entry.choice.code == code)
}

pub fn Rulebook.has(self, part: Part, code: Code) -> Bool {
  @entries.any(entry => entry.choice.part == part and entry.choice.code == code)
}

fn Rulebook.position(self, code: Code) -> Int {
  @find(code) else fail calls.not_found("Someone has deleted the choice {code}.")
}

pub fn Rulebook.entry(self, code: Code) -> Entry { @entries[@position(code)] }

pub fn Rulebook.names(self) -> Names { Names.among(@entries.map(entry => entry.choice)) }

// ## Choices

pub fn Rulebook.add(edit self, take choice: Choice) {
  claim @has_no_new_twins(old self)

  if @entries.count(entry => entry.choice.part == choice.part) >= max_choices_per_part {
    fail calls.invalid("A part can have up to {max_choices_per_part} choices. Delete one first.")
  }

  if @find(choice.code) is some(at) {
    holder = @entries[at].choice.details.name
    fail calls.invalid("{choice.code} is already the code for {holder}.", field: "code")
  }

  @check_name_is_free(choice)
  @entries.push(Entry { choice })
}

pub fn Rulebook.describe(edit self, code: Code, take details: Details) {
  claim @has_no_new_twins(old self)

  at = @position(code)
  choice = new_choice(code, @entries[at].choice.part, details)

  // An earlier release may have let in its twin, and that mustn't stop other edits.
  if choice.details.name != @entries[at].choice.details.name { @check_name_is_free(choice) }
  @entries[at].choice = choice
}

pub fn new_choice(code: Code, part: Part, take details: Details) -> Choice {
  if details.look.part != part { fail calls.invalid("That picture is for another part.") }
  Choice { code, part, details }
}

fn are_twins(one: Choice, other: Choice) -> Bool {
  one.part == other.part and one.code != other.code and name_key(one) == name_key(other)
}

fn Rulebook.check_name_is_free(self, choice: Choice) {
  claim fails == any entry in @entries { are_twins(choice, entry.choice) }

  for Entry { choice: other, .. } in @entries {
    if are_twins(choice, other) {
      fail calls.invalid("{other.code} already has that name.", field: "name")
    }
  }
}

// Whether two choices of one part only have the same name if both had theirs in `earlier`.
pub fn Rulebook.has_no_new_twins(self, earlier: Rulebook) -> Bool {
  @entries.all(entry => {
    earlier.has_as_named(entry.choice)
      or not @entries.any(other => are_twins(entry.choice, other.choice))
  })
}

fn Rulebook.has_as_named(self, choice: Choice) -> Bool {
  @entries.any(entry => {
    entry.choice.code == choice.code
      and entry.choice.part == choice.part
      and entry.choice.details.name == choice.details.name
  })
}

pub fn Rulebook.set_ready(edit self, code: Code, is_ready: Bool) {
  claim @has_no_new_twins(old self)
  claim if succeeds {
    every entry in @entries { entry.choice.code != code or entry.is_ready == is_ready }
  }

  at = @position(code)
  @entries[at].is_ready = is_ready
}

// Puts the choice just before another, or else last.
pub fn Rulebook.move(edit self, code: Code, before: Code?) {
  claim identical(@clashes, old @clashes) and @has_no_new_twins(old self)
  claim if succeeds { is_permutation(@entries, old @entries) }

  moved = @entries.remove(@position(code))
  place = if before is some(next) { @find(next) } else { none }
  @entries.insert(place else @entries.size, moved)
}

// Its clashes go too, or they would come back with the next choice to be given its code.
pub fn Rulebook.delete(edit self, code: Code) {
  claim if succeeds {
    every entry in @entries { entry.choice.code != code }
  }

  claim if succeeds {
    every pair: Pair {
      @clashes.has(pair) == ((old @clashes).has(pair) and not pair.has(code))
    }
  }

  _ = @entries.remove(@position(code))
  @clashes.retain((pair, _) => not pair.has(code))
}

// ## Clashes

// A pair that already clashes keeps its reason.
pub fn Rulebook.forbid(edit self, pair: Pair) {
  if @entry(pair.first).choice.part == @entry(pair.second).choice.part {
    fail calls.invalid("A zipper has one choice for each part, so those two never meet.")
  }

  if not @clashes.has(pair) { @clashes[pair] = "" }
}

pub fn Rulebook.allow(edit self, pair: Pair) {
  claim every other: Pair {
    @clashes.has(other) == ((old @clashes).has(other) and other != pair)
  }

  @clashes.retain((other, _) => other != pair)
}

pub fn Rulebook.reason(self, pair: Pair) -> Reason {
  @clashes.get(pair) else fail calls.not_found("Those two no longer clash.")
}

pub fn Rulebook.explain(edit self, pair: Pair, take reason: Reason) {
  _ = @reason(pair)
  @clashes[pair] = reason
}
