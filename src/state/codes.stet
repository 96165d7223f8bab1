// The codes that have been published, each of which stays with its choice.
part of state

fn Edition.choice(self, code: Code) -> Choice? {
  @catalog.choices.first_where(choice => choice.code == code)
}

spec fn State.edition_has(self, number: Int, code: Code) -> Bool {
  @editions.row(number) is some(edition)
    and any choice in edition.catalog.choices { choice.code == code }
}

// The choice that has this code in the last edition to have it, if any has.
pub fn State.last_published(self, code: Code) -> Choice? {
  claim match result {
    none => every number: Int { not @edition_has(number, code) }
    some(choice) => choice.code == code and any number: Int {
      @editions.row(number) is some(edition)
        and edition.catalog.choices.has(choice)
        and every later: Int { later <= number or not @edition_has(later, code) }
    }
  }

  number = try @editions.all_with_key(it => it.code, code).reversed().limit(1).keys().first()
  @editions.read(number, edition => edition.choice(code)) else never
}

// This steps from one code to the next in the index, so more editions don't make it slower.
pub fn State.published_codes(self) -> List<Code> {
  var codes = List<Code>()
  loop {
    next = @editions.all_by(it => it.code).after(codes.last()).limit(1).map(row => row.walk_key())
    if next.is_empty() { return codes }
    codes.append(next)
  }
}

// A choice that's new since the `earlier` draft can only have a published code if it's the very
// choice that was published, and is back as drafting.
fn State.may_have_its_code(self, entry: Entry, earlier: Rulebook) -> Bool {
  if earlier.has(entry.choice.part, entry.choice.code) { return true }
  choice = @last_published(entry.choice.code) else return true
  entry == Entry { choice, is_ready: false }
}
