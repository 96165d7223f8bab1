// Which edition is in force, and which is upcoming.
part of state

pub spec fn State.is_newest(self, number: Int) -> Bool {
  @editions.row(number) is not none
    and every other: Int { other <= number or @editions.row(other) is none }
}

pub fn State.stage(self, number: Int, now: Moment) -> Stage {
  @announcements.get(number)?.stage_at(now) else :started
}

// Whether this edition is in force, or ever was. This says it apart from the code that finds out.
pub spec fn State.has_started(self, number: Int, now: Moment) -> Bool {
  @editions.row(number) is not none and match @announcements.row(number) {
    none => true
    some(announced) => announced.stage is :started
      or (announced.stage is not :cancelled and now >= announced.starts_on.start_of_day())
  }
}

pub spec fn State.is_in_force(self, number: Int, now: Moment) -> Bool {
  @has_started(number, now) and every other: Int { other <= number or not @has_started(other, now) }
}

pub proof fn just_one_is_in_force(db: State, now: Moment) {
  require db.is_valid() and db.editions.size() > 0
  claim every number: Int {
    db.is_in_force(number, now) == (number == db.number_in_force(now))
  }
}

// The newest edition that has started, among those up to number `last`.
pub fn State.last_started(self, last: Int, now: Moment) -> Int? {
  for number in reverse 1..=last {
    if @stage(number, now) is :started { return number }
  }

  none
}

// This is 0 until something is published.
pub fn State.number_in_force(self, now: Moment) -> Int {
  claim 0 <= result <= @editions.size()
  claim if @is_valid() and @editions.size() > 0 { @is_in_force(result, now) }

  @last_started(@editions.size(), now) else 0
}

// This is empty until something is published.
pub fn State.table_in_force(self, now: Moment) -> Catalog {
  claim every number: Int {
    if @is_valid() and @is_in_force(number, now) { @editions.row(number)?.catalog == result }
  }

  claim if @editions.size() == 0 { result == Catalog {} }

  @editions.get(@number_in_force(now))?.catalog else Catalog {}
}

pub spec fn State.is_upcoming(self, number: Int, now: Moment) -> Bool {
  @announcements.row(number) is some(announced)
    and announced.stage is :upcoming
    and now < announced.starts_on.start_of_day()
}

pub fn State.upcoming(self, now: Moment) -> Upcoming? {
  claim if @is_valid() {
    every number: Int { @is_upcoming(number, now) == (result?.number == number) }
  }

  claim if result is some(next) {
    @editions.row(next.number)?.catalog == next.catalog
      and @announcements.row(next.number)?.starts_on == next.starts_on
  }

  number = @editions.size()
  announced = try @announcements.get(number)
  if announced.stage_at(now) is not :upcoming { return none }
  catalog = @editions.read(number, edition => copy edition.catalog)
    else panic("only an edition is announced")
  Upcoming { number, starts_on: announced.starts_on, catalog }
}

pub fn State.offer_at(self, now: Moment) -> Offer {
  Offer { in_force: @table_in_force(now), upcoming: @upcoming(now) }
}
