// How the saved editions and their announcements are numbered, which the proofs about the edition
// in force rest on.
part of state

// `State.invariants` keeps this true.
pub spec fn State.is_valid(self) -> Bool { @has_no_gaps() and @announcements_fit() }

spec fn State.has_no_gaps(self) -> Bool {
  every number: Int {
    (@editions.row(number) is not none) == (1 <= number <= @editions.size())
  }
}

// The first edition starts at once, and only the newest can be upcoming.
spec fn State.announcements_fit(self) -> Bool {
  every number: Int {
    if @announcements.row(number) is some(announced) {
      2 <= number <= @editions.size()
        and (announced.stage is not :upcoming or number == @editions.size())
    }
  }
}

pub proof fn new_state_is_valid() { claim State {}.is_valid() }

fn State.is_numbered_in_order(self) -> Bool {
  claim if result { @has_no_gaps() }

  numbers = @editions.all().keys()
  for at, number in numbers {
    if number != at + 1 { return false }
  }

  prove every number in 1..=numbers.size { numbers[number - 1] == number }
  true
}

fn State.are_announcements_in_place(self) -> Bool {
  claim if result { @announcements_fit() }

  newest = @editions.size()
  for (number, announced) in @announcements.all().to_list() {
    if not (2 <= number <= newest) { return false }
    if announced.stage is :upcoming and number != newest { return false }
  }

  true
}
