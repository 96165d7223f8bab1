// The part of the draft that a table is made from. It has no room for a choice that's still being
// drafted, or for a reason, so nothing that's done with it can give those away.
import ../share/choices { Choice, Code, Part }
import ../share/clashes { Clashes, Pair }
import ./rulebook { Rulebook }

// The pairs are in the order of the choices, and not in the order that staff crossed them out.
pub data Ready { choices: List<Choice>, clashing: List<Pair> }

pub spec fn Ready.has(self, part: Part, code: Code) -> Bool {
  any choice in @choices { choice.part == part and choice.code == code }
}

pub spec fn Ready.has_distinct_codes(self) -> Bool {
  every code: Code { @choices.count(choice => choice.code == code) <= 1 }
}

pub fn Ready.of(book: Rulebook) -> Ready {
  claim every choice: Choice {
    result.choices.has(choice)
      == any entry in book.entries { entry.is_ready and entry.choice == choice }
  }

  claim result.has_distinct_codes()
  claim every one in result.choices {
    every other in result.choices {
      result.clashing.has(Pair(one.code, other.code))
        == book.clashes.has(Pair(one.code, other.code))
    }
  }

  listed = ready_choices(book)
  prove every code: Code { book.entries.count(entry => entry.choice.code == code) <= 1 }
  Ready { clashing: all_pairs(listed).filter(pair => book.clashes.has(pair)), choices: listed }
}

fn ready_choices(book: Rulebook) -> List<Choice> {
  book.entries.filter(entry => entry.is_ready).map(entry => entry.choice)
}

fn all_pairs(listed: [Choice]) -> List<Pair> {
  claim every one in listed {
    every other in listed { result.has(Pair(one.code, other.code)) }
  }

  claim every pair in result {
    any one in listed {
      any other in listed { pair == Pair(one.code, other.code) }
    }
  }

  listed.flat_map(one => listed.map(other => Pair(one.code, other.code)))
}

pub fn Ready.codes(self, part: Part) -> List<Code> {
  claim every code: Code { result.has(code) == @has(part, code) }
  claim every code: Code {
    result.count_of(code) <= @choices.count(choice => choice.code == code)
  }

  @choices.filter(choice => choice.part == part).map(choice => choice.code).sorted()
}

pub fn Ready.clashes(self) -> Clashes {
  claim every pair: Pair { result.has(pair) == @clashing.has(pair) }

  Map.of(@clashing, pair => (pair, ""))
}

// Two drafts may differ in the choices that are still being drafted, in the clashes that those
// have, and in the reasons for any clash.
pub spec fn differ_only_in_secrets(a: Rulebook, b: Rulebook) -> Bool {
  a.entries.filter(entry => entry.is_ready) == b.entries.filter(entry => entry.is_ready)
    and every one in a.entries {
      every other in a.entries {
        if one.is_ready and other.is_ready {
          a.clashes.has(Pair(one.choice.code, other.choice.code))
            == b.clashes.has(Pair(one.choice.code, other.choice.code))
        }
      }
    }
}

pub proof fn secrets_are_left_out(a: Rulebook, b: Rulebook) {
  require differ_only_in_secrets(a, b)
  claim Ready.of(a) == Ready.of(b)

  filter_same(all_pairs(ready_choices(a)), pair => a.clashes.has(pair), pair => b.clashes.has(pair))
}
