// Which names are the same, and what to call a choice in a sentence, where its part's heading isn't
// beside it.
import unicode
import ./choices { Choice, Code, Part }

pub fn single_spaced(words: Str) -> Text { unicode.words(words).join(" ") }

// Two names are the same if they differ only in case, in how an accent is typed, or in spacing.
pub fn name_key(choice: Choice) -> Text { unicode.name_key(single_spaced(choice.details.name)) }

pub type Names { by_code: Map<Code, Text> }

// A tape and a finish may both be called Black, and each then has its part after its name. The
// choices `beside` aren't named, but a reader could take one of the listed for them.
pub fn Names.among(listed: [Choice], beside: [Choice] = []) -> Names {
  taken = Set.of((listed + beside).map(choice => (choice.part, name_key(choice))))
  by_code = Map.of(listed, choice => {
    (name, key) = (single_spaced(choice.details.name), name_key(choice))
    is_shared = Part.all.any(part => part != choice.part and taken.has((part, key)))
    (choice.code, if is_shared { "{name} ({choice.part.name})" } else { name })
  })

  Names { by_code }
}

pub fn Names.of(self, code: Code) -> Text {
  @by_code.get(code) else panic("only the listed choices are named")
}
