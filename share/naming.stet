// What to call a choice in a sentence, where its code and its part's heading aren't beside it.
import unicode
import ./choices { Choice, Code, Part }

pub type Names { by_code: Map<Code, Text> }

// unicode.name_key would add 14 KB more to the front page, to match accents that were typed in two
// ways.
fn key_of(choice: Choice) -> Text { unicode.lower(unicode.trim(choice.details.name)) }

// A tape and a finish may both be called Black, and each then has its part after its name. The
// choices `beside` aren't named, but a reader could take one of the listed for them.
pub fn Names.among(listed: [Choice], beside: [Choice] = []) -> Names {
  taken = Set.of((listed + beside).map(choice => (choice.part, key_of(choice))))
  by_code = Map.of(listed, choice => {
    (name, key) = (unicode.trim(choice.details.name), key_of(choice))
    is_shared = Part.all.any(part => part != choice.part and taken.has((part, key)))
    (choice.code, if is_shared { "{name} ({choice.part.name})" } else { Text(name) })
  })

  Names { by_code }
}

pub fn Names.of(self, code: Code) -> Text {
  @by_code.get(code) else panic("only the listed choices are named")
}

// Gives "A", "A or B" or "A, B or C".
pub fn joined_by(word: Str, names: [Text]) -> Text {
  if names.size < 2 { return names.join("") }
  "{names[..names.size - 1].join(", ")} {word} {names[names.size - 1]}"
}
