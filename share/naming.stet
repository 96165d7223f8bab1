// What to call a choice in a sentence, where its code and its part's heading aren't beside it.
import unicode
import ./choices { Choice, Code }

pub type Names { by_code: Map<Code, Text> }

// unicode.name_key would add 14 KB more to the front page, to match accents that were typed in two
// ways.
fn key_of(choice: Choice) -> Text { unicode.lower(unicode.trim(choice.details.name)) }

// A tape and a finish may both be called Black, and each then has its part after its name.
pub fn Names.among(listed: [Choice]) -> Names {
  var counts = Map<Text, Int>()
  for choice in listed { counts.get_or_insert(key_of(choice), 0) += 1 }

  by_code = Map.of(listed, choice => {
    name = unicode.trim(choice.details.name)
    is_shared = counts.get(key_of(choice)) != 1
    (choice.code, if is_shared { "{name} ({choice.part.name})" } else { Text(name) })
  })

  Names { by_code }
}

pub fn Names.of(self, code: Code) -> Text {
  @by_code.get(code) else panic("only the listed choices are named")
}

// Gives "A", "A or B" or "A, B or C".
pub fn joined_by(word: Str, names: [Text]) -> Text {
  if names.size < 2 { return names.join("") }
  "{names[..names.size - 1].join(", ")} {word} {names[names.size - 1]}"
}
