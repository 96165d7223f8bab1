// Puts lists of things into words.

// Gives "A", "A or B" or "A, B or C".
pub fn joined_by(word: Str, names: [Text]) -> Text {
  if names.size < 2 { return names.join("") }
  "{names[..names.size - 1].join(", ")} {word} {names[names.size - 1]}"
}
