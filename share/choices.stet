// The four parts of a zipper, and the choices that a plant offers for each.

pub table Part | label: Str {
  teeth        | "Teeth"
  tape         | "Tape"
  slider       | "Slider"
  finish       | "Finish"
}

pub const max_choices_per_part = 12

// Buyers order by codes, so a code is also what identifies a choice from one edition to the next.
pub type Code = Text
  where 1 <= it.size <= 6 and it.bytes.all(c => c is 'A'..='Z' | '0'..='9'),
    "Enter a code of 1 to 6 capital letters or digits."

pub type ChoiceName = Text
  where not it.is_blank() and it.char_count() <= 40, "Enter a name of up to 40 characters."

pub type Description = Text where it.char_count() <= 120, "Keep it to 120 characters."

// How a choice is drawn. Teeth and sliders have a shape, and tapes and finishes have a color.
pub table Look | part: Part | label: Str       | color: Literal {
  coil         | :teeth     | "Coil"           | "currentColor"
  molded       | :teeth     | "Molded"         | "currentColor"
  metal        | :teeth     | "Metal"          | "currentColor"
  concealed    | :teeth     | "Concealed"      | "currentColor"
  black        | :tape      | "Black"          | "#26272b"
  gray         | :tape      | "Gray"           | "#7d838c"
  white        | :tape      | "White"          | "#f1f0ec"
  natural      | :tape      | "Natural"        | "#dccba5"
  brown        | :tape      | "Brown"          | "#6b4a32"
  red          | :tape      | "Red"            | "#b3312c"
  orange       | :tape      | "Orange"         | "#ee7623"
  yellow       | :tape      | "Yellow"         | "#e9c731"
  green        | :tape      | "Green"          | "#566b3c"
  teal         | :tape      | "Teal"           | "#1f6f78"
  navy         | :tape      | "Navy"           | "#25386b"
  purple       | :tape      | "Purple"         | "#664189"
  bar_pull     | :slider    | "Bar pull"       | "currentColor"
  ring_pull    | :slider    | "Ring pull"      | "currentColor"
  drop_pull    | :slider    | "Teardrop pull"  | "currentColor"
  cord_pull    | :slider    | "Cord pull"      | "currentColor"
  two_way      | :slider    | "Two sliders"    | "currentColor"
  silver       | :finish    | "Silver"         | "#c9ced6"
  gold         | :finish    | "Gold"           | "#dcb04a"
  bronze       | :finish    | "Bronze"         | "#9a7b45"
  copper       | :finish    | "Copper"         | "#c4795a"
  gunmetal     | :finish    | "Gunmetal"       | "#666c76"
  jet          | :finish    | "Jet black"      | "#35363b"
  matching     | :finish    | "Match the tape" | "currentColor"
}

// What buyers read about a choice, which staff can edit.
pub data Details { name: ChoiceName, description: Description = "", look: Look }

pub data Choice { key code: Code, part: Part, details: Details }
  where details.look.part == part, "That picture is for another part."
