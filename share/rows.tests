expect Combination.parse(" m5-bk - al-NI ")?.order_code() == "M5-BK-AL-NI"
expect Combination.parse(each("", "M5-BK-AL", "M5-BK-AL-NI-X", "M5--AL-NI", "M5-BK-A!-NI")) is none

test "an order code reads back" (combination: Combination) {
  expect Combination.parse(combination.order_code()) == combination
}

// These are written out from Unicode's lists.
const dashes = "-\u{2010}\u{2011}\u{2012}\u{2013}\u{2014}\u{2015}\u{2212}"

pub const spaces =
  "\t\n\u{b}\u{c}\r \u{85}\u{a0}\u{1680}\u{2000}\u{2001}\u{2002}\u{2003}\u{2004}\u{2005}"
    + "\u{2006}\u{2007}\u{2008}\u{2009}\u{200a}\u{2028}\u{2029}\u{202f}\u{205f}\u{3000}"

test "an order code reads back with any dash, and any white space around each code" (
  c: Combination,
) {
  for dash in dashes.chars {
    for space in spaces.chars {
      codes = Part.all.map(part => "{space}{c.code(part).lower_ascii()}{space} ")
      expect Combination.parse(codes.join("{dash}")) == c
    }
  }
}

test "nothing but a dash parts two codes, and no code has a space in it" {
  for number in 0..=0xffff {
    between = Char.of(number) else continue
    is_dash = dashes.contains("{between}")
    expect (Combination.parse("M5{between}BK\u{2013}AL-NI") is not none) == is_dash
  }

  for space in spaces.chars { expect Combination.parse("M{space}5-BK-AL-NI") is none }
}
