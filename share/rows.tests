import ../src/testing/values { spaces }

expect Combination.parse(" m5-bk - al-NI ")?.order_code() == "M5-BK-AL-NI"
expect Combination.parse(each("", "M5-BK-AL", "M5-BK-AL-NI-X", "M5--AL-NI", "M5-BK-A!-NI")) is none

test "an order code reads back" (combination: Combination) {
  expect Combination.parse(combination.order_code()) == combination
}

// These are written out from Unicode's list.
const dashes = "-\u{2010}\u{2011}\u{2012}\u{2013}\u{2014}\u{2015}\u{2212}"

test "an order code reads back with any dash, and any white space around each code" (
  c: Combination,
) {
  for dash in dashes.chars {
    for space in spaces.chars {
      codes = Part.all.map(part => "{space}{c.code(part).lower_ascii()}{space} ")
      expect Combination.parse(codes.join("{dash}")) == c
    }
  }
}

test "nothing but a dash parts two codes, and no code has a space in it" {
  for number in 0..=0xffff {
    between = Char.of(number) else continue
    is_dash = dashes.contains("{between}")
    expect (Combination.parse("M5{between}BK\u{2013}AL-NI") is not none) == is_dash
  }

  for space in spaces.chars { expect Combination.parse("M{space}5-BK-AL-NI") is none }
}
