expect Combination.parse(" m5-bk - al-NI ")?.order_code() == "M5-BK-AL-NI"
expect Combination.parse(each("", "M5-BK-AL", "M5-BK-AL-NI-X", "M5--AL-NI", "M5-BK-A!-NI")) is none

test "an order code reads back" (combination: Combination) {
  expect Combination.parse(combination.order_code()) == combination
}
