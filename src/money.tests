test "a line is rounded once, and half a cent goes up" {
  expect extend(1, 120, 142.5) == 1_710_000
  expect extend(1, 1, 0.005) == 1
  expect extend(1, 1, 0.0049) == 0
  expect extend(1.05, 3, 0.335) == 106
  expect extend(1000, 0.0001, 0.05) == 1
}

test "the largest line is exact" {
  expect amount_text(extend(99_999_999.9999, 999_999_999.9999, 999_999_999.9999))
    == "99,999,999,999,880,000,000,000,021.00"
}

test "numbers are written for people" {
  expect amount_text(123_456_705) == "1,234,567.05"
  expect [-5, 0, 100_000].map(cents => difference_text(cents)) == ["-0.05", "0.00", "+1,000.00"]
  expect price_text(1200) == "1,200.00" and price_text(0.125) == "0.125"
  expect price_text(0.0001) == "0.0001" and price_text(0) == "0.00"
  expect quantity_text(1200) == "1,200" and quantity_text(0.5) == "0.5"
}

test "an amount reads back" (cents: u64) { expect read_amount(amount_text(cents)) == widen(cents) }

test "an amount may leave out its commas and cents" {
  expect read_amount(each("1200", "1,200", "1200.0", "1200.00")) == widen(120_000)
}

test "anything else isn't an amount" {
  expect read_amount(each("", ".", ".5", "1.", "1.005", "12,50", "1.2,0", "-1", "+1", "1e3"))
    is none
}

test "an amount may have any number of digits" {
  text = "9{",999".repeat(each(13, 2000))}.99"
  expect read_amount(text).map(big_amount_text) == text
}
