test "any whole number is read, with its commas or without" (number: Int) {
  expect whole_number("{number}") == number and whole_number(number.with_commas()) == number
}

test "a fraction is never read, whatever its decimal mark" (whole: i16, hundredths: u8) {
  for mark in [".", ",", "/"] {
    expect whole_number("{whole}{mark}{hundredths % 100}") is none
  }
}

expect [" 12 ", "+12", "012", "١٢", "１２"].all(typed => whole_number(typed) == 12)
expect whole_number("−5") == -5 and whole_number("1,00,000") == 100_000

expect ["", "-", "1e3", "15 000", "1,0000", ",100", "0,500", "1234,567", "1,-23"].all(
  typed => whole_number(typed) is none
)
