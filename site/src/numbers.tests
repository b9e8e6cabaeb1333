fn all_in(text: Str) -> List<F64> {
  var numbers = Numbers(text), found = List<F64>()
  while numbers.next() is some(number) { found.push(number.round_to(9)) }
  found
}

expect all_in("1-2.5.5e1,+3. \n 4E-2") == [1.0, -2.5, 5.0, 3.0, 0.04]
expect all_in("1 . 2") == [1.0] and all_in("1 - 2") == [1.0] and all_in("1 1e999") == [1.0]
expect all_in("0.{"3".repeat(1000)}") == [0.333333333]

test "any number reads back as it was written" (number: F64) {
  if not 1e-300 < number.abs() < 1e300 { return }
  var numbers = Numbers("{number}")
  expect (numbers.next() else 0.0).is_near(number, number.abs() * 1e-13)
}

test "every way to write an inch is 96 px" {
  inch = each("96", " 96px ", "25.4mm", "2.54CM", "1in", "72pt", "6pc", "50%")
  expect (length_in(inch, 192.0) else 0.0).is_near(96.0, 1e-9)
}

expect ["", "2em", "1 2", "1 mm", "50%", "wide"].all(text => length_in(text, none) is none)
