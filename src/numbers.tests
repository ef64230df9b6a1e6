type Bottom = u16 where it > 0

test "each way to write one and a half" {
  written = each("1.5", "1.50", "3/2", "1 1/2", "1-1/2", "1½", "1 ½")
  expect read("{written} cups") == (Fraction.of(3, 2), " cups")
}

expect read(".25g") == (Fraction.of(1, 4), "g")
expect read("2 400 g tins") == (Fraction.of(2), " 400 g tins")
expect read("2-3 eggs") == (Fraction.of(2), "-3 eggs")
expect read("1/0") == (Fraction.of(1), "/0")
expect read("salt") is none and read("") is none

expect write(Fraction.of(0)) == "0"
expect write(Fraction.of(2, 3)) == "⅔"
expect write(Fraction.of(9, 4)) == "2¼"
expect write(Fraction.of(21, 20)) == "1.05"
expect write(Fraction.of(1, 16)) == "1/16"
expect write(Fraction.of(100, 7)) == "14 2/7"

test "what's written reads back as the same number" (top: u64, bottom: Bottom) {
  number = Fraction.of(top, bottom)
  written = write(number)
  expect read(written) == (number, "")
}
