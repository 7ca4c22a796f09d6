test "a fraction prints in lowest terms" {
  expect "{mixed(3, 0, 8)}" == "3"
  expect "{mixed(0, 6, 8)}" == "3/4"
  expect "{mixed(-4, 5, 10)}" == "-7/2"
}

test "a fraction converts to other numbers" {
  half = mixed(-4, 1, 2)
  expect half.numerator() == -7 and half.denominator == 2
  expect half.floor() == -4 and half.to_int() is none and half.to_float() == -3.5
  expect mixed(5, 0, 9).to_int() == 5 and mixed(5, 0, 9).to_float() == 5.0
  expect mixed(-1, (1 << 60) - 1, 1 << 60).to_float() == -1.0 / F64(1 << 60)
}

test "equal values are equal, however they were written" (whole: Int, factor: u32) {
  denominator = each(1..13)
  rest = each(0..denominator)
  scale = Int(factor) + 1
  expect mixed(whole, rest * scale, denominator * scale) == mixed(whole, rest, denominator)
}

test "fractions that no float tells apart are still ordered" {
  huge = Int.max_value()
  low = mixed(1_000_000_000, huge - 2, huge - 1)
  high = mixed(1_000_000_000, huge - 1, huge)
  expect low.to_float() == high.to_float()
  expect low.compare(high) == -1 and high.compare(low) == 1 and low.compare(low) == 0
}
