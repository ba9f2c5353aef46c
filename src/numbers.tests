test "each way to write a range" {
  expect Range.parse("0207") == Range { length: 4, first: 207, last: 207 }
  expect Range.parse("0098-0102") == Range { length: 4, first: 98, last: 102 }
  expect Range.parse("02xx") == Range { length: 4, first: 200, last: 299 }
  expect Range.parse("x".repeat(18)).count() == 1_000_000_000_000_000_000
}

test "any count of x's covers every number with that prefix" {
  free = each(0..18)
  block = 10.pow(free)
  expect Range.parse("7" + "x".repeat(free))
    == Range { length: free + 1, first: 7 * block, last: 8 * block - 1 }
}

test "a range that makes no sense is refused" {
  expect Range.parse(
    each("", "-", "1-", "-1", "+44", "1x2", "1x-2x", "1-2-3", "1 2", "٣")
  ) fails RangeError.not_digits
  expect Range.parse(each("0", "9", "x").repeat(19)) fails RangeError.too_long
  expect Range.parse("9-10") fails RangeError.different_lengths
  expect Range.parse("20-19") fails RangeError.backward
}

test "a range prints as it would be typed" {
  text = each("007", "000-999", "999999999999999998-999999999999999999")
  expect "{Range.parse(text)}" == text
}
