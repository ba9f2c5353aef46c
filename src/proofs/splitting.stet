// Why the numbers up to the end of a block are written with the same leading digits.
part of splitting

spec fn block_end(number: Int, free: Int) -> Int {
  require number >= 0
  decreases max(free, 0)

  claim result >= number

  if free <= 0 { number } else { block_end(number / 10, free - 1) * 10 + 9 }
}

proof fn last_digit(number: Int, length: Int) {
  require number >= 0, length > 1 or number > 9

  claim zero_padded(number, length) == zero_padded(number / 10, length - 1) + [48 + number % 10]
}

proof fn same_leading_digits(first: Int, other: Int, length: Int, free: Int) {
  require 0 <= first <= other <= block_end(first, free)
  require 0 <= free <= zero_padded(first, length).size
  decreases free

  spec fixed = zero_padded(first, length).size - free
  claim zero_padded(other, length).size == zero_padded(first, length).size
  claim zero_padded(other, length)[..fixed] == zero_padded(first, length)[..fixed]

  if free > 0 and (length > 1 or first > 9) {
    // Take the last digit off both numbers, which leaves one fewer free.
    last_digit(first, length)
    last_digit(other, length)  // The same goes for the other.
    same_leading_digits(first / 10, other / 10, length - 1, free - 1)
  }
}
