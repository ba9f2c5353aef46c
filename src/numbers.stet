// Dialed numbers, and ranges of them. Leading zeros count, so 0123 and 123 are different numbers.
// A number is kept as its value, and its length is kept once for the whole range.

// E.164's 15 digits, and 3 for an international prefix.
pub type Length = Int where 1 <= it <= 18
pub type Number = Int where 0 <= it <= 999_999_999_999_999_999

// The numbers of this length from `first` to `last`, including both.
pub data Range { length: Length, first: Number, last: Number } where first <= last

pub table RangeError | message: LogLine {
  not_digits         | "write a range as 5550100, 5550100-5550199 or 55501xx"
  too_long           | "a number has at most 18 digits"
  different_lengths  | "a range's first and last numbers must have the same length"
  backward           | "a range's first number can't be above its last"
}

// Reads one number, two with a dash between them, or one that ends in an x for each digit that may
// be anything.
pub fn Range.parse(text: Str) -> Range {
  (first, rest) = text.cut('-')
  if rest is some(last) { return Range.between(first, last) }

  (prefix, _) = text.cut('x')
  free = text.size - prefix.size
  if text.count("x") != free { fail RangeError.not_digits }
  Range.between(prefix + "0".repeat(free), prefix + "9".repeat(free))
}

pub fn Range.between(first: Str, last: Str) -> Range {
  claim if succeeds {
    result.length == first.size
      and result.length == last.size
      and result.first == value_of_digits(first, 10)
      and result.last == value_of_digits(last, 10)
  }

  low = parse_number(first)
  high = parse_number(last)
  if first.size != last.size { fail RangeError.different_lengths }
  if low > high { fail RangeError.backward }
  Range { length: first.size, first: low, last: high }
}

fn parse_number(text: Str) -> Number {
  if text.is_empty() or not is_digits(text) { fail RangeError.not_digits }
  if Length.of(text.size) is none { fail RangeError.too_long }
  text.parse_digits(10) else panic("18 digits fit in an Int")
}

pub fn is_digits(text: Str) -> Bool { text.bytes.all(byte => byte.is_digit()) }

pub fn Range.count(self) -> Int { @last - @first + 1 }

pub Range is Shown {
  fn text(self) -> Text {
    first = @first.zero_pad(@length)
    if @first == @last { first } else { "{first}-{@last.zero_pad(@length)}" }
  }
}
