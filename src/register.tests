import ./sketches { page_of }

const asked = Range { length: 3, first: 100, last: 199 }

test "blocks are sorted, and cut to the range that was asked about" {
  var register = Register()
  page = page_of(["150-250 Blue", "050-119 Red", "300-399 Red", "0120-0130 Red"])
  expect register.add_page(asked, page) is none
  expect register.held
    == [Run { first: 100, last: 119, value: "Red" }, Run { first: 150, last: 199, value: "Blue" }]
}

test "a lookup says how far its answer holds" {
  var register = Register()
  _ = register.add_page(asked, page_of(["110-119 Red", "120-120 Blue"]))
  expect register.holding(100, 199) == Run { first: 100, last: 109, value: none }
  expect register.holding(110, 199) == Run { first: 110, last: 119, value: "Red" }
  expect register.holding(112, 115) == Run { first: 112, last: 115, value: "Red" }
  expect register.holding(120, 199) == Run { first: 120, last: 120, value: "Blue" }
  expect register.holding(121, 199) == Run { first: 121, last: 199, value: none }
}

test "the next page begins with the last block" {
  var register = Register()
  rest = Range { ..asked, first: 130 }
  expect register.add_page(asked, page_of(["110-119 Red", "130-299 Blue"], more: true)) == rest
  expect register.held == [Run { first: 110, last: 119, value: "Red" }]
}

test "the next page begins after a block that came alone" {
  var register = Register()
  rest = Range { ..asked, first: 120 }
  expect register.add_page(asked, page_of(["110-119 Red"], more: true)) == rest
  expect register.add_page(rest, page_of(["130-299 Blue"], more: true)) is none
}

test "a register that promises more and never moves on is refused" {
  var register = Register()
  expect register.add_page(asked, page_of([], more: true)) fails PageError.no_progress

  page = page_of(["110-119 Red"], more: true)
  _ = register.add_page(asked, page)
  expect register.add_page(Range { ..asked, first: 120 }, page) fails PageError.no_progress
}

test "overlapping or backward blocks are refused" {
  var register = Register()
  expect register.add_page(asked, page_of(["119-110 Red"])) fails PageError.bad_block(:backward)
  expect register.add_page(asked, page_of([
    "110-119 Red", "119-130 Blue",
  ])) fails PageError.held_twice(119)
}

test "a block of shorter or longer numbers isn't about this range" {
  var register = Register()
  low = Range { length: 3, first: 0, last: 99 }
  expect register.add_page(low, page_of([each("10-19 Red", "0010-0019 Red")])) is none
  expect register.held.is_empty()
}

// Every way to share six numbers among blocks, and every range of them.
test "however the blocks are paged, each number has the holder that its block gives" {
  page_size = each(1, 2)
  for layout in 0..3.pow(6) {
    var blocks = List<Block>(), holders = List<Name?>()
    for number in 0..6 {
      // The number is in no block, in the one before it if there is one, or in a new one.
      choice = layout / 3.pow(number) % 3
      if choice == 0 {
        holders.push(none)
        continue
      }

      if choice == 1 and number > 0 and holders[number - 1] is not none {
        blocks[blocks.size - 1].last = "{number}"
      } else {
        blocks.push(Block { first: "{number}", last: "{number}", operator: "from {number}" })
      }

      holders.push(blocks[blocks.size - 1].operator)
    }

    for first in 0..6 {
      for last in first..6 {
        register = read_by_pages(blocks, Range { length: 1, first, last }, page_size)
        for number in first..=last {
          expect register.holding(number, last).value == holders[number]
        }
      }
    }
  }
}

fn read_by_pages(blocks: [Block], range: Range, page_size: Size) -> Register {
  var register = Register(), rest = range
  loop {
    left = blocks.filter(block => block.last >= "{rest.first}" and block.first <= "{rest.last}")
    page = Page { blocks: left.first_items(page_size).reversed(), more: left.size > page_size }
    rest = register.add_page(rest, page) else return register
  }
}

type OneDigit = Int where 0 <= it <= 9
data Span { one: OneDigit, other: OneDigit }
type Spans = List<Span> where it.size <= 6

fn Span.range(self) -> Range {
  Range { length: 1, first: min(@one, @other), last: max(@one, @other) }
}

test "wherever its pages end, a register is refused just if a requested number is in two blocks" (
  spans: Spans,
  requested: Span,
) {
  ranges = spans.map(span => span.range()).sorted_by(range => range.first)
  blocks =
    ranges.map(range => Block { first: "{range.first}", last: "{range.last}", operator: "Red" })
  wanted = requested.range()
  var is_held_twice = false
  for number in wanted.first..=wanted.last {
    if ranges.count(range => range.first <= number <= range.last) > 1 { is_held_twice = true }
  }

  for page_size in 2..=4 {
    if is_held_twice {
      expect read_by_pages(blocks, wanted, page_size) fails PageError.held_twice(_)
    } else {
      expect read_by_pages(blocks, wanted, page_size).held == read_by_pages(blocks, wanted, 6).held
    }
  }
}
