import ./sketches { page_of }

const asked = Range { length: 3, first: 100, last: 199 }

test "blocks are sorted, and cut to the range that was asked about" {
  var register = Register()
  page = page_of(["150-250 Blue", "050-119 Red", "300-399 Red", "0120-0130 Red"])
  expect register.add_page(asked, page) is none
  expect register.held
    == [Run { first: 100, last: 119, value: "Red" }, Run { first: 150, last: 199, value: "Blue" }]
}

test "a lookup says how far its answer holds" {
  var register = Register()
  _ = register.add_page(asked, page_of(["110-119 Red", "120-120 Blue"]))
  expect register.holding(100, 199) == Run { first: 100, last: 109, value: none }
  expect register.holding(110, 199) == Run { first: 110, last: 119, value: "Red" }
  expect register.holding(112, 115) == Run { first: 112, last: 115, value: "Red" }
  expect register.holding(120, 199) == Run { first: 120, last: 120, value: "Blue" }
  expect register.holding(121, 199) == Run { first: 121, last: 199, value: none }
}

test "the next page begins after the last block" {
  var register = Register()
  rest = Range { ..asked, first: 120 }
  expect register.add_page(asked, page_of(["110-119 Red"], more: true)) == rest
  expect register.add_page(rest, page_of(["130-299 Blue"], more: true)) is none
}

test "a register that promises more and never moves on is refused" {
  var register = Register()
  expect register.add_page(asked, page_of([], more: true)) fails PageError.no_progress

  page = page_of(["110-119 Red"], more: true)
  _ = register.add_page(asked, page)
  expect register.add_page(Range { ..asked, first: 120 }, page) fails PageError.no_progress
}

test "overlapping or backward blocks are refused" {
  var register = Register()
  expect register.add_page(asked, page_of(["119-110 Red"])) fails PageError.bad_block(:backward)
  expect register.add_page(asked, page_of([
    "110-119 Red", "119-130 Blue",
  ])) fails PageError.held_twice(119)
}
