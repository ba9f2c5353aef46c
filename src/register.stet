// Which operator holds each number of a range, put together from the register's pages.
import json { Json }
import ./names { Name }
import ./numbers { Number, Range, RangeError }
import ./runs { Run }

pub data Block { first: Text, last: Text, operator: Name }

// `more` says that the register has more blocks after these.
pub data Page { blocks: List<Block>, more: Bool = false }
pub Page is Json

pub spec fn Block.has(self, number: Int, length: Int) -> Bool {
  @first.size == length and value_of_digits(@first, 10) <= number <= value_of_digits(@last, 10)
}

// Whether this page says that `holder` holds the number, and that nobody else does. A page that
// promises more says nothing of the numbers after its blocks.
pub spec fn Page.gives(self, number: Int, length: Int, holder: Name?) -> Bool {
  if holder is some(name) {
    (any block in @blocks { block.has(number, length) }) and every block in @blocks {
      if block.has(number, length) { block.operator == name }
    }
  } else {
    (every block in @blocks { not block.has(number, length) })
      and (not @more or any block in @blocks {
        block.first.size == length and number < value_of_digits(block.last, 10)
      })
  }
}

pub type Register {
  pub readonly held: List<Run<Name>> = [],  // in order, with gaps where nobody holds the numbers
}
  claim every run in @held { run.first <= run.last }
  claim every i in 0..@held.size {
    every j in i + 1..@held.size { @held[i].last < @held[j].first }
  }

// Whether `holder` holds this number, where none means that nobody does.
pub spec fn Register.has_holder(self, number: Int, holder: Name?) -> Bool {
  if holder is some(name) {
    any run in @held { run.first <= number <= run.last and run.value == name }
  } else {
    every run in @held { not (run.first <= number <= run.last) }
  }
}

pub type PageError = bad_block(RangeError) | held_twice(Number) | no_progress

pub fn Register.new() -> Register { Register {} }

// Adds the answer to a question about `asked`, and returns the range to ask about next, if any.
// What the page says of other numbers is ignored, so a server may just send its whole register.
pub fn Register.add_page(edit self, asked: Range, page: Page) -> Range? {
  proved require every run in @held { run.last < asked.first }

  claim if succeeds and result is some(rest) {
    rest.length == asked.length
      and asked.first < rest.first
      and rest.last == asked.last
      and every run in @held { run.last < rest.first }
  }

  // The earlier numbers keep their holders, and those up to the next question get the page's.
  claim if succeeds {
    every number in 0..asked.first {
      every holder: Name? {
        @has_holder(number, holder) == (old self).has_holder(number, holder)
      }
    }
  }

  claim if succeeds {
    every number in asked.first..=asked.last {
      every holder: Name? {
        if @has_holder(number, holder) and not (result is some(rest) and number >= rest.first) {
          page.gives(number, asked.length, holder)
        }
      }
    }
  }

  for run in runs_within(asked, page.blocks).sorted_by(run => run.first) {
    if @held.last() is some(previous) and run.first <= previous.last {
      fail PageError.held_twice(run.first)
    }

    @held.push(run)
  }

  if not page.more { return none }
  newest = @held.last() else fail PageError.no_progress
  if newest.last < asked.first { fail PageError.no_progress }

  // The next block may share numbers with this page's last, which only shows if they come together.
  // So that one is asked for again, unless it came alone.
  if @held.get(@held.size - 2) is some(previous) and previous.last >= asked.first {
    again = Range { ..asked, first: newest.first }
    _ = @held.pop()
    return again
  }

  if newest.last >= asked.last { none } else { Range { ..asked, first: newest.last + 1 } }
}

spec fn Block.overlaps(self, asked: Range) -> Bool {
  @first.size == asked.length
    and max(value_of_digits(@first, 10), asked.first) <= min(value_of_digits(@last, 10), asked.last)
}

spec fn Block.is_cut_to(self, run: Run<Name>, asked: Range) -> Bool {
  @first.size == asked.length
    and run.first == max(value_of_digits(@first, 10), asked.first)
    and run.last == min(value_of_digits(@last, 10), asked.last)
    and run.value == @operator
}

fn runs_within(asked: Range, blocks: [Block]) -> List<Run<Name>> {
  claim if succeeds {
    every run in result { run.first <= run.last }
  }

  claim if succeeds {
    every run in result {
      any block in blocks { block.is_cut_to(run, asked) }
    }
  }

  claim if succeeds {
    every block in blocks {
      if block.overlaps(asked) {
        any run in result { block.is_cut_to(run, asked) }
      }
    }
  }

  var found = List<Run<Name>>()
  for block in blocks {
    range = Range.between(block.first, block.last) catch e { fail PageError.bad_block(e) }
    first = max(range.first, asked.first)
    last = min(range.last, asked.last)
    if range.length == asked.length and first <= last {
      found.push(Run { first, last, value: block.operator })
    }
  }

  found
}

// Returns who holds `first`, and how far that stays true, up to `limit`.
pub fn Register.holding(self, first: Number, limit: Number) -> Run<Name?> {
  require first <= limit

  claim first == result.first <= result.last <= limit
  claim every number in first..=result.last { @has_holder(number, result.value) }

  index = @held.partition_point(run => run.last < first)
  next = @held.get(index) else return Run { first, last: limit, value: none }
  if next.first <= first {
    Run { first, last: min(next.last, limit), value: next.value }
  } else {
    Run { first, last: min(next.first - 1, limit), value: none }
  }
}
