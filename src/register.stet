// Which operator holds each number of a range, put together from the register's pages.
import json { Json }
import ./names { Name }
import ./numbers { Number, Range, RangeError }
import ./runs { Run }

pub data Block { first: Text, last: Text, operator: Name }

// `more` says that the register has more blocks after these.
pub data Page { blocks: List<Block>, more: Bool = false }
pub Page is Json

pub type Register {
  pub readonly held: List<Run<Name>> = [],  // in order, with gaps where nobody holds the numbers
}
  claim every run in @held { run.first <= run.last }
  claim every i in 0..@held.size {
    every j in i + 1..@held.size { @held[i].last < @held[j].first }
  }

// Whether `holder` holds this number, where none means that nobody does.
pub spec fn Register.has_holder(self, number: Int, holder: Name?) -> Bool {
  if holder is some(name) {
    any run in @held { run.first <= number <= run.last and run.value == name }
  } else {
    every run in @held { not (run.first <= number <= run.last) }
  }
}

pub type PageError = bad_block(RangeError) | held_twice(Number) | no_progress

pub fn Register.new() -> Register { Register {} }

// Adds the answer to a question about `asked`, and returns the range to ask about next, if any.
// What the page says of other numbers is ignored, so a server may just send its whole register.
pub fn Register.add_page(edit self, asked: Range, page: Page) -> Range? {
  for run in runs_within(asked, page.blocks).sorted_by(run => run.first) {
    if @held.last() is some(previous) and run.first <= previous.last {
      fail PageError.held_twice(run.first)
    }

    @held.push(run)
  }

  if not page.more { return none }
  newest = @held.last() else fail PageError.no_progress
  if newest.last < asked.first { fail PageError.no_progress }
  if newest.last >= asked.last { none } else { Range { ..asked, first: newest.last + 1 } }
}

fn runs_within(asked: Range, blocks: [Block]) -> List<Run<Name>> {
  claim if succeeds {
    every run in result { run.first <= run.last }
  }

  var found = List<Run<Name>>()
  for block in blocks {
    range = Range.between(block.first, block.last) catch e { fail PageError.bad_block(e) }
    first = max(range.first, asked.first)
    last = min(range.last, asked.last)
    if range.length == asked.length and first <= last {
      found.push(Run { first, last, value: block.operator })
    }
  }

  found
}

// Returns who holds `first`, and how far that stays true, up to `limit`.
pub fn Register.holding(self, first: Number, limit: Number) -> Run<Name?> {
  require first <= limit

  claim first == result.first <= result.last <= limit
  claim every number in first..=result.last { @has_holder(number, result.value) }

  index = @held.partition_point(run => run.last < first)
  next = @held.get(index) else return Run { first, last: limit, value: none }
  if next.first <= first {
    Run { first, last: min(next.last, limit), value: next.value }
  } else {
    Run { first, last: min(next.first - 1, limit), value: none }
  }
}
