// Splits a range wherever its numbers are treated differently.
//
// It traces the range's first number, and learns how many of its last digits made no difference.
// Every number that differs only in those has the same outcome, so it skips to the first that's
// past them.
part proofs/splitting

import ./numbers { Number, Range }
import ./runs { Run }
import ./tracing { Call, Network, Outcome, Trace }

// Whether each run has the outcome that every number in it would have by itself.
pub spec fn are_outcomes(found: [Run<Outcome>], network: Network, call: Call, length: Int) -> Bool {
  every run in found {
    every number in run.first..=run.last {
      tracing.is_outcome(run.value, network, call, zero_padded(number, length))
    }
  }
}

pub fn split(network: Network, call: Call, range: Range) -> List<Run<Outcome>> {
  claim runs.tile(result, range.first, range.last) and runs.are_compact(result)
  claim are_outcomes(result, network, call, range.length)

  var found = List<Run<Outcome>>(), first = range.first
  loop {
    invariant first <= range.last and runs.tile(found, range.first, first - 1)
    invariant runs.are_compact(found) and are_outcomes(found, network, call, range.length)

    Trace { outcome, free } = take tracing.trace(network, call, first.zero_pad(range.length))
    last = min(fill_with_nines(first, free), range.last)
    prove every number in first..=last {
      tracing.is_outcome(outcome, network, call, zero_padded(number, range.length))
    } by {
      same_leading_digits(first, number, range.length, free)
    }

    runs.extend(edit found, Run { first, last, value: outcome })
    if last == range.last { return found }
    first = last + 1
  }
}

// Replaces the number's last `count` digits with nines.
fn fill_with_nines(number: Number, count: Size) -> Number {
  claim result == block_end(number, count)

  if count == 0 { number } else { fill_with_nines(number / 10, count - 1) * 10 + 9 }
}
