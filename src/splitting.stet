// Splits a range wherever its numbers are treated differently.
//
// It traces the range's first number, and learns how many of its last digits made no difference.
// Every number that differs only in those has the same outcome, so it skips to the first that's
// past them.
import ./numbers { Number, Range }
import ./runs { Run }
import ./tracing { Call, Network, Outcome, Trace }

pub fn split(network: Network, call: Call, range: Range) -> List<Run<Outcome>> {
  var found = List<Run<Outcome>>(), first = range.first
  loop {
    Trace { outcome, free } = take tracing.trace(network, call, first.zero_pad(range.length))
    last = min(fill_with_nines(first, free), range.last)
    runs.extend(edit found, Run { first, last, value: outcome })
    if last == range.last { return found }
    first = last + 1
  }
}

// Replaces the number's last `count` digits with nines.
fn fill_with_nines(number: Number, count: Size) -> Number {
  if count == 0 { number } else { fill_with_nines(number / 10, count - 1) * 10 + 9 }
}
