// Runs of consecutive numbers that have something in common.
import ./numbers { Number }

pub data Run<T> { first: Number, last: Number, value: T }

// Adds a run that begins right after the others, and joins it to the last if their values are
// equal.
pub fn extend<T: Equal>(edit runs: List<Run<T>>, take run: Run<T>) {
  if edit runs.last() is some(previous) and previous.value == run.value {
    previous.last = run.last
  } else {
    runs.push(run)
  }
}
