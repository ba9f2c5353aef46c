// Runs of consecutive numbers that have something in common.
import ./numbers { Number }

pub data Run<T> { first: Number, last: Number, value: T }

// Whether the runs go from `first` to `last`, each beginning right after the one before it.
pub spec fn tile<T>(runs: [Run<T>], first: Int, last: Int) -> Bool {
  if runs.size == 0 { return last == first - 1 }

  runs[0].first == first
    and runs[runs.size - 1].last == last
    and (every run in runs { run.first <= run.last })
    and every i in 1..runs.size { runs[i].first == runs[i - 1].last + 1 }
}

// Whether no two neighbors could be joined.
pub spec fn are_compact<T: Equal>(runs: [Run<T>]) -> Bool {
  every i in 1..runs.size { runs[i - 1].value != runs[i].value }
}

// No number is left out, reported twice, or reported without being asked about.
pub proof fn tiles_cover_once<T>(runs: [Run<T>], first: Int, last: Int, number: Int) {
  require tile(runs, first, last)

  claim first - 1 <= last
  claim runs.count(run => run.first <= number <= run.last)
    == if first <= number <= last { 1 } else { 0 }

  if runs.size > 0 {
    tiles_cover_once(runs[..runs.size - 1], first, runs[runs.size - 1].first - 1, number)
  }
}

// Adds a run that begins right after the others, and joins it to the last if their values are
// equal.
pub fn extend<T: Equal>(edit runs: List<Run<T>>, take run: Run<T>) {
  if edit runs.last() is some(previous) and previous.value == run.value {
    previous.last = run.last
  } else {
    runs.push(run)
  }
}
