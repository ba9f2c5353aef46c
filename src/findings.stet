// Compares where calls end up with who holds the numbers.
import ./names { Name }
import ./paths { CallPath }
import ./register { Register }
import ./runs { Run }
import ./tracing { Call, End, Network, Outcome }

pub table Verdict | label: Str       | is_fault: Bool {
  ok              | "ok"             | false
  vacant          | "vacant"         | false
  wrong_operator  | "WRONG OPERATOR" | true
  dead_end        | "DEAD END"       | true
  loops           | "LOOP"           | true
  too_many_hops   | "TOO MANY HOPS"  | true
}

// Whether the call rings at the number's holder, or is refused when the number has none.
pub spec fn is_sound(end: End, holder: Name?) -> Bool {
  (end is :rings(operator) and holder == operator) or (end is :no_rule | :barred and holder is none)
}

// A switch is right to refuse a number that nobody holds. A route that can't work is a fault,
// whoever the number belongs to.
pub fn verdict(end: End, holder: Name?) -> Verdict {
  claim (result is :ok) == (end is :rings(operator) and holder == operator)
  claim (result is :loops) == (end is :loops)
  claim result.is_fault == not is_sound(end, holder)

  match end {
    :rings(operator) => if holder == operator { :ok } else { :wrong_operator }
    :no_rule | :barred => if holder is none { :vacant } else { :dead_end }
    :no_such_switch | :too_short => :dead_end
    :loops => :loops
    :too_many_hops => :too_many_hops
  }
}

// What the report says of a number.
pub data Finding { holder: Name?, main: CallPath, faulty_backups: List<CallPath> }

// Whether this shows the path that takes no backup, every other that's faulty, and nothing else.
pub spec fn Finding.shows(self, outcome: Outcome) -> Bool {
  paths.can_go(outcome, @main.hops, @main.end)
    and (every path in @faulty_backups {
      paths.can_go(outcome, path.hops, path.end)
        and path.takes_backup()
        and verdict(path.end, @holder).is_fault
    })
    and every path: CallPath {
      if paths.can_go(outcome, path.hops, path.end) and path != @main {
        path.takes_backup() and @faulty_backups.has(path) == verdict(path.end, @holder).is_fault
      }
    }
}

// `all_paths` begins with the main one.
fn judge(all_paths: [CallPath], holder: Name?) -> Finding {
  faulty_backups = all_paths[1..].filter(path => verdict(path.end, holder).is_fault)
  Finding { holder, main: all_paths[0], faulty_backups }
}

pub fn Finding.has_fault(self) -> Bool {
  verdict(@main.end, @holder).is_fault or not @faulty_backups.is_empty()
}

// Where no fault is reported, every call rings at the number's holder, whichever routes it takes.
// Or nobody holds the number, and it rings nowhere.
pub proof fn no_fault_is_hidden(outcome: Outcome, holder: Name?, end: End) {
  require paths.can_end(outcome, end)

  claim if paths.all_of(outcome) returns all_paths {
    judge(all_paths, holder).has_fault() or match end {
      :rings(operator) => holder == operator
      :no_rule | :barred => holder is none
      :loops | :too_many_hops | :no_such_switch | :too_short => false
    }
  }
}

// And where a fault is reported, some call really does go wrong.
pub proof fn no_fault_is_made_up(finding: Finding, outcome: Outcome) {
  require finding.shows(outcome)

  claim if finding.has_fault() {
    any path: CallPath {
      paths.can_go(outcome, path.hops, path.end) and not is_sound(path.end, finding.holder)
    }
  }
}

// Whether each finding is what's to be said of every number in its run.
pub spec fn follow_from(
  found: [Run<Finding>],
  outcomes: [Run<Outcome>],
  register: Register,
) -> Bool {
  every reported in found {
    every number in reported.first..=reported.last {
      register.has_holder(number, reported.value.holder) and any run in outcomes {
        run.first <= number <= run.last
          and reported.value == judge(paths.all_of(run.value), reported.value.holder)
          and reported.value.shows(run.value)
      }
    }
  }
}

// Whether each number's finding has its holder, and the paths that it takes when it's traced alone.
pub spec fn are_true_of(
  found: [Run<Finding>],
  network: Network,
  register: Register,
  call: Call,
  length: Int,
) -> Bool {
  every reported in found {
    every number in reported.first..=reported.last {
      register.has_holder(number, reported.value.holder) and any outcome: Outcome {
        tracing.is_outcome(outcome, network, call, zero_padded(number, length))
          and reported.value.shows(outcome)
      }
    }
  }
}

// So if a range is called fine, then each of its numbers rings at the holder that the register has
// for it, whichever routes it takes. Or the register doesn't have it, and it rings nowhere.
pub proof fn fine_numbers_ring_at_their_holder(
  found: [Run<Finding>],
  network: Network,
  register: Register,
  call: Call,
  length: Int,
  number: Int,
  outcome: Outcome,
  path: CallPath,
) {
  require are_true_of(found, network, register, call, length)
  require any reported in found {
    reported.first <= number <= reported.last and not reported.value.has_fault()
  }

  require tracing.is_outcome(outcome, network, call, zero_padded(number, length))
  require paths.can_go(outcome, path.hops, path.end)

  claim match path.end {
    :rings(operator) => register.has_holder(number, operator)
    :no_rule | :barred => register.has_holder(number, none)
    :loops | :too_many_hops | :no_such_switch | :too_short => false
  }

  digits = zero_padded(number, length)
  prove every other: Outcome {
    if tracing.is_outcome(other, network, call, digits) { other == outcome }
  } by {
    tracing.outcome_is_unique(other, outcome, network, call, digits)
  }
}

// Splits the runs again wherever the holder changes, and joins those that only differ in backups
// that work.
pub fn compare(outcomes: [Run<Outcome>], register: Register) -> List<Run<Finding>> {
  proved require outcomes.size > 0
  spec start = outcomes[0].first
  spec end = outcomes[outcomes.size - 1].last
  proved require runs.tile(outcomes, start, end)

  claim runs.tile(result, start, end) and runs.are_compact(result)
  claim follow_from(result, outcomes, register)

  var found = List<Run<Finding>>()
  for index, run in outcomes {
    invariant runs.tile(found, start, if index == 0 { start - 1 } else { outcomes[index - 1].last })
    invariant runs.are_compact(found) and follow_from(found, outcomes, register)

    all_paths = paths.all_of(run.value)
    var first = run.first
    loop {
      invariant run.first <= first <= run.last and runs.tile(found, start, first - 1)
      invariant runs.are_compact(found) and follow_from(found, outcomes, register)

      held = register.holding(first, run.last)
      runs.extend(edit found, Run { first, last: held.last, value: judge(all_paths, held.value) })
      if held.last == run.last { break }
      first = held.last + 1
    }
  }

  found
}
