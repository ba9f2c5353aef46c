// Compares where calls end up with who holds the numbers.
import ./names { Name }
import ./paths { CallPath }
import ./register { Register }
import ./runs { Run }
import ./tracing { End, Outcome }

pub table Verdict | label: Str       | is_fault: Bool {
  ok              | "ok"             | false
  vacant          | "vacant"         | false
  wrong_operator  | "WRONG OPERATOR" | true
  dead_end        | "DEAD END"       | true
  loops           | "LOOP"           | true
  too_many_hops   | "TOO MANY HOPS"  | true
}

// A switch is right to refuse a number that nobody holds. A route that can't work is a fault,
// whoever the number belongs to.
pub fn verdict(end: End, holder: Name?) -> Verdict {
  match end {
    :rings(operator) => if holder == operator { :ok } else { :wrong_operator }
    :no_rule | :barred => if holder is none { :vacant } else { :dead_end }
    :no_such_switch | :too_short => :dead_end
    :loops => :loops
    :too_many_hops => :too_many_hops
  }
}

// What the report says of a number.
pub data Finding { holder: Name?, main: CallPath, faulty_backups: List<CallPath> }

// `all_paths` begins with the main one.
fn judge(all_paths: [CallPath], holder: Name?) -> Finding {
  faulty_backups = all_paths[1..].filter(path => verdict(path.end, holder).is_fault)
  Finding { holder, main: all_paths[0], faulty_backups }
}

pub fn Finding.has_fault(self) -> Bool {
  verdict(@main.end, @holder).is_fault or not @faulty_backups.is_empty()
}

// Splits the runs again wherever the holder changes, and joins those that only differ in backups
// that work.
pub fn compare(outcomes: [Run<Outcome>], register: Register) -> List<Run<Finding>> {
  var found = List<Run<Finding>>()
  for run in outcomes {
    all_paths = paths.all_of(run.value)
    var first = run.first
    loop {
      held = register.holding(first, run.last)
      runs.extend(edit found, Run { first, last: held.last, value: judge(all_paths, held.value) })
      if held.last == run.last { break }
      first = held.last + 1
    }
  }

  found
}
