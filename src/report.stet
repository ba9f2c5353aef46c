// The text that the user reads.
import ./findings { Finding, Verdict }
import ./numbers { Length, Range }
import ./paths { CallPath }
import ./runs { Run }

const label_width = 22  // the longest is "backup WRONG OPERATOR", and a space

// A range's heading, its main path, and a line for each backup path that's faulty.
pub fn entry(run: Run<Finding>, length: Length, start: Str) -> Text {
  range = Range { length, first: run.first, last: run.last }
  finding = run.value
  holder: Text = if finding.holder is some(name) { "held by {name}" } else { "not in the register" }

  var text = "{range} ({count_text(range.count())}), {holder}\n"
  text.add(path_line("", finding, finding.main, start))
  for path in finding.faulty_backups { text.add(path_line("backup ", finding, path, start)) }
  text
}

fn path_line(kind: Str, finding: Finding, path: CallPath, start: Str) -> Text {
  label = kind + findings.verdict(path.end, finding.holder).label
  "  {label.pad_end(label_width)} {path.describe(start)}\n"
}

// Counts the numbers by what becomes of their main paths, and then those with a faulty backup.
pub fn summary(found: [Run<Finding>]) -> Text {
  var counts = List<Text>()
  for verdict in Verdict.all {
    count =
      count_where(found, finding => findings.verdict(finding.main.end, finding.holder) == verdict)
    if count > 0 { counts.push("{count.with_commas()} {verdict.label}") }
  }

  total = count_text(count_where(found, _ => true))
  var text = "\n{total} in {found.size.with_noun("range", "ranges")}: {counts.join(", ")}"
  exposed = count_where(found, finding => not finding.faulty_backups.is_empty())
  if exposed > 0 { text.add("; {exposed.with_commas()} with a FAULTY BACKUP") }
  text + "\n"
}

fn count_where(found: [Run<Finding>], is_counted: fn(Finding) -> Bool) -> Int {
  found.sum(run => if is_counted(run.value) { run.last - run.first + 1 } else { 0 })
}

fn count_text(count: Int) -> Text { count.with_noun("number", "numbers") }
