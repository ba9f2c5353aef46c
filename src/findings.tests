import tasks
import ./numbers { Range }
import ./report
import ./sketches
import ./splitting
import ./tracing { Call }

test verdict {
  :rings("Red"), "Red"  => :ok
  :rings("Red"), "Blue" => :wrong_operator
  :rings("Red"), none   => :wrong_operator
  :no_rule, "Red"       => :dead_end
  :no_rule, none        => :vacant
  :barred, "Red"        => :dead_end
  :barred, none         => :vacant
  :no_such_switch, none => :dead_end
  :too_short, none      => :dead_end
  :loops, none          => :loops
  :too_many_hops, none  => :too_many_hops
}

fn report_of(lines: [Str], blocks: [Str], range_text: Str) -> Text {
  range = Range.parse(range_text)
  var register = Register()
  _ = register.add_page(range, sketches.page_of(blocks))
  call = Call { start: "a", max_hops: 31, max_backups: 2 }
  found = compare(splitting.split(sketches.network_of(lines), call, range), register)
  found.map(run => report.entry(run, range.length, "a")).join("") + report.summary(found)
}

test "a ported number that still goes to its old operator is found" {
  expect report_of(["a 1: =Red"], ["100-141 Red", "142-142 Blue", "143-199 Red"], "099-199") == """
    099 (1 number), not in the register
      vacant                 a: no rule matches
    100-141 (42 numbers), held by Red
      ok                     a > operator Red
    142 (1 number), held by Blue
      WRONG OPERATOR         a > operator Red
    143-199 (57 numbers), held by Red
      ok                     a > operator Red

    101 numbers in 4 ranges: 99 ok, 1 vacant, 1 WRONG OPERATOR

    """
}

test "a backup is shown only if it's faulty, and ranges that read the same are joined" {
  lines: [Str] = ["a: =Red", "a 1: =Red, b", "a 2: =Red, =Blue, a", "b: =Red"]
  expect report_of(lines, ["000-049 Red", "050-999 Red"], "000-299") == """
    000-199 (200 numbers), held by Red
      ok                     a > operator Red
    200-299 (100 numbers), held by Red
      ok                     a > operator Red
      backup WRONG OPERATOR  a > [backup 1] operator Blue
      backup LOOP            a > [backup 2] a: back with the same digits

    300 numbers in 2 ranges: 300 ok; 100 with a FAULTY BACKUP

    """
}

// Nothing limits a text in a table but the size of the answer. At this length, work that grows with
// its square would take minutes, or hundreds of gigabytes.
test "any text in a table may be long, and costs in proportion to its length" {
  set_time_limit(120s)
  long = "7".repeat(2_000_000)
  var lines: List<Text> = each(
    ["a: =Red", "a {long}: =Blue"],
    ["a: b +{long}", "b 7: =Red"],
    ["a: b +{long}", "b {long}: =Red"],
    ["a: b +{long}", "b: a -{long.size}", "a 7: =Red"],
    ["a: {long}", "{long}: =Red"],
    ["a: =Red, ={long}"],
  )

  // In a table of just a few rules, a lookup is quick however long the digits are.
  for i in 0..20 { lines.push("b 0{i}:") }

  text = tasks.isolated(limits: tasks.Limits { cpu: :total(20s), memory: 256 << 20 }, () => {
    report_of(lines.map(line => line[..]), ["7-7 Red"], "x")
  })

  expect text.contains("7 (1 number), held by Red\n  ok ")
}
