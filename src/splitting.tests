import ./model
import ./paths
import ./sketches

const from_a = Call { start: "a", max_hops: 6, max_backups: 2 }

// Each range, with its main path.
fn ranges_of(lines: [Str], range_text: Str) -> List<Text> {
  range = Range.parse(range_text)
  split(sketches.network_of(lines), from_a, range).map(run => {
    path = paths.all_of(run.value)[0].describe("a")
    "{Range { ..range, first: run.first, last: run.last }} {path}"
  })
}

test "a range is split by a later switch, through a rewrite" {
  expect ranges_of(["a 0: b -1 +44", "b: =Red", "b 4425: =Blue"], "0205-0333") == [
    "0205-0249 a > [strip 1, add 44] b > operator Red",
    "0250-0259 a > [strip 1, add 44] b > operator Blue",
    "0260-0333 a > [strip 1, add 44] b > operator Red",
  ]
}

test "rules that do the same thing make one range" {
  expect ranges_of(["a 1: =Red", "a 2: =Red", "a 25: =Red"], "100-299")
    == ["100-299 a > operator Red"]
}

test "a range is split where only some of its numbers come back unchanged" {
  expect ranges_of(["a: a -2 +57"], "xxx") == [
    "000-569 a > [strip 2, add 57] a > [strip 2, add 57] a: back with the same digits",
    "570-579 a > [strip 2, add 57] a: back with the same digits",
    "580-999 a > [strip 2, add 57] a > [strip 2, add 57] a: back with the same digits",
  ]
}

test "the largest range is split without a visit to each number" {
  expect ranges_of(["a: =Red", "a 999999999999999998: =Blue"], "x".repeat(18)) == [
    "000000000000000000-999999999999999997 a > operator Red",
    "999999999999999998 a > operator Blue",
    "999999999999999999 a > operator Red",
  ]

  // These remove every digit, and nothing ever reads one.
  expect ranges_of(["a: b -18 +1", "b 1: =Red"], "x".repeat(18)).size == 1
  expect ranges_of(["a: a -17 +{"5".repeat(17)}"], "x".repeat(18)).size == 3
}

fn expect_same_as_model(rules: model.Rules, range: Range) {
  found = split(sketches.network_from(rules), from_a, range)
  var next: Int = range.first
  for index, run in found {
    expect run.first == next and run.first <= run.last
    expect index == 0 or found[index - 1].value != run.value
    listed = paths.all_of(run.value)
    for number in run.first..=run.last {
      expect listed == model.paths_of(rules, from_a, number.zero_pad(range.length))
    }

    next = run.last + 1
  }

  expect next == range.last + 1
}

type ThreeDigits = Int where 0 <= it <= 999

test "every number goes where the model sends it" (
  samples: List<model.SampleRule>,
  one: ThreeDigits,
  other: ThreeDigits,
) {
  set_time_limit(120s)
  range = Range { length: 3, first: min(one, other), last: max(one, other) }
  expect_same_as_model(model.rules_of(samples), range)
}

// Generated networks seldom bring a call back with as many digits as it had.
test "every pair of rewrites around a ring agrees with the model" {
  out = "-{each(0..3)} +{each("", "1", "10")}"
  back = "-{each(0..3)} +{each("", "1", "01")}"
  rules = sketches.rules_of(["a: b {out}", "a 11: =Red, b", "b: a {back}"])
  expect_same_as_model(rules, Range.parse("000-199"))
}
