import ./paths
import ./sketches

fn paths_of(
  lines: [Str],
  number: Str,
  max_hops: HopLimit = 31,
  max_backups: Size = 2,
) -> List<Text> {
  traced = trace(sketches.network_of(lines), Call { start: "a", max_hops, max_backups }, number)
  paths.all_of(traced.outcome).map(path => path.describe("a"))
}

test "each switch matches the digits that the last one sent" {
  expect paths_of(["a 0: b -1 +44", "b 020: =Wrong", "b 4420: =Albion -2"], "0207")
    == ["a > [strip 1, add 44] b > [strip 2] operator Albion"]
}

test "each kind of dead end" {
  lines: [Str] = ["a 1: gone", "a 2:", "a 3: =Albion -3", "a 4: =Albion -2"]
  expect paths_of(lines, "00") == ["a: no rule matches"]
  expect paths_of(lines, "10") == ["a > gone: no such switch"]
  expect paths_of(lines, "20") == ["a: barred"]
  expect paths_of(lines, "30") == ["a > [strip 3] operator Albion: too few digits to strip"]
  expect paths_of(lines, "40") == ["a > [strip 2] operator Albion"]
}

test "coming back with the same digits is a loop, even if they changed on the way" {
  expect paths_of(["a: b +9", "b: a -1"], "12")
    == ["a > [add 9] b > [strip 1] a: back with the same digits"]
}

test "coming back with other digits isn't a loop" {
  expect paths_of(["a: b", "b: a +9", "a 9: =Albion"], "12")
    == ["a > b > [add 9] a > operator Albion"]
}

test "a call whose digits keep growing runs out of hops" {
  expect paths_of(["a: a +9"], "12", max_hops: 1)
    == ["a > [add 9] a > [add 9] a: over the hop limit"]
  expect paths_of(["a: a +9"], "12", max_hops: 255)[0].count(">") == 256
}

test "a call may use all of its hops" {
  expect paths_of(["a: b", "b: =Albion"], "12", max_hops: 1) == ["a > b > operator Albion"]
}

test "two switches that back each other up loop when both main routes are down" {
  lines: [Str] = ["a: =Albion, b", "b: =Albion, a"]
  all: List<Text> = [
    "a > operator Albion",
    "a > [backup 1] b > operator Albion",
    "a > [backup 1] b > [backup 1] a: back with the same digits",
  ]
  max_backups = each(0..3)
  expect paths_of(lines, "12", max_backups: max_backups) == all[..max_backups + 1]
}

test "two routes that meet again aren't a loop" {
  expect paths_of(["a: c, b, c", "b: c", "c: =Albion"], "12", max_backups: 1) == [
    "a > c > operator Albion",
    "a > [backup 1] b > c > operator Albion",
    "a > [backup 2] c > operator Albion",
  ]
}

test "each of a rule's many backups has a path of its own" {
  expect paths_of(["a: =A, =B, =C, =D, b, =F", "b: =E"], "12") == [
    "a > operator A",
    "a > [backup 1] operator B",
    "a > [backup 2] operator C",
    "a > [backup 3] operator D",
    "a > [backup 4] b > operator E",
    "a > [backup 5] operator F",
  ]
}
