// Lists the ways that a call can go, each from its first switch to its end.
import ./routing { Route }
import ./tracing { End, Outcome }

// `rank` is 0 for a rule's main route, 1 for its first backup, and so on.
pub data Hop { rank: Size, route: Route }

pub data CallPath { hops: List<Hop>, end: End }

// Whether a call can end this way, by its main routes or by backups.
pub spec fn can_end(outcome: Outcome, end: End) -> Bool {
  match outcome {
    :ends(only) => only == end
    :leaves(branches) => branches.count(branch => can_end(branch.outcome, end)) > 0
  }
}

// Whether a call can take these hops, in this order, and then end this way.
pub spec fn can_go(outcome: Outcome, hops: [Hop], end: End) -> Bool {
  decreases hops.size

  match outcome {
    :ends(only) => hops.size == 0 and only == end
    :leaves(branches) => hops.size > 0
      and branches.get(hops[0].rank) is some(branch)
      and branch.route == hops[0].route
      and can_go(branch.outcome, hops[1..], end)
  }
}

pub spec fn CallPath.takes_backup(self) -> Bool { @takes_backup_after(0) }

spec fn CallPath.takes_backup_after(self, hop_count: Int) -> Bool {
  any i in max(hop_count, 0)..@hops.size { @hops[i].rank > 0 }
}

// The first path is the one that takes no backup.
pub fn all_of(outcome: Outcome) -> List<CallPath> {
  claim every end: End { can_end(outcome, end) == result.any(path => path.end == end) }
  claim every path: CallPath { result.has(path) == can_go(outcome, path.hops, path.end) }
  claim every i in 1..result.size { result[i].takes_backup() }

  var hops = List<Hop>(), found = List<CallPath>()
  collect(outcome, edit hops, edit found)
  found
}

// Whether this path begins with `hops`, and goes on in a way that `outcome` allows.
spec fn CallPath.continues(self, hops: [Hop], outcome: Outcome) -> Bool {
  hops.is_prefix_of(@hops) and can_go(outcome, @hops[hops.size..], @end)
}

fn collect(outcome: Outcome, edit hops: List<Hop>, edit found: List<CallPath>) {
  claim every end: End {
    found.any(path => path.end == end)
      == ((old found).any(path => path.end == end) or can_end(outcome, end))
  }

  spec before = old hops
  claim hops == before and (old found).is_prefix_of(found)
  claim every i in old found.size..found.size { found[i].continues(before, outcome) }
  claim every path: CallPath {
    if path.continues(before, outcome) { found.has(path) }
  }

  claim every i in old found.size + 1..found.size { found[i].takes_backup_after(before.size) }

  match outcome {
    :ends(end) => found.push(CallPath { hops, end })
    :leaves(branches) => for rank, branch in branches {
      invariant rank > 0 or found.size == old found.size

      // Every path by an earlier route has been found.
      invariant every path: CallPath {
        if path.continues(before, outcome) and path.hops[before.size].rank < rank {
          found.has(path)
        }
      }

      hops.push(Hop { rank, route: branch.route })
      collect(branch.outcome, edit hops, edit found)
      _ = hops.pop()
    }
  }
}

// As in "city > [backup 1, strip 1, add 44] docks > operator Albion".
pub fn CallPath.describe(self, start: Str) -> Text {
  var text: Text = start
  for hop in @hops { text.add(" > {hop.describe()}") }

  text + match @end {
    :rings(_) => ""
    :loops => ": back with the same digits"
    :too_many_hops => ": over the hop limit"
    :no_such_switch => ": no such switch"
    :no_rule => ": no rule matches"
    :barred => ": barred"
    :too_short => ": too few digits to strip"
  }
}

fn Hop.describe(self) -> Text {
  var notes = List<Text>()
  if @rank > 0 { notes.push("backup {@rank}") }
  if @route.strip > 0 { notes.push("strip {@route.strip}") }
  if not @route.add.is_empty() { notes.push("add {@route.add}") }

  destination: Text = match @route.to {
    :switch(name) => name
    :operator(name) => "operator {name}"
  }

  if notes.is_empty() { destination } else { "[{notes.join(", ")}] {destination}" }
}
