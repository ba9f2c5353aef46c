// Follows one number from switch to switch, by its main routes and its backups.
part tracing_spec, proofs/tracing

import ./names { Name }
import ./routing { Route, Table }

// Each switch's table, by its name.
pub type Network = Map<Text, Table>

// A call's hop counter is one byte at most, even in SIP.
pub type HopLimit = Int where 0 <= it <= 255

pub data Call {
  start: Name,
  max_hops: HopLimit,  // from one switch to another
  max_backups: Size,   // that one call may take
}

// All that can become of a call from some point on.
pub type Outcome =
  | ends(End)
  | leaves(List<Branch>)  // by the main route, which is first, or by a backup

pub data Branch { route: Route, outcome: Outcome }

pub type End =
  | rings(Name)  // at this operator
  | loops        // it has been at this switch before, with the same digits
  | too_many_hops
  | no_such_switch
  | no_rule
  | barred     // its rule has no routes
  | too_short  // its route removes more digits than there are

pub data Trace {
  outcome: Outcome,
  free: Size,  // this many of the number's last digits could be anything, with the same outcome
}

// A call's arrival at a switch. Rewrites only touch the front, so the last `kept` digits are still
// those that were dialed, and the rest were added by routes.
data Visit { switch: Name, digits: List<u8>, kept: Size } where kept <= digits.size

type Tracer {
  trail: List<Visit> = [],  // the visits that led to the one that's being traced
  free: Size,               // how many of the last dialed digits no decision has depended on
}

pub fn trace(network: Network, call: Call, number: [u8]) -> Trace {
  claim result.free <= number.size
  claim every other: List<u8> {
    fixed = number.size - result.free
    if other.size == number.size and other[..fixed] == number[..fixed] {
      is_outcome(result.outcome, network, call, other)
    }
  }

  var tracer = Tracer { free: number.size }
  start = Visit { switch: call.start, digits: number, kept: number.size }
  outcome = tracer.arrive(network, call, start, call.max_backups)
  Trace { outcome, free: tracer.free }
}

// Returns how many of the `free` digits are left once a decision has read the first `count` digits
// of this visit. Reading only digits that routes added says nothing about the dialed number.
fn Visit.free_after(self, count: Size, free: Size) -> Size {
  require count <= @digits.size

  claim result <= free and @is_fixed(count, result)

  unseen = @digits.size - count
  if unseen < @kept { min(free, unseen) } else { free }
}

// The answer may differ between numbers that have matched the same rules so far. If a switch
// replaces the first digit with 5 and sends the call to itself, 512 loops at once and 412 doesn't.
fn Tracer.has_been(edit self, here: Visit) -> Bool {
  proved require every visit in @trail { here.kept <= visit.kept }

  claim @trail == old @trail and @free <= old @free
  claim every other: List<u8> {
    if all_fit(@trail, here, other, @free) {
      result == stops_for(@trail, other).has(here.stop_for(other))
    }
  }

  // Both visits end with the dialed digits that `here` has kept, so only the others can differ.
  added = here.digits.size - here.kept
  for earlier in @trail {
    if earlier.switch != here.switch or earlier.digits.size != here.digits.size { continue }
    var same = 0
    while same < added and earlier.digits[same] == here.digits[same] { same += 1 }
    @free = earlier.free_after(min(same + 1, added), @free)
    if same == added { return true }
  }

  false
}

fn Tracer.arrive(edit self, network: Network, call: Call, here: Visit, backups: Size) -> Outcome {
  proved require every visit in @trail { here.kept <= visit.kept }

  claim @trail == old @trail and @free <= old @free
  claim every other: List<u8> {
    if all_fit(@trail, here, other, @free) {
      is_arrival(result, network, call, stops_for(@trail, other), here.stop_for(other), backups)
    }
  }

  if @has_been(here) { return :ends(:loops) }
  if @trail.size > call.max_hops { return :ends(:too_many_hops) }
  table = network.get(here.switch) else return :ends(:no_such_switch)
  found = table.longest_match(here.digits)
  @free = here.free_after(found.examined, @free)
  spec free_at_match = @free
  prove every other: List<u8> {
    if here.fits(other, free_at_match) {
      digits = here.stop_for(other).digits
      table.longest_prefix(digits, digits.size) == found.prefix_size
        and digits[..found.examined] == here.digits[..found.examined]
    }
  } by {
    fixed_digits_match(here, other, found.examined, free_at_match)
  }

  prefix_size = found.prefix_size else return :ends(:no_rule)
  routes = table.rules[here.digits[..prefix_size]]
  if routes.is_empty() { return :ends(:barred) }

  var branches = List<Branch>()
  for rank, route in routes {
    invariant @trail == old @trail and @free <= free_at_match
    invariant branches.size == rank and (backups > 0 or rank <= 1)
    invariant every i in 0..branches.size { branches[i].route == routes[i] }
    invariant every other: List<u8> {
      if all_fit(@trail, here, other, @free) {
        every i in 0..branches.size {
          is_departure(
            branches[i],
            network,
            call,
            stops_for(@trail, other),
            here.stop_for(other),
            backups - min(i, 1),
          )
        }
      }
    }

    if rank > 0 and backups == 0 { break }
    outcome = @leave(network, call, here, route, if rank == 0 { backups } else { backups - 1 })
    branches.push(Branch { route, outcome })
  }

  :leaves(branches)
}

fn Tracer.leave(
  edit self,
  network: Network,
  call: Call,
  here: Visit,
  route: Route,
  backups: Size,
) -> Outcome {
  proved require every visit in @trail { here.kept <= visit.kept }

  claim @trail == old @trail and @free <= old @free
  claim every other: List<u8> {
    if all_fit(@trail, here, other, @free) {
      is_departure(
        Branch { route, outcome: result },
        network,
        call,
        stops_for(@trail, other),
        here.stop_for(other),
        backups,
      )
    }
  }

  if route.strip > here.digits.size { return :ends(:too_short) }
  match route.to {
    :operator(name) => :ends(:rings(name))
    :switch(name) => {
      rest = here.digits[route.strip..]
      next = Visit {
        switch: name,
        digits: concat([route.add, rest]),
        kept: min(here.kept, rest.size),
      }

      @trail.push(here)
      outcome = @arrive(network, call, next, backups)
      _ = @trail.pop()
      outcome
    }
  }
}
