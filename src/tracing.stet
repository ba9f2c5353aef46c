// Follows one number from switch to switch, by its main routes and its backups.
import ./names { Name }
import ./routing { Route, Table }

// Each switch's table, by its name.
pub type Network = Map<Text, Table>

// A call's hop counter is one byte at most, even in SIP.
pub type HopLimit = Int where 0 <= it <= 255

pub data Call {
  start: Name,
  max_hops: HopLimit,  // from one switch to another
  max_backups: Size,   // that one call may take
}

// All that can become of a call from some point on.
pub type Outcome =
  | ends(End)
  | leaves(List<Branch>)  // by the main route, which is first, or by a backup

pub data Branch { route: Route, outcome: Outcome }

pub type End =
  | rings(Name)  // at this operator
  | loops        // it has been at this switch before, with the same digits
  | too_many_hops
  | no_such_switch
  | no_rule
  | barred     // its rule has no routes
  | too_short  // its route removes more digits than there are

// A call's arrival at a switch.
data Visit { switch: Name, digits: List<u8> }

type Tracer {
  trail: List<Visit> = [],  // the visits that led to the one that's being traced
}

pub fn trace(network: Network, call: Call, number: [u8]) -> Outcome {
  var tracer = Tracer {}
  tracer.arrive(network, call, Visit { switch: call.start, digits: number }, call.max_backups)
}

fn Tracer.arrive(edit self, network: Network, call: Call, here: Visit, backups: Size) -> Outcome {
  if @trail.has(here) { return :ends(:loops) }
  if @trail.size > call.max_hops { return :ends(:too_many_hops) }
  table = network.get(here.switch) else return :ends(:no_such_switch)
  prefix_size = table.longest_match(here.digits).prefix_size else return :ends(:no_rule)
  routes = table.rules[here.digits[..prefix_size]]
  if routes.is_empty() { return :ends(:barred) }

  var branches = List<Branch>()
  for rank, route in routes {
    if rank > 0 and backups == 0 { break }
    outcome = @leave(network, call, here, route, if rank == 0 { backups } else { backups - 1 })
    branches.push(Branch { route, outcome })
  }

  :leaves(branches)
}

fn Tracer.leave(
  edit self,
  network: Network,
  call: Call,
  here: Visit,
  route: Route,
  backups: Size,
) -> Outcome {
  if route.strip > here.digits.size { return :ends(:too_short) }
  match route.to {
    :operator(name) => :ends(:rings(name))
    :switch(name) => {
      next = Visit { switch: name, digits: concat([route.add, here.digits[route.strip..]]) }
      @trail.push(here)
      outcome = @arrive(network, call, next, backups)
      _ = @trail.pop()
      outcome
    }
  }
}
