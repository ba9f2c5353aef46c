// What becomes of one call, in the spec's own terms. It knows nothing of ranges or free digits.
part of tracing

// A switch, and the digits that it receives.
pub spec data Stop { switch: Text, digits: List<u8> }

pub spec fn is_outcome(outcome: Outcome, network: Network, call: Call, number: [u8]) -> Bool {
  is_arrival(
    outcome,
    network,
    call,
    [],
    Stop { switch: call.start, digits: number },
    call.max_backups,
  )
}

// Whether this is all that can become of a call that gets to `here` by way of `trail`, and may
// still take this many backups.
pub spec fn is_arrival(
  outcome: Outcome,
  network: Network,
  call: Call,
  trail: [Stop],
  here: Stop,
  backups: Int,
) -> Bool {
  if trail.has(here) { return outcome is :ends(:loops) }
  if trail.size > call.max_hops { return outcome is :ends(:too_many_hops) }
  table = network.get(here.switch) else return outcome is :ends(:no_such_switch)
  size = table.longest_prefix(here.digits, here.digits.size) else return outcome is :ends(:no_rule)
  routes = table.rules[here.digits[..size]]
  if routes.size == 0 { return outcome is :ends(:barred) }

  outcome is :leaves(branches)
    and branches.size == (if backups > 0 { routes.size } else { 1 })
    and every rank in 0..branches.size {
      branches[rank].route == routes[rank]
        and is_departure(branches[rank], network, call, trail, here, backups - min(rank, 1))
    }
}

pub spec fn is_departure(
  branch: Branch,
  network: Network,
  call: Call,
  trail: [Stop],
  here: Stop,
  backups: Int,
) -> Bool {
  route = branch.route
  if route.strip > here.digits.size { return branch.outcome is :ends(:too_short) }
  match route.to {
    :operator(name) => branch.outcome is :ends(:rings(operator)) and operator == name
    :switch(name) => {
      next = Stop { switch: name, digits: route.add.bytes + here.digits[route.strip..] }
      is_arrival(branch.outcome, network, call, trail + [here], next, backups)
    }
  }
}

// A number has only one outcome, so it doesn't matter which range it was traced in.
pub proof fn outcome_is_unique(a: Outcome, b: Outcome, network: Network, call: Call, number: [u8]) {
  require is_outcome(a, network, call, number), is_outcome(b, network, call, number)

  claim a == b

  start = Stop { switch: call.start, digits: number }
  arrival_is_unique(a, b, network, call, [], start, call.max_backups)
}

// Whether this outcome depends on the table of `other`. It's the outcome of arriving at `switch`.
pub spec fn reaches(switch: Str, outcome: Outcome, other: Str) -> Bool {
  match outcome {
    :ends(:too_many_hops | :too_short) => false  // The call never got there.
    :ends(_) => switch == other
    :leaves(branches) => switch == other
      or branches.count(branch => {
        branch.route.to is :switch(next) and reaches(next, branch.outcome, other)
      }) > 0
  }
}

// A number has the same outcome in two networks, if they agree on the tables that it reaches.
pub proof fn only_reached_tables_matter(
  outcome: Outcome,
  a: Network,
  b: Network,
  call: Call,
  number: [u8],
) {
  require is_outcome(outcome, a, call, number)
  require every switch: Text {
    if reaches(call.start, outcome, switch) { a.get(switch) == b.get(switch) }
  }

  claim is_outcome(outcome, b, call, number)

  start = Stop { switch: call.start, digits: number }
  same_arrival(outcome, a, b, call, [], start, call.max_backups)
}
