// Why a trace of one number holds for every other that differs only in its free digits.
part of tracing

// Where this visit would have been if `other` had been dialed, and had taken the same routes.
spec fn Visit.stop_for(self, other: [u8]) -> Stop {
  added = @digits.size - @kept
  Stop { switch: @switch, digits: @digits[..added] + other[max(other.size - @kept, 0)..] }
}

spec fn stops_for(trail: [Visit], other: [u8]) -> [Stop] {
  trail.map(visit => visit.stop_for(other))
}

// Whether `other` has the dialed digits that this visit has kept, apart from the last `free`.
spec fn Visit.fits(self, other: [u8], free: Int) -> Bool {
  @kept <= other.size and every i in 0..@kept - max(free, 0) {
    @digits[@digits.size - @kept + i] == other[other.size - @kept + i]
  }
}

spec fn all_fit(trail: [Visit], here: Visit, other: [u8], free: Int) -> Bool {
  here.fits(other, free) and every visit in trail { visit.fits(other, free) }
}

// Whether the first `count` digits of this visit include none of the last `free` dialed digits.
spec fn Visit.is_fixed(self, count: Int, free: Int) -> Bool {
  count <= @digits.size - min(@kept, free)
}

proof fn fixed_digits_match(visit: Visit, other: [u8], count: Int, free: Int) {
  require 0 <= count, 0 <= free, visit.fits(other, free), visit.is_fixed(count, free)

  claim visit.stop_for(other).digits.size == visit.digits.size
  claim visit.stop_for(other).digits[..count] == visit.digits[..count]
}

proof fn arrival_is_unique(
  a: Outcome,
  b: Outcome,
  network: Network,
  call: Call,
  trail: [Stop],
  here: Stop,
  backups: Int,
) {
  require is_arrival(a, network, call, trail, here, backups)
  require is_arrival(b, network, call, trail, here, backups)

  claim a == b

  if a is :leaves(ours) and b is :leaves(theirs) {
    prove every rank in 0..ours.size { ours[rank] == theirs[rank] } by {
      departure_is_unique(
        ours[rank],
        theirs[rank],
        network,
        call,
        trail,
        here,
        backups - min(rank, 1),
      )
    }
  }
}

proof fn departure_is_unique(
  a: Branch,
  b: Branch,
  network: Network,
  call: Call,
  trail: [Stop],
  here: Stop,
  backups: Int,
) {
  require a.route == b.route
  require is_departure(a, network, call, trail, here, backups)
  require is_departure(b, network, call, trail, here, backups)

  claim a == b

  if a.route.to is :switch(name) and a.route.strip <= here.digits.size {
    next = Stop { switch: name, digits: a.route.add.bytes + here.digits[a.route.strip..] }
    arrival_is_unique(a.outcome, b.outcome, network, call, trail + [here], next, backups)
  }
}

proof fn same_arrival(
  outcome: Outcome,
  a: Network,
  b: Network,
  call: Call,
  trail: [Stop],
  here: Stop,
  backups: Int,
) {
  require is_arrival(outcome, a, call, trail, here, backups)
  require every switch: Text {
    if reaches(here.switch, outcome, switch) { a.get(switch) == b.get(switch) }
  }

  claim is_arrival(outcome, b, call, trail, here, backups)

  if trail.has(here) or trail.size > call.max_hops { return }

  if outcome is :leaves(branches) {
    prove every rank in 0..branches.size {
      is_departure(branches[rank], b, call, trail, here, backups - min(rank, 1))
    } by {
      same_departure(branches[rank], a, b, call, trail, here, backups - min(rank, 1))
    }
  }
}

proof fn same_departure(
  branch: Branch,
  a: Network,
  b: Network,
  call: Call,
  trail: [Stop],
  here: Stop,
  backups: Int,
) {
  require is_departure(branch, a, call, trail, here, backups)
  require every switch: Text {
    if branch.route.to is :switch(next) and reaches(next, branch.outcome, switch) {
      a.get(switch) == b.get(switch)
    }
  }

  claim is_departure(branch, b, call, trail, here, backups)

  route = branch.route
  if route.to is :switch(name) and route.strip <= here.digits.size {
    next = Stop { switch: name, digits: route.add.bytes + here.digits[route.strip..] }
    same_arrival(branch.outcome, a, b, call, trail + [here], next, backups)
  }
}
