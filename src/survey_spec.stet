// The terms in which a survey's claims speak of what the servers answered.
part of survey

// Whether the network has these tables, and lacks the switches that turned out not to exist. It may
// have anything at all for a switch that wasn't asked about.
spec fn Tables.agrees_with(self, network: Network) -> Bool {
  every switch in @asked { @network.get(switch) == network.get(switch) }
}

spec fn Tables.are_same_as(self, other: Tables) -> Bool {
  (every switch: Text { @asked.has(switch) == other.asked.has(switch) })
    and @agrees_with(other.network)
}

// Whether the server gave this answer, during the call that the claim is about.
spec fn was_read(switch: Str, table: Table?) -> Bool {
  any Servers.table(_, name) returned answer { name == switch and identical(answer, table) }
}

spec fn was_answered(switch: Str) -> Bool {
  any Servers.table(_, name) returned _ { name == switch }
}

spec fn Tables.were_read(self) -> Bool {
  every switch in @asked { was_read(switch, @network.get(switch)) }
}

spec fn Tables.were_read_or_kept(self, earlier: Tables) -> Bool {
  every switch in @asked {
    was_read(switch, @network.get(switch))
      or (earlier.asked.has(switch)
        and identical(earlier.network.get(switch), @network.get(switch)))
  }
}

// Whether the last two reads of the register gave the same blocks.
spec fn is_register_unchanged() -> Bool {
  reads = Servers.register.calls
  reads.size >= 2
    and reads[reads.size - 2].result is some(earlier)
    and reads[reads.size - 1].result is some(latest)
    and earlier.held == latest.held
}
