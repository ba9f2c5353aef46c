// Why a trace is still true of the tables that were read after it.
part of survey

spec fn all_are_reached(start: Str, outcomes: [Run<Outcome>], reached: Set<Text>) -> Bool {
  every run in outcomes {
    every switch: Text {
      if tracing.reaches(start, run.value, switch) { reached.has(switch) }
    }
  }
}

proof fn same_outcomes(outcomes: [Run<Outcome>], a: Network, b: Network, call: Call, length: Int) {
  require splitting.are_outcomes(outcomes, a, call, length)
  require every run in outcomes {
    every switch: Text {
      if tracing.reaches(call.start, run.value, switch) { a.get(switch) == b.get(switch) }
    }
  }

  claim splitting.are_outcomes(outcomes, b, call, length)

  prove every run in outcomes {
    every number in run.first..=run.last {
      tracing.is_outcome(run.value, b, call, zero_padded(number, length))
    }
  } by {
    tracing.only_reached_tables_matter(run.value, a, b, call, zero_padded(number, length))
  }
}

proof fn same_tables_agree(a: Tables, b: Tables, network: Network) {
  require a.are_same_as(b), b.agrees_with(network)

  claim a.agrees_with(network)

  prove every switch in a.asked { a.network.get(switch) == network.get(switch) } by {
    equal_tables(a.network.get(switch), b.network.get(switch), network.get(switch))
  }
}

proof fn equal_tables(a: Table?, b: Table?, c: Table?) {
  require a == b, b == c

  claim a == c
}
