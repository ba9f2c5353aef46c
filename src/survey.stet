// Traces a range through the live network, fetching each table when a call first reaches it.
import tasks
import ./findings { Finding }
import ./numbers { Range }
import ./runs { Run }
import ./servers { Servers }
import ./splitting
import ./tracing { Call, Network, Outcome }

const max_calls_at_once = 8

pub data NoSuchStart {}

// What's been learned from the tables' server.
type Tables {
  network: Network = Map(),
  asked: Set<Text> = Set(),  // the switches in `network`, and those that turned out not to exist
}

pub fn run(servers: Servers, call: Call, range: Range) -> List<Run<Finding>> {
  var tables = Tables {}
  register = servers.register(range)
  outcomes = tables.trace(servers, call, range)
  if not tables.network.has(call.start) { fail NoSuchStart {} }
  findings.compare(outcomes, register)
}

// A switch that hasn't been fetched looks like one that doesn't exist, so each pass goes one switch
// further than the last, until a pass reaches nothing new.
fn Tables.trace(edit self, servers: Servers, call: Call, range: Range) -> List<Run<Outcome>> {
  loop {
    outcomes = splitting.split(@network, call, range)
    var reached = Set<Text>()
    for run in outcomes { add_reached(call.start, run.value, edit reached) }

    wanted = reached.difference(@asked).keys()
    if wanted.is_empty() { return outcomes }
    @fetch(servers, wanted)
  }
}

fn Tables.fetch(edit self, servers: Servers, switches: [Text]) {
  fetched = tasks.map(switches, max_tasks: max_calls_at_once, switch => servers.table(switch))
  for index, table in take fetched {
    @asked.add(switches[index])
    if take table is some(found) { @network[switches[index]] = found }
  }
}

// Adds the switches whose tables this outcome depends on. It's the outcome of arriving at `switch`.
fn add_reached(switch: Str, outcome: Outcome, edit reached: Set<Text>) {
  if outcome is :ends(:too_many_hops | :too_short) { return }  // The call never got there.

  reached.add(switch)
  if outcome is :leaves(branches) {
    for branch in branches {
      if branch.route.to is :switch(next) { add_reached(next, branch.outcome, edit reached) }
    }
  }
}
