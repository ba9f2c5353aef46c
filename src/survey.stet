// Traces a range through the live network, fetching each table when a call first reaches it.
//
// Tables are read at different times, so together they may describe a network that never existed.
// So once a trace is done, everything that it used is read again. If nothing has changed, then it
// was all true at once, between the last of the first reads and the first of the second.
//
// Only a version shows that nothing changed and changed back. The register and a missing switch
// have none, so they're read again first, while each table that has one is between its two reads.
part survey_spec, proofs/survey

import system
import tasks
import ./findings { Finding }
import ./numbers { Range }
import ./routing { Table }
import ./runs { Run }
import ./servers { Servers }
import ./splitting
import ./tracing { Call, Network, Outcome }

const max_calls_at_once = 8

pub type Attempts = Int where it >= 1

pub data NoSuchStart {}
pub data KeepsChanging { what: Text }

// What's been learned from the tables' server.
type Tables {
  network: Network = Map(),
  asked: Set<Text> = Set(),  // the switches in `network`, and those that turned out not to exist
}

pub fn run(servers: Servers, call: Call, range: Range, attempts: Attempts) -> List<Run<Finding>> {
  claim if succeeds {
    runs.tile(result, range.first, range.last) and runs.are_compact(result)
  }

  // The findings are true of the register that was read last, and of any network that has the
  // tables that were read last. So no other switch's table could make a difference.
  claim if succeeds {
    last Tables.fetch(tables) returned _
      and last Servers.register(_, asked) returned register
      and asked == range
      and every network: Network {
        if tables.agrees_with(network) {
          findings.are_true_of(result, network, register, call, range.length)
        }
      }
  }

  // Both were read after the last trace, and the register was also read before it.
  claim if succeeds {
    after Tables.trace returned _ { Tables.fetch called and Servers.register called }
  }

  claim before Servers.register(_, asked) {
    asked == range and Servers.register.calls.size == Tables.trace.calls.size
  }

  // Those last reads gave just what the reads before them had.
  claim before Tables.refresh(tables, _) { tables.were_read() }
  claim if succeeds {
    last Tables.trace(traced) returned _
      and last Tables.fetch(latest) returned _
      and traced.are_same_as(latest)
  }

  claim if succeeds { is_register_unchanged() }

  // The register has no version, so it's read between the two reads of each table.
  claim before Tables.refresh(_, _) { Servers.register.calls.size == Tables.trace.calls.size + 1 }

  // There are no findings once any read has failed.
  claim if succeeds { Servers.table never failed and Servers.register never failed }

  var tables = Tables {}, register = servers.register(range), attempt = 1
  loop {
    invariant tables.were_read()
    invariant Servers.register.calls.size == Tables.trace.calls.size + 1
    invariant Servers.table never failed and Servers.register never failed
    invariant Servers.register.calls[Servers.register.calls.size - 1].result is some(previous)
      and identical(previous, register)

    outcomes = tables.trace(servers, call, range)
    spec traced = tables

    latest = servers.register(range)
    var changed: List<Text> = tables.refresh(servers).map(switch => "the table of switch {switch}")
    if latest.held != register.held { changed.push("the register") }
    register = latest

    if changed.is_empty() {
      if not tables.network.has(call.start) { fail NoSuchStart {} }
      prove every network: Network {
        if tables.agrees_with(network) { traced.agrees_with(network) }
      } by {
        same_tables_agree(traced, tables, network)
      }

      return findings.compare(outcomes, register)
    }

    what = changed.join(", ")
    if attempt == attempts { fail KeepsChanging { what } }
    Log.line("wherering: tracing again, after a change to {system.unquoted_line(what)}")
    attempt += 1
  }
}

// A switch that hasn't been fetched looks like one that doesn't exist, so each pass goes one switch
// further than the last, until a pass reaches nothing new.
fn Tables.trace(edit self, servers: Servers, call: Call, range: Range) -> List<Run<Outcome>> {
  claim if succeeds { runs.tile(result, range.first, range.last) }

  // The switches that weren't asked about make no difference, whatever their tables are.
  claim if succeeds {
    every network: Network {
      if @agrees_with(network) { splitting.are_outcomes(result, network, call, range.length) }
    }
  }

  claim if succeeds { @were_read_or_kept(old self) and Servers.table never failed }

  loop {
    invariant @were_read_or_kept(old self) and Servers.table never failed

    outcomes = splitting.split(@network, call, range)
    var reached = Set<Text>()
    for index, run in outcomes {
      invariant all_are_reached(call.start, outcomes[..index], reached)

      add_reached(call.start, run.value, edit reached)
    }

    wanted = reached.difference(@asked).keys()
    if wanted.is_empty() {
      spec traced = @network

      // A table that only an earlier attempt reached may change without spoiling this one.
      @network.retain((switch, _) => reached.has(switch))
      @asked = reached
      prove all_are_reached(call.start, outcomes, @asked)
      prove every switch in @asked { identical(@network.get(switch), traced.get(switch)) }
      prove every network: Network {
        if @agrees_with(network) {
          splitting.are_outcomes(outcomes, network, call, range.length)
        }
      } by {
        same_outcomes(outcomes, traced, network, call, range.length)
      }

      return outcomes
    }

    @fetch(servers, wanted)
  }
}

// Reads every table again, and returns the switches whose tables have changed, come or gone.
fn Tables.refresh(edit self, servers: Servers) -> List<Text> {
  claim if succeeds {
    last Tables.fetch(latest) returned _ and identical(self, latest)
  }

  // Every table comes from this call, and none is carried over.
  claim if succeeds { @were_read() and Servers.table never failed }
  claim if succeeds { result.is_empty() == (old self).are_same_as(self) }

  // Whatever has no version has been read before any table that has one is asked for.
  spec traced = old self
  claim before Tables.fetch(_, _, switches) {
    if switches.any(switch => traced.network.get(switch)?.version is not none) {
      every other in traced.asked {
        if traced.network.get(other)?.version is none { was_answered(other) }
      }
    }
  }

  switches = @asked.keys()
  var latest = Tables {}
  latest.fetch(servers, switches.filter(switch => not @has_version(switch)))
  latest.fetch(servers, switches.filter(switch => @has_version(switch)))
  prove every switch: Text { latest.asked.has(switch) == @asked.has(switch) }
  changed = switches.filter(switch => @network.get(switch) != latest.network.get(switch))
  prove if changed.size > 0 {
    @asked.has(changed[0]) and @network.get(changed[0]) != latest.network.get(changed[0])
  }

  self = latest
  changed
}

fn Tables.has_version(self, switch: Str) -> Bool {
  @network.get(switch) is some(table) and table.version is not none
}

fn Tables.put(edit self, switch: Str, take table: Table?) {
  claim identical(@network.get(switch), old table)
  claim every other: Text {
    @asked.has(other) == (other == switch or (old @asked).has(other))
  }

  claim every other: Text {
    other == switch or identical(@network.get(other), (old @network).get(other))
  }

  @asked.add(switch)
  if take table is some(found) {
    @network[switch] = found
  } else {
    _ = @network.swap_remove(switch)
  }
}

// Asks the server about these switches, and keeps its answers.
fn Tables.fetch(edit self, servers: Servers, switches: [Text]) {
  claim if succeeds { @were_read_or_kept(old self) and Servers.table never failed }
  claim if succeeds {
    every switch: Text {
      @asked.has(switch) == ((old @asked).has(switch) or switches.has(switch))
    }
  }

  answers = tasks.map(switches, max_tasks: max_calls_at_once, switch => servers.table(switch))
  prove every i in 0..switches.size { was_read(switches[i], answers[i]) }
  for index, table in take answers { @put(switches[index], table) }
}

// Adds the switches whose tables this outcome depends on. It's the outcome of arriving at `switch`.
fn add_reached(switch: Str, outcome: Outcome, edit reached: Set<Text>) {
  claim every other: Text {
    reached.has(other) == ((old reached).has(other) or tracing.reaches(switch, outcome, other))
  }

  if outcome is :ends(:too_many_hops | :too_short) { return }  // The call never got there.

  reached.add(switch)
  if outcome is :leaves(branches) {
    for branch in branches {
      if branch.route.to is :switch(next) { add_reached(next, branch.outcome, edit reached) }
    }
  }
}
