// wherering --tables URL --register URL SWITCH RANGE
//
// Follows a range of numbers from a switch, and prints where each part of it would ring.
import cli
import client
import io
import settings
import system
import ./findings { Finding }
import ./names { Name }
import ./numbers { Length, Range }
import ./report
import ./runs { Run }
import ./servers { Servers, Unreadable }
import ./survey { Attempts, KeepsChanging, NoSuchStart }
import ./tracing { Call, HopLimit }

const program = "wherering"

// Shows where each number in a range would ring, and finds loops, dead ends and wrong operators.
data Options {
  switch: Name,             // where the calls start
  range: Text,              // such as 5550100, 5550100-5550199 or 55501xx
  tables: cli.Setting,      // the server that has the switches' routing tables
  register: cli.Setting,    // the server that says which operator holds each number
  backups: Size = 2,        // how many backup routes one call may take
  max_hops: HopLimit = 31,  // how many times a call may pass from one switch to another
  attempts: Attempts = 5,   // how many times to trace, if the tables or the register keep changing
}

Options is cli.Cli {
  switch as "SWITCH", range as "RANGE", tables as "--tables URL", register as "--register URL"
}

table Exit  | code: u8 {
  no_faults | 0
  faults    | 1
  bad_usage | 2
  no_report | 3
}

data Failure { exit: Exit, message: Text }

fn misuse(message: Str) -> Failure { Failure { exit: :bad_usage, message } }

fn connect(options: Options) -> Servers {
  tables_url = settings.parse_url(options.tables.setting())
    else fail misuse("--tables must be an http or https URL")
  register_url = settings.parse_url(options.register.setting())
    else fail misuse("--register must be an http or https URL")
  Servers(tables_url, register_url) catch e { fail misuse(e.operator_message()) }
}

fn run(options: Options) -> Exit {
  // The survey is the one that was asked for, and nothing is printed unless it succeeds.
  claim before survey.run(_, call, range, attempts) {
    last Range.parse(text) returned parsed
      and text == options.range
      and range == parsed
      and call
        == Call { start: options.switch, max_hops: options.max_hops, max_backups: options.backups }
      and attempts == options.attempts
  }

  claim before print_report(shown, length, start) {
    last survey.run(_, call, range, _) returned found
      and identical(shown, found)
      and length == range.length
      and start == call.start
  }

  claim never uses Stdout except [print_report]

  // The exit says that there's no fault only if a whole report was printed, and had none.
  claim if succeeds {
    print_report.calls.size == 1
      and print_report returned _
      and last survey.run returned found
      and result
        == if found.any(run => run.value.has_fault()) { Exit.faults } else { Exit.no_faults }
  }

  claim if fails Failure(failure) { failure.exit is :bad_usage | :no_report }

  range = Range.parse(options.range) catch e { fail misuse("{e.message}") }
  servers = connect(options)
  call = Call { start: options.switch, max_hops: options.max_hops, max_backups: options.backups }

  found = survey.run(servers, call, range, options.attempts) catch e {
    fail match e {
      NoSuchStart(_) => misuse("the server at --tables has no switch named {call.start}")
      KeepsChanging(busy) => Failure {
        exit: :no_report,
        message: "gave up, since something changed during every trace, most recently {busy.what}",
      }
      Unreadable(failed) => Failure {
        exit: :no_report,
        message: "can't read {failed.what}: {failed.why}",
      }
    }
  }

  print_report(found, range.length, call.start) catch e {
    fail Failure { exit: :no_report, message: "the report is incomplete: {e}" }
  }

  if found.any(run => run.value.has_fault()) { :faults } else { :no_faults }
}

fn print_report(found: [Run<Finding>], length: Length, start: Str) {
  // Each finding is printed once, and in order.
  claim if succeeds {
    io.printed()
      == found.flat_map(run => report.entry(run, length, start).bytes) + report.summary(found).bytes
  }

  print_entries(found, length, start)
  io.with_stdout(add => add(report.summary(found)))
}

// This is a function of its own so that the prover can follow what its loop prints.
fn print_entries(found: [Run<Finding>], length: Length, start: Str) {
  claim if succeeds {
    io.printed() == found.flat_map(run => report.entry(run, length, start).bytes)
  }

  io.with_stdout(add => for run in found { add(report.entry(run, length, start)) })
}

fn main() -> u8 {
  claim every run returned exit {
    result == if exit is :no_faults { 0 } else { 1 }
  }

  claim if run failed _ { result is 2 | 3 }

  options = cli.read<Options>(program) catch e { return cli.report(e) }

  // The client needn't log a call that fails, since that's reported here.
  with Http = client.new_pool(quiet: true) {
    exit = run(options) catch failure {
      return io.report(failure.exit.code, "wherering: {system.unquoted_line(failure.message)}")
    }

    exit.code
  }
}
