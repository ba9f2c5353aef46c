// wherering --tables URL --register URL SWITCH RANGE
//
// Follows a range of numbers from a switch, and prints where each part of it would ring.
import cli
import client
import io
import settings
import system
import ./names { Name }
import ./numbers { Range }
import ./report
import ./servers { Servers, Unreadable }
import ./survey { Attempts, KeepsChanging, NoSuchStart }
import ./tracing { Call, HopLimit }

const program = "wherering"

// Shows where each number in a range would ring, and finds loops, dead ends and wrong operators.
data Options {
  switch: Name,             // where the calls start
  range: Text,              // such as 5550100, 5550100-5550199 or 55501xx
  tables: cli.Setting,      // the server that has the switches' routing tables
  register: cli.Setting,    // the server that says which operator holds each number
  backups: Size = 2,        // how many backup routes one call may take
  max_hops: HopLimit = 31,  // how many times a call may pass from one switch to another
  attempts: Attempts = 5,   // how many times to trace, if the tables or the register keep changing
}

Options is cli.Cli {
  switch as "SWITCH", range as "RANGE", tables as "--tables URL", register as "--register URL"
}

table Exit  | code: u8 {
  no_faults | 0
  faults    | 1
  bad_usage | 2
  no_report | 3
}

data Failure { exit: Exit, message: Text }

fn misuse(message: Str) -> Failure { Failure { exit: :bad_usage, message } }

fn connect(options: Options) -> Servers {
  tables_url = settings.parse_url(options.tables.setting())
    else fail misuse("--tables must be an http or https URL")
  register_url = settings.parse_url(options.register.setting())
    else fail misuse("--register must be an http or https URL")
  Servers(tables_url, register_url) catch e { fail misuse(e.operator_message()) }
}

fn run(options: Options) -> Exit {
  range = Range.parse(options.range) catch e { fail misuse("{e.message}") }
  servers = connect(options)
  call = Call { start: options.switch, max_hops: options.max_hops, max_backups: options.backups }

  found = survey.run(servers, call, range, options.attempts) catch e {
    fail match e {
      NoSuchStart(_) => misuse("the server at --tables has no switch named {call.start}")
      KeepsChanging(busy) => Failure {
        exit: :no_report,
        message: "gave up, since something changed during every trace, most recently {busy.what}",
      }
      Unreadable(failed) => Failure {
        exit: :no_report,
        message: "can't read {failed.what}: {failed.why}",
      }
    }
  }

  io.with_stdout(add => {
    for run in found { add(report.entry(run, range.length, call.start)) }
    add(report.summary(found))
  }) catch e {
    fail Failure { exit: :no_report, message: "the report is incomplete: {e}" }
  }

  if found.any(run => run.value.has_fault()) { :faults } else { :no_faults }
}

fn main() -> u8 {
  options = cli.read<Options>(program) catch e { return cli.report(e) }

  // The client needn't log a call that fails, since that's reported here.
  with Http = client.new_pool(quiet: true) {
    exit = run(options) catch failure {
      return io.report(failure.exit.code, "wherering: {system.unquoted_line(failure.message)}")
    }

    exit.code
  }
}
