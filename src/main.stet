// wherering RANGE
import cli
import ./numbers { Range }

// Shows where each number in a range would ring.
data Options {
  range: Text,  // such as 5550100, 5550100-5550199 or 55501xx
}

Options is cli.Cli { range as "RANGE" }

fn main() -> u8 {
  options = cli.read<Options>("wherering") catch e { return cli.report(e) }
  range = Range.parse(options.range) catch e {
    return cli.report(cli.invalid("wherering", e.message))
  }

  Console.print("{range}: {range.count().with_noun("number", "numbers")}")
  0
}
