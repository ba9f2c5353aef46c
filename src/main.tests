// These tests run the real main against fakes of both servers, on a simulated network and clock.
import gzip
import json
import server/scenarios {
  Behavior, CommandResult, FakeResponse, PeerRequest, Peers, peer_address, run_command, set_peer,
  set_peer_behavior,
}
import ./model
import ./paths { CallPath }
import ./register { Block, Page }
import ./routing { Listing, Route, Rule }
import ./sketches

with scenarios

// ## The fake servers

const page_size = 2

// What the servers hold at one time.
data World { rules: model.Rules, register: Page, version: Text? = none }

fn world_of(lines: [Str], blocks: [Str]) -> World {
  World { rules: sketches.rules_of(lines), register: sketches.page_of(blocks) }
}

// Once a resource has been read `good_reads` times, the next calls for it get this response. A
// resource is a switch's name, or for a page of the register, the first number that's asked about.
data Outage {
  resource: Text,
  good_reads: Size,
  bad_reads: Int = Int.max_value(),
  response: FakeResponse,
}

shared type FakeServers {
  worlds: List<World> = [],  // one for each call to either server, and then the last stays
  calls: Size = 0,
  fetched: List<Text> = [],    // the switch that each call for a table named
  base_path: List<Text> = [],  // what both servers' paths begin with
  outage: Outage? = none,
  outage_calls: Size = 0,  // for the outage's resource, including the good reads
}

fn FakeServers.outage_response(edit self, resource: Str) -> FakeResponse? {
  outage = try @outage
  if outage.resource != resource { return none }
  @outage_calls += 1
  if 0 < @outage_calls - outage.good_reads <= outage.bad_reads { outage.response } else { none }
}

FakeServers is Peers {
  fn respond(edit self, request: PeerRequest) -> FakeResponse {
    world = @worlds[min(@calls, @worlds.size - 1)]
    @calls += 1
    expect request.header("cache-control") == "no-cache"
    expect request.route[1..].first_items(@base_path.size) == @base_path
    match [request.route[0]] + request.route[1 + @base_path.size..] {
      ["GET", "switches", switch] if request.peer == "tables" => {
        @fetched.push(switch)
        if @outage_response(switch) is some(response) { return response }
        rules = world.rules.get(switch) else return FakeResponse { status: 404 }
        FakeResponse { body: json.encode(Listing { version: world.version, rules }) }
      }
      ["GET", "holders"] if request.peer == "register" => {
        first = request.query["first"]
        last = request.query["last"]
        if @outage_response(first) is some(response) { return response }
        blocks = world.register.blocks.filter(block => block.last >= first and block.first <= last)
        page = Page { blocks: blocks.first_items(page_size), more: blocks.size > page_size }
        FakeResponse { body: json.encode(page) }
      }
      else => FakeResponse { status: 400 }
    }
  }
}

with Peers = FakeServers {}

fn with_network(lines: [Str], blocks: [Str], scene: fn()) {
  with_worlds([world_of(lines, blocks)], scene)
}

fn with_worlds(worlds: [World], scene: fn()) {
  Peers.worlds = worlds
  _ = server_options()  // This creates the peers.
  scenarios.run(main, autostart: false, scene)
}

fn server_options() -> Text {
  "--tables {peer_address("tables")} --register {peer_address("register")}"
}

fn wherering(arguments: Str) -> CommandResult { run_command("{server_options()} {arguments}") }

fn expect_no_report(run: CommandResult, exit_code: Int, message: Str) {
  expect run.exit_code == exit_code and run.stdout == ""
  expect run.stderr.contains(message)
}

// ## Tracing

const town: List<Str> = ["a 0: b -1 +44", "a 1: unused", "b 44: =Red", "b 443: =Blue, a", "unused:"]
const town_blocks: List<Str> = ["000-009 Red", "010-019 Red", "020-029 Red", "030-039 Blue"]
const town_report = """
  000-029 (30 numbers), held by Red
    ok                     a > [strip 1, add 44] b > operator Red
  030-039 (10 numbers), held by Blue
    ok                     a > [strip 1, add 44] b > operator Blue
    backup DEAD END        a > [strip 1, add 44] b > [backup 1] a: no rule matches

  40 numbers in 2 ranges: 40 ok; 10 with a FAULTY BACKUP

  """

test "a range is traced, and only the tables that it reaches are fetched" {
  with_network(town, town_blocks, () => {
    expect wherering("a 000-039") == CommandResult { exit_code: 1, stdout: town_report }
    expect Peers.fetched == ["a", "b", "a", "b"]  // Each is read again, to see if it changed.
  })
}

test "the exit code is 0 only if nothing is faulty" {
  with_network(town, town_blocks, () => {
    expect wherering("a 02x").exit_code == 0
    expect wherering("a 2xx").exit_code == 0  // vacant
    expect wherering("a 03x --backups 0").exit_code == 0
    expect wherering("a 03x").exit_code == 1
    expect wherering("a 040").exit_code == 1
  })
}

test "a fault in any one range sets the exit code" {
  lines: [Str] = ["a: b", "a 1: c", "a 2: d", "b: =Red", "c: =Red", "d: =Red"]
  var world = world_of(lines, ["0-2 Red"])
  world.rules[each("b", "c", "d")][0].routes.insert(each(0, 1), Route { to: :operator("Blue") })
  with_worlds([world], () => { expect wherering("a 0-2").exit_code == 1 })
}

test "names that differ only in case are different" {
  with_network(["a 1: =red", "a 2: A"], ["1-2 Red"], () => {
    expect wherering("a 1").stdout.contains("WRONG OPERATOR         a > operator red\n")
    expect wherering("a 2").stdout.contains("DEAD END               a > A: no such switch\n")
  })
}

test "a switch that the server doesn't have is a dead end, unless it's the start" {
  with_network(["a: gone"], ["1-1 Red"], () => {
    expect wherering("a 1").stdout.contains("DEAD END               a > gone: no such switch\n")
    expect_no_report(wherering("gone 1"), 2, "has no switch named gone")
  })
}

test "410 Gone also says that there's no such switch" {
  with_network(town, town_blocks, () => {
    set_peer_behavior("tables", Behavior { path: "/switches/b", response: :status(410) })
    expect wherering("a 000").stdout.contains("b: no such switch\n")
  })
}

test "a switch that the call never gets to isn't fetched" {
  with_network(["a: b, short -2", "b: far"], [], () => {
    expect wherering("a 1 --max-hops 1").stdout.contains("a > b > far: over the hop limit\n")
    expect Set.of(Peers.fetched) == Set<Text>.of(["a", "b"])
  })
}

test "a name is sent as one part of the path" {
  with_network(["a: x/y?z#é", "x/y?z#é: =Red"], ["1-1 Red"], () => {
    expect wherering("a 1").exit_code == 0
  })
}

test "a server's URL may have a path" {
  Peers.base_path = ["api", "v1"]
  path = each("/api/v1", "/api/v1/")
  with_network(town, town_blocks, () => {
    urls = "--tables {peer_address("tables")}{path} --register {peer_address("register")}{path}"
    expect run_command("{urls} a 000-039") == CommandResult { exit_code: 1, stdout: town_report }
  })
}

// ## The options, and the defaults that README.md gives them

test "a call may make 31 hops, or as many as --max-hops says" {
  (option, limit) = each(("", 31), ("--max-hops 0", 0), ("--max-hops 255", 255))
  hops = limit + each(0, 1)
  lines = List.filled_by(hops, i => "s{i}: s{i + 1}") + ["s{hops}: =Red"]
  chain = List.filled_by(hops + 1, i => "s{i}").join(" > ")
  with_network(lines.map(line => line[..]), one_red, () => {
    line = wherering("s0 1 {option}").stdout.lines()[1]
    if hops == limit {
      expect line == "  ok                     {chain} > operator Red"
    } else {
      expect line == "  TOO MANY HOPS          {chain}: over the hop limit"
    }
  })
}

test "a call may take 2 backups, or as many as --backups says" {
  (option, limit) = each(("", 2), ("--backups 0", 0), ("--backups 5", 5))
  backups = limit + each(0, 1)
  lines = List.filled_by(backups, i => "s{i}: =Red, s{i + 1}") + ["s{backups}: =Blue"]
  with_network(lines.map(line => line[..]), one_red, () => {
    expect wherering("s0 1 {option}").stdout.contains("operator Blue") == (backups == limit)
  })
}

test "a range is traced up to 5 times, or as many as --attempts says" {
  (option, limit) = each(("", 5), ("--attempts 1", 1), ("--attempts 7", 7))
  changes = limit - each(0, 1)

  // The register and the table are read once, and again after each trace. The table has changed
  // after each of the first few traces.
  worlds = List.filled_by(2 * changes + 1, call => {
    World { ..world_of(["a: =Red"], one_red), version: "{call / 2}" }
  })

  with_worlds(worlds, () => {
    run = wherering("a 1 {option}")
    expect run.stderr.count("tracing again") == limit - 1
    if changes < limit {
      expect run.exit_code == 0 and run.stdout == clean_report("a > operator Red")
    } else {
      expect_no_report(run, 3, "gave up")
    }
  })
}

// ## Against the model

// The next `size` numbers have this holder.
data Holding { size: BlockSize, holder: model.Operator? }
type BlockSize = Int where 1 <= it <= 30
type TwoDigits = Int where 0 <= it <= 99

// The lines below a number's heading, worked out from README.md's table of verdicts.
fn model_lines(rules: model.Rules, number: Int, holder: Str?) -> List<Text> {
  call = Call { start: "a", max_hops: 5, max_backups: 2 }
  var lines = List<Text>()
  for path in model.paths_of(rules, call, number.zero_pad(2)) {
    label: Str = match path.end {
      :rings(operator) if holder is some(name) and name == operator => "ok"
      :rings(_) => "WRONG OPERATOR"
      :no_rule | :barred if holder is none => "vacant"
      :no_rule | :barred | :no_such_switch | :too_short => "DEAD END"
      :loops => "LOOP"
      :too_many_hops => "TOO MANY HOPS"
    }

    is_backup = path.hops.any(hop => hop.rank > 0)
    if is_backup and label is "ok" | "vacant" { continue }
    full_label: Text = if is_backup { "backup {label}" } else { label }
    lines.push("  {full_label.pad_end(22)} {model_words(path)}")
  }

  lines
}

fn model_words(path: CallPath) -> Text {
  var stops: List<Text> = ["a"]
  for hop in path.hops {
    all_notes: List<Text> = ["backup {hop.rank}", "strip {hop.route.strip}", "add {hop.route.add}"]
    notes = all_notes.filter(note => note is not "backup 0" | "strip 0" | "add ").join(", ")
    place: Text = match hop.route.to {
      :switch(name) => name
      :operator(name) => "operator {name}"
    }

    stops.push(if notes == "" { place } else { "[{notes}] {place}" })
  }

  stops.join(" > ") + match path.end {
    :rings(_) => ""
    :no_rule => ": no rule matches"
    :barred => ": barred"
    :no_such_switch => ": no such switch"
    :too_short => ": too few digits to strip"
    :loops => ": back with the same digits"
    :too_many_hops => ": over the hop limit"
  }
}

// What the last line says after its colon, from the lines that each number has.
fn model_totals(numbers: [(Int, List<Text>)]) -> Text {
  var totals = List<Text>()
  for label in ["ok", "vacant", "WRONG OPERATOR", "DEAD END", "LOOP", "TOO MANY HOPS"] {
    count = numbers.count(((_, lines)) => lines[0].starts_with("  {label} "))
    if count > 0 { totals.push("{count} {label}") }
  }

  exposed = numbers.count(((_, lines)) => lines.size > 1)
  totals.join(", ") + if exposed > 0 { "; {exposed} with a FAULTY BACKUP" } else { "" }
}

// Each number in a report, in the order that it's covered, with the lines below its heading.
fn read_report(text: Str) -> List<(Int, List<Text>)> {
  var entries = List<(Range, List<Text>)>()
  for line in text.lines() {
    if line.is_empty() { break }
    if line.starts_with(" ") {
      entries[entries.size - 1].1.push(line)
    } else {
      entries.push((Range.parse(line.cut(' ').0), []))
    }
  }

  entries.flat_map(((range, lines)) => List.filled_by(range.count(), i => (range.first + i, lines)))
}

test "a range's report, a single number's and the model all agree" (
  samples: List<model.SampleRule>,
  holdings: List<Holding>,
  single: TwoDigits,
) {
  set_time_limit(120s)
  var rules = model.rules_of(samples), holders = List<Str?>(), blocks = List<Block>()
  _ = rules.get_or_insert("a", [])
  for holding in holdings {
    first = holders.size
    if first + holding.size > 100 { break }
    holders.grow_by(holding.size, holding.holder?.name)
    if holding.holder is some(holder) {
      last = holders.size - 1
      blocks.push(Block { first: first.zero_pad(2), last: last.zero_pad(2), operator: holder.name })
    }
  }

  holders.grow_to(100, none)
  expected = List.filled_by(100, number => (number, model_lines(rules, number, holders[number])))
  with_worlds([World { rules, register: Page { blocks } }], () => {
    report = wherering("a xx --max-hops 5").stdout
    expect read_report(report) == expected
    expect report.ends_with(": {model_totals(expected)}\n")
    expect read_report(wherering("a {single.zero_pad(2)} --max-hops 5").stdout)
      == [expected[single]]
  })
}

// ## Changes during a run
// The calls are for the register, the tables in the order that they're reached, the register
// again, and the same tables again.

const one_red: List<Str> = ["1-1 Red"]

fn clean_report(path: Str, holder: Str = "Red") -> Text {
  "1 (1 number), held by {holder}\n  ok                     {path}\n\n1 number in 1 range: 1 ok\n"
}

test "a route that's turned around mid-run isn't reported as a loop" {
  before = world_of(["a: b", "b: =Red"], one_red)
  after = world_of(["a: =Red", "b: a"], one_red)
  with_worlds([before, before, after], () => {
    expect wherering("a 1") == CommandResult {
      stdout: clean_report("a > operator Red"),
      stderr: "wherering: tracing again, after a change to the table of switch a\n",
    }

    // The second trace doesn't reach b, so b no longer matters.
    expect Peers.fetched == ["a", "b", "a", "b", "a"]
  })
}

test "a switch that appears or disappears mid-run is a change" {
  without = world_of(["a: b"], one_red)
  whole = world_of(["a: b", "b: c", "c: =Red"], one_red)
  appears = each(true, false)
  with_worlds(
    if appears { [without, without, without, whole] } else { [whole, whole, whole, without] },
    () => {
      stdout = wherering("a 1").stdout
      expect stdout.contains(if appears { "a > b > c > operator Red" } else { "b: no such switch" })
    },
  )
}

test "a number that's ported mid-run isn't reported at the wrong operator" {
  with_worlds([world_of(["a: =Blue"], ["1-1 Blue"]), world_of(["a: =Red"], one_red)], () => {
    run = wherering("a 1")
    expect run.stdout == clean_report("a > operator Red") and run.stderr.contains("the register")
  })
}

// Serves `before` until the first trace is done, and `after` from then on. The change has to be
// announced, and the report has to be the one that `after` gives when nothing changes.
fn expect_traced_again(before: World, after: World, arguments: Str, what: Str) {
  with_worlds([before], () => {
    _ = wherering(arguments)
    first_reads = Peers.calls / 2  // When nothing changes, everything is read twice.

    Peers.worlds = [after]
    settled = wherering(arguments)
    expect settled.stderr == ""

    Peers.calls = 0
    Peers.worlds = List.filled(first_reads, before) + [after]
    stderr = "wherering: tracing again, after a change to {what}\n"
    expect wherering(arguments) == CommandResult { ..settled, stderr }
  })
}

// More than are fetched at once. The even ones take a number each, and the odd ones are backups.
const local_count = 20

type TableChange = rerouted | unused_rule_added | removed

test "a change to any table that was reached is traced again" {
  var lines = List<Text>()
  for i in 0..local_count by 2 { lines.push("a {i / 2}: s{i}, s{i + 1}") }
  for i in 0..local_count { lines.push("s{i}: =Red") }
  before = world_of(lines.map(line => line[..]), ["0-9 Red"])

  switch = "s{each(0..local_count)}"
  var after = copy before
  match each(TableChange.all) {
    :rerouted => after.rules[switch][0].routes[0].to = :operator("Blue")
    :unused_rule_added => after.rules[switch].push(Rule { prefix: "55", routes: [] })
    :removed => _ = after.rules.swap_remove(switch)
  }

  expect_traced_again(before, after, "a x", "the table of switch {switch}")
}

type BlockChange = ported | begins_later | ends_sooner | split | removed | added

test "a change to any block of the register, on any page, is traced again" {
  before = world_of(
    ["a: =Red"],
    ["00-05 Red", "10-15 Red", "20-25 Red", "30-35 Red", "40-45 Red", "50-55 Red", "60-65 Red"],
  )

  tens = each(0..before.register.blocks.size)
  var after = copy before
  edit blocks = after.register.blocks
  match each(BlockChange.all) {
    :ported => blocks[tens].operator = "Blue"
    :begins_later => blocks[tens].first = "{tens}1"
    :ends_sooner => blocks[tens].last = "{tens}4"
    :split => {
      blocks[tens].last = "{tens}4"
      blocks.insert(tens + 1, Block { first: "{tens}5", last: "{tens}5", operator: "Blue" })
    }
    :removed => _ = blocks.remove(tens)
    :added => blocks.insert(tens + 1, Block { first: "{tens}8", last: "{tens}9", operator: "Red" })
  }

  expect_traced_again(before, after, "a xx", "the register")
}

test "a table that never settles gives no report" {
  with_worlds(List.filled_by(99, i => world_of(["a: =Red +{i}"], one_red)), () => {
    expect_no_report(wherering("a 1 --attempts 3"), 3, "most recently the table of switch a")
    expect Peers.fetched.size == 4
  })
}

// Each of these is a sound network, and a mix of them may loop, end nowhere or miss the holder.
table Layout | lines: List<Str>            | holder: Str | path: Str {
  through_b  | ["a: b", "b: =Red"]         | "Red"       | "a > b > operator Red"
  direct     | ["a: =Red", "b: a", "c: a"] | "Red"       | "a > operator Red"
  b_then_c   | ["a: b", "b: c", "c: =Red"] | "Red"       | "a > b > c > operator Red"
  c_then_b   | ["a: c", "c: b", "b: =Red"] | "Red"       | "a > c > b > operator Red"
  ported     | ["a: =Blue"]                | "Blue"      | "a > operator Blue"
}

type History = List<Layout> where 1 <= it.size <= 16

fn expect_network_that_existed(history: [Layout]) {
  var worlds = List<World>(), changes = 0
  for index, layout in history {
    if index > 0 and layout != history[index - 1] { changes += 1 }
    worlds.push(World { ..world_of(layout.lines, ["1-1 {layout.holder}"]), version: "{changes}" })
  }

  with_worlds(worlds, () => {
    run = simulate(only: [], () => wherering("a 1 --attempts 16"))  // The calls come in any order.
    expect run.exit_code == 0
    expect history.any(layout => run.stdout == clean_report(layout.path, layout.holder))
  })
}

test "however the tables change, the report is of a network that existed" (history: History) {
  expect_network_that_existed(history)
}

test "a switch that only exists while it's routed to isn't a dead end" {
  expect_network_that_existed([
    :c_then_b,
    :direct,
    :c_then_b,
    :through_b,
    :through_b,
    :through_b,
    :c_then_b,
    :c_then_b,
    :c_then_b,
    :through_b,
  ])
}

test "a number that's ported and then ported back isn't reported at the wrong operator" {
  before = World { ..world_of(["a: =Red"], one_red), version: "1" }
  ported = World { ..world_of(["a: =Blue"], ["1-1 Blue"]), version: "2" }
  with_worlds([before, ported, ported, World { ..before, version: "3" }], () => {
    expect wherering("a 1").stdout == clean_report("a > operator Red")
  })
}

test "a version shows a table that changed and changed back" {
  before = world_of(Layout.through_b.lines, one_red)
  after = world_of(Layout.direct.lines, one_red)

  // Both times that a is read it leads to b, and both times that b is read it leads to a.
  var worlds: List<World> = [before, before, after, after, before, after]
  for index, edit world in worlds { world.version = "{index}" }
  with_worlds(worlds, () => {
    expect wherering("a 1").stdout == clean_report("a > operator Red")
  })
}

// ## Failures

test "a mistake on the command line is refused before any call" {
  with_network(town, town_blocks, () => {
    expect_no_report(wherering("a 20-19"), 2, "can't be above its last")
    expect_no_report(wherering("a 1 --max-hops 256"), 2, "--max-hops")
    expect_no_report(run_command("a 1 --tables x --register y"), 2, "--tables must be")
    expect_no_report(wherering("a 1 --attempts 0"), 2, "--attempts")
    expect_no_report(wherering("a 1 --backups=-1"), 2, "--backups")
    tables = peer_address("tables")
    expect_no_report(run_command("a 1 --tables {tables} --register y"), 2, "--register must be")
    expect Peers.fetched.is_empty()
  })
}

test "a table that can't be read isn't a dead end" {
  with_network(town, town_blocks, () => {
    behavior = each(
      Behavior { response: :status(500) },
      Behavior { response: :status(403) },
      Behavior { response: :status(301) },
      Behavior { body: `{"rules": [], "rule": []}` },
      Behavior {
        body: `{"rules": [{"prefix": "", "routes": [{"to": {"switch": "a"}, "stirp": 1}]}]}`,
      },
      Behavior { body: `{"rules": [{"prefix": "", "routes": [{"to": {"operator": "a\nb"}}]}]}` },
      Behavior { delay: 1h },
      Behavior { body: "<html>" },
      Behavior { body: `{}` },
      Behavior { body: `{"rules": [{"prefix": "", "routes": []}, {"prefix": "", "routes": []}]}` },
    )
    set_peer_behavior("tables", Behavior { ..behavior, path: "/switches/b" })
    expect_no_report(wherering("a 0xx"), 3, "wherering: can't read the table of switch b: ")
  })
}

test "a register that can't be read isn't an empty one" {
  with_network(town, town_blocks, () => {
    set_peer_behavior(
      "register",
      each(
        Behavior { response: :status(404) },
        Behavior { response: :status(503) },
        Behavior { body: `{}` },
        Behavior { body: `{"blocks": [], "more": true}` },
        Behavior { body: `{"blocks": [], "mroe": true}` },
        Behavior { body: `{"blocks": [{"first": "200", "last": "299", "operator": "a\nb"}]}` },
        Behavior { body: `{"blocks": [{"first": "1", "last": "x", "operator": "Red"}]}` },
        Behavior { body: json.encode(sketches.page_of(["200-210 Red", "210-220 Blue"])) },
      ),
    )
    expect_no_report(wherering("a 2xx"), 3, "wherering: can't read the register: ")
  })
}

test "a number that's in two blocks gives no report, even if they're on different pages" {
  blocks: [Str] = [
    "000-099 Red",
    "100-199 Red",
    each("150-150 Blue", "150-249 Blue"),
    "250-299 Red",
  ]
  with_network(["a: =Red"], blocks, () => {
    run = wherering("a {each("150", "000-199", "000-299")}")
    expect_no_report(run, 3, "can't read the register: two blocks have the number 150")
  })
}

// Each read of a run on the town, and what the user is told can't be read.
table TownRead | resource: Str | what: Str {
  first_table  | "a"           | "the table of switch a"
  later_table  | "b"           | "the table of switch b"
  first_page   | "000"         | "the register"
  later_page   | "020"         | "the register"
}

fn each_bad_response() -> FakeResponse {
  each(
    FakeResponse { status: 500 },
    FakeResponse { status: 403 },
    FakeResponse { status: 304 },
    FakeResponse { status: 0 },  // It hangs up.
    FakeResponse { delay_ms: 3_600_000 },
    FakeResponse { body: "<html>" },
  )
}

test "there's no report if either read of a table or a page fails" {
  read = each(TownRead.all)
  Peers.outage = Outage {
    resource: read.resource,
    good_reads: each(0, 1),
    response: each_bad_response(),
  }

  with_network(town, town_blocks, () => {
    expect_no_report(wherering("a 000-039"), 3, "wherering: can't read {read.what}: ")
  })
}

test "there's no report if the read after a new trace fails" {
  read = each(TownRead.all)
  Peers.outage = Outage { resource: read.resource, good_reads: 2, response: each_bad_response() }
  earlier = world_of(town, ["000-009 Blue", "010-019 Red", "020-039 Red"])
  with_worlds([earlier, world_of(town, town_blocks)], () => {
    run = wherering("a 000-039")
    expect run.stderr.starts_with("wherering: tracing again, after a change to the register\n")
    expect_no_report(run, 3, "wherering: can't read {read.what}: ")
  })
}

test "a switch that was missing isn't still taken to be, if its second read fails" {
  Peers.outage = Outage { resource: "gone", good_reads: 1, response: each_bad_response() }
  with_network(["a: gone"], one_red, () => {
    expect_no_report(wherering("a 1"), 3, "wherering: can't read the table of switch gone: ")
  })
}

test "only 404 and 410 say that there's no such switch" {
  status = each(400..600)
  Peers.outage = Outage { resource: "b", good_reads: 0, response: FakeResponse { status } }
  with_network(["a: =Red, b"], one_red, () => {
    run = wherering("a 1")
    if status is 404 | 410 {
      expect run.exit_code == 1 and run.stdout.contains("b: no such switch\n")
    } else {
      expect_no_report(run, 3, "wherering: can't read the table of switch b: ")
    }

    // A status that may pass is tried three times, and a missing table is read twice like any
    // other.
    expect Peers.outage_calls == match status {
      429 | 500 | 502 | 503 | 504 => 3
      404 | 410 => 2
      else => 1
    }
  })
}

test "a missing page isn't the end of the register" {
  response = FakeResponse { status: each(404, 410) }
  Peers.outage = Outage { resource: "020", good_reads: each(0, 1), response }
  with_network(town, town_blocks, () => {
    expect_no_report(wherering("a 000-039"), 3, "wherering: can't read the register: ")
  })
}

test "a switch whose name could lead out of /switches/ isn't asked for" {
  name = each(".", "..", "x/../b", "b/.", "%2e%2e")
  with_network(["a: {name}", "b: =Red"], one_red, () => {
    expect_no_report(wherering("a 1"), 3, "wherering: can't read the table of switch {name}: ")
    expect Peers.fetched == ["a"]
  })
}

test "a table may be sent with gzip, but not cut short" {
  zipped = gzip.compress(`{"rules": [{"prefix": "", "routes": [{"to": {"operator": "Red"}}]}]}`)
  cut = each(0, 1)
  response = FakeResponse {
    headers: [("content-encoding", "gzip")],
    binary_body: zipped[..zipped.size - cut],
  }

  Peers.outage = Outage { resource: "a", good_reads: 0, response }
  with_network([], one_red, () => {
    run = wherering("a 1")
    if cut == 0 {
      expect run == CommandResult { stdout: clean_report("a > operator Red") }
    } else {
      expect_no_report(run, 3, "wherering: can't read the table of switch a: ")
    }
  })
}

test "a redirect isn't followed" {
  response = FakeResponse { status: each(301, 302, 307), headers: [("location", "/switches/b")] }
  Peers.outage = Outage { resource: "a", good_reads: 0, response }
  with_network(["b: =Red"], one_red, () => {
    expect_no_report(wherering("a 1"), 3, "wherering: can't read the table of switch a: ")
    expect Peers.fetched == ["a"]
  })
}

test "a call that fails twice and then works doesn't spoil the report" {
  Peers.outage = Outage {
    resource: each(TownRead.all).resource,
    good_reads: each(0, 1),
    bad_reads: 2,
    response: FakeResponse { status: 503 },
  }

  with_network(town, town_blocks, () => {
    expect wherering("a 000-039") == CommandResult { exit_code: 1, stdout: town_report }
    expect Peers.outage_calls == 4
  })
}

test "a server has 60 s to answer" {
  server = each("tables", "register")
  with_network(town, town_blocks, () => {
    set_peer(server, :slow(59s))
    expect wherering("a 000-039") == CommandResult { exit_code: 1, stdout: town_report }
    set_peer(server, :slow(61s))
    expect_no_report(wherering("a 000-039"), 3, "wherering: can't read ")
  })
}

test "whatever fails, the report is right or the user is told" {
  with_network(town, town_blocks, () => {
    run = simulate(() => wherering("a 000-039"))
    if run.exit_code == 1 {
      expect run.stdout == town_report
    } else if run.exit_code == 137 {  // The simulation killed it.
      expect town_report.starts_with(run.stdout)
    } else if run.stderr.contains("the report is incomplete") {  // Standard output failed.
      expect run.exit_code == 3 and town_report.starts_with(run.stdout)
    } else {
      expect_no_report(run, 3, "can't read")
    }
  })
}
