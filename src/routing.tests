import tasks

fn table_of(prefixes: [Str]) -> Table { Table(prefixes.map(prefix => Rule { prefix, routes: [] })) }

test "the longest prefix wins, whatever the order of the rules" {
  table = table_of(each(["2", "207", "20791"], ["20791", "2", "207"]))
  expect table.longest_match("207912") == Match { prefix_size: 5, examined: 5 }
  expect table.longest_match("207900") == Match { prefix_size: 3, examined: 5 }
  expect table.longest_match("210000") == Match { prefix_size: 1, examined: 2 }
  expect table.longest_match("300000") == Match { prefix_size: none, examined: 1 }
}

test "a prefix that's longer than the digits doesn't match" {
  expect table_of(["2", "207"]).longest_match("20") == Match { prefix_size: 1, examined: 2 }
}

test "the empty prefix matches anything, without a look at the digits" {
  expect table_of([""]).longest_match(each("", "5")) == Match { prefix_size: 0, examined: 0 }
  expect table_of([]).longest_match("5") == Match { prefix_size: none, examined: 0 }
}

test "a prefix of 100,000 digits doesn't take gigabytes" {
  found = tasks.isolated(limits: tasks.Limits { memory: 64 << 20 }, () => {
    table_of(["7", "7".repeat(100_000)]).longest_match("770")
  })

  expect found == Match { prefix_size: 1, examined: 3 }
}

test "two rules can't have the same prefix" {
  expect table_of(["20", "2", "20"]) fails RepeatedPrefix { prefix: "20" }
}

test "a table is read from JSON" {
  listing = json.decode_strict<Listing>(
    `{"rules": [{"prefix": "0", "routes": [{"to": {"switch": "a"}, "strip": 1, "add": "44"}]}]}`
  )
  expect listing.rules
    == [Rule { prefix: "0", routes: [Route { to: :switch("a"), strip: 1, add: "44" }] }]
}

test "a route that makes no sense is refused" {
  route = each(
    `{"to": {"switch": ""}}`,
    `{"to": {"switch": "a", "operator": "b"}}`,
    `{"to": {"switch": "a"}, "strip": -1}`,
    `{"to": {"switch": "a"}, "add": "+44"}`,
    `{"to": {"switch": "a"}, "stirp": 1}`,
  )
  expect json.decode_strict<Listing>(
    `{"rules": [{"prefix": "", "routes": [` + route + "]}]}"
  ) fails json.Error { .. }
}
