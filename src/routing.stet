// One switch's routing table, and how the switch picks a rule from it.
import json { Json }
import ./names { Name }
import ./numbers

pub type Digits = Text where numbers.is_digits(it), "must be digits"
pub type Destination = switch(Name) | operator(Name)

// Removes `strip` digits from the front, puts `add` in their place, and passes the call on.
pub data Route { to: Destination, strip: Size = 0, add: Digits = "" }

// The first route is the main one, and the rest are backups. A rule with none bars the call.
pub data Rule { prefix: Digits, routes: List<Route> }

// A table as its server sends it. A version shows that a table was changed and then changed back.
pub data Listing { version: Text? = none, rules: List<Rule> }
pub Listing is Json

pub type Table {
  version: Text?,
  pub readonly rules: Map<List<u8>, List<Route>>,  // by prefix
  stems: Set<List<u8>>,                            // the digits that some longer prefix begins with
}

pub Table is Equal

pub data RepeatedPrefix { prefix: Digits }

// Fails if two rules have the same prefix, since there's no telling which the switch would use.
pub fn Table.new(rules: [Rule], take version: Text? = none) -> Table {
  var table = Table { version, rules: Map(), stems: Set() }
  for rule in rules {
    prefix = rule.prefix.bytes
    if table.rules.has(prefix) { fail RepeatedPrefix { prefix: rule.prefix } }
    for size in 0..prefix.size { table.stems.add(prefix[..size]) }
    table.rules[prefix] = rule.routes
  }

  table
}

pub data Match {
  prefix_size: Size?,  // of the longest prefix that matches, if any does
  examined: Size,      // how many leading digits it took to be sure of that
}

pub fn Table.longest_match(self, digits: [u8]) -> Match {
  var prefix_size: Size? = none, examined: Size = 0
  loop {
    if @rules.has(digits[..examined]) { prefix_size = examined }
    if examined == digits.size or not @stems.has(digits[..examined]) {
      return Match { prefix_size, examined }
    }

    examined += 1
  }
}
