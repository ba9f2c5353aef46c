// One switch's routing table, and how the switch picks a rule from it.
import json { Json }
import ./names { Name }
import ./numbers

pub type Digits = Text where numbers.is_digits(it), "must be digits"
pub type Destination = switch(Name) | operator(Name)

// Removes `strip` digits from the front, puts `add` in their place, and passes the call on.
pub data Route { to: Destination, strip: Size = 0, add: Digits = "" }

// The first route is the main one, and the rest are backups. A rule with none bars the call.
pub data Rule { prefix: Digits, routes: List<Route> }

// A table as its server sends it. A version shows that a table was changed and then changed back.
pub data Listing { version: Text? = none, rules: List<Rule> }
pub Listing is Json

// A stem is the front of a longer prefix. Only its hash is kept, since the stems of a long prefix
// would take the square of its size. If two hashes collide, a match just examines more digits.
pub type Table {
  pub readonly version: Text?,
  pub readonly rules: Map<List<u8>, List<Route>>,  // by prefix
  stem_hashes: Set<u64>,
  prefix_sizes: Set<Int>,  // so that a match needn't look up every front of a long number
}
  claim every prefix, _ in @rules {
    @prefix_sizes.has(prefix.size)
      and every size in 0..prefix.size { @stem_hashes.has(hash_of(prefix[..size])) }
  }

pub Table is Equal

spec fn hash_of(digits: [u8]) -> u64 {
  last = digits.last() else return 0
  hash_with(hash_of(digits[..digits.size - 1]), last)
}

// Returns the hash of some digits once another is put after them.
fn hash_with(hash: u64, digit: u8) -> u64 { hash *% 11 +% u64(digit) }

pub data RepeatedPrefix { prefix: Digits }

// Whether the table has this version and these rules, and no others.
pub spec fn Table.is_made_of(self, rules: [Rule], version: Text?) -> Bool {
  @version == version
    and (every rule in rules { @rules.get(rule.prefix.bytes) == rule.routes })
    and every prefix, _ in @rules {
      any rule in rules { rule.prefix.bytes == prefix }
    }
}

// Fails if two rules have the same prefix, since there's no telling which the switch would use.
pub fn Table.new(rules: [Rule], take version: Text? = none) -> Table {
  claim if succeeds { result.is_made_of(rules, old version) }

  var table = Table { version, rules: Map(), stem_hashes: Set(), prefix_sizes: Set() }
  for rule in rules {
    prefix = rule.prefix.bytes
    if table.rules.has(prefix) { fail RepeatedPrefix { prefix: rule.prefix } }
    add_stem_hashes(prefix, edit table.stem_hashes)
    table.prefix_sizes.add(prefix.size)
    table.rules[prefix] = rule.routes
  }

  table
}

fn add_stem_hashes(prefix: [u8], edit hashes: Set<u64>) {
  claim every hash in old hashes { hashes.has(hash) }
  claim every size in 0..prefix.size { hashes.has(hash_of(prefix[..size])) }

  var hash: u64 = 0
  for size, digit in prefix {
    invariant hash == hash_of(prefix[..size])

    hashes.add(hash)
    hash = hash_with(hash, digit)
  }
}

pub data Match {
  prefix_size: Size?,  // of the longest prefix that matches, if any does
  examined: Size,      // how many leading digits it took to be sure of that
}

// The size of the longest prefix of `digits` that has a rule, among those of at most `limit`
// digits.
pub spec fn Table.longest_prefix(self, digits: [u8], limit: Int) -> Int? {
  require 0 <= limit <= digits.size

  claim if result is some(size) { 0 <= size <= limit and @rules.has(digits[..size]) }
  claim every size in 0..=limit {
    if @rules.has(digits[..size]) { result is some(longest) and size <= longest }
  }

  if @rules.has(digits[..limit]) { return limit }
  if limit == 0 { none } else { @longest_prefix(digits, limit - 1) }
}

pub fn Table.longest_match(self, digits: [u8]) -> Match {
  claim result.examined <= digits.size
  claim if result.prefix_size is some(size) { size <= result.examined }
  claim result.prefix_size == @longest_prefix(digits, digits.size)

  // The digits that weren't examined make no difference.
  claim every other: List<u8> {
    if other.size == digits.size and other[..result.examined] == digits[..result.examined] {
      result.prefix_size == @longest_prefix(other, other.size)
    }
  }

  var prefix_size: Size? = none, examined: Size = 0, hash: u64 = 0
  loop {
    invariant hash == hash_of(digits[..examined])
    invariant prefix_size
      == if examined == 0 { none } else { @longest_prefix(digits, examined - 1) }

    if @prefix_sizes.has(examined) and @rules.has(digits[..examined]) { prefix_size = examined }
    if examined == digits.size or not @stem_hashes.has(hash) {
      prove every other: List<u8> {
        if other.size == digits.size and other[..examined] == digits[..examined] {
          prefix_size == @longest_prefix(other, other.size)
        }
      } by {
        nothing_longer(self, other, examined, other.size)
        same_front(self, digits, other, examined)
      }

      return Match { prefix_size, examined }
    }

    hash = hash_with(hash, digits[examined])
    examined += 1
  }
}

// ## Lemmas

proof fn nothing_longer(table: Table, digits: [u8], examined: Int, limit: Int) {
  require 0 <= examined <= limit <= digits.size
  require examined == limit or not table.stem_hashes.has(hash_of(digits[..examined]))

  claim table.longest_prefix(digits, limit) == table.longest_prefix(digits, examined)

  if examined < limit {
    prove not table.rules.has(digits[..limit])
    nothing_longer(table, digits, examined, limit - 1)
  }
}

proof fn same_front(table: Table, a: [u8], b: [u8], limit: Int) {
  require 0 <= limit <= a.size, limit <= b.size, a[..limit] == b[..limit]

  claim table.longest_prefix(a, limit) == table.longest_prefix(b, limit)

  if limit > 0 { same_front(table, a, b, limit - 1) }
}
