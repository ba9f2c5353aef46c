// A short way for tests to write a network, with a line for each rule:
//
//     a 20: b -1 +44, =Albion
//
// At switch a, the prefix 20 goes to switch b, with one digit stripped and 44 added. Its backup
// goes to the operator Albion.
import ./register { Block, Page }
import ./routing { Route, Rule, Table }
import ./tracing { Network }

pub fn rules_of(lines: [Str]) -> Map<Text, List<Rule>> {
  var rules = Map<Text, List<Rule>>()
  for line in lines {
    (head, some(tail)) = line.cut(':') else panic("a rule has a colon")
    (switch, prefix) = head.cut(' ')
    routes = tail.split(',').filter(route => not route.is_blank()).map(route => route_of(route))
    rules.get_or_insert(switch, []).push(Rule { prefix: prefix else "", routes })
  }

  rules
}

fn route_of(text: Str) -> Route {
  words = text.words().list()
  var route = Route {
    to: if words[0].strip_prefix("=") is some(name) { :operator(name) } else { :switch(words[0]) },
  }

  for word in words[1..] {
    if word.strip_prefix("+") is some(digits) {
      route.add = digits
    } else {
      route.strip = word[1..].to_int() else panic("a count of digits to strip")
    }
  }

  route
}

pub fn network_of(lines: [Str]) -> Network { network_from(rules_of(lines)) }

pub fn network_from(all_rules: Map<Text, List<Rule>>) -> Network {
  var network = Network()
  for switch, rules in all_rules { network[switch] = Table(rules) }
  network
}

// Each block is written as in "100-199 Albion".
pub fn page_of(blocks: [Str], more: Bool = false) -> Page {
  Page { blocks: blocks.map(block => block_of(block)), more }
}

fn block_of(text: Str) -> Block {
  (range, some(operator)) = text.cut(' ') else panic("a block has an operator")
  (first, some(last)) = range.cut('-') else panic("a block has a dash")
  Block { first, last, operator }
}
