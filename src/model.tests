// A slow and plain model of one call, written from the spec. It shares no code with the tracer.
import ./paths { CallPath, Hop }
import ./routing { Route, Rule }
import ./tracing { Call }

pub type Rules = Map<Text, List<Rule>>

pub fn paths_of(rules: Rules, call: Call, number: Str) -> List<CallPath> {
  follow(rules, call, [], [], call.start, number)
}

fn follow(
  rules: Rules,
  call: Call,
  hops: List<Hop>,
  seen: List<(Text, Text)>,
  switch: Text,
  digits: Text,
) -> List<CallPath> {
  if seen.has((switch, digits)) { return [CallPath { hops, end: :loops }] }
  if hops.size > call.max_hops { return [CallPath { hops, end: :too_many_hops }] }
  listed = rules.get(switch) else return [CallPath { hops, end: :no_such_switch }]
  matching = listed.filter(rule => digits.starts_with(rule.prefix))
  best = matching.max_by(rule => rule.prefix.size) else return [CallPath { hops, end: :no_rule }]
  if best.routes.is_empty() { return [CallPath { hops, end: :barred }] }

  var found = List<CallPath>()
  for rank, route in best.routes {
    longer = hops + [Hop { rank, route }]
    if longer.count(hop => hop.rank > 0) > call.max_backups { continue }
    found += match route.to {
      _ if route.strip > digits.size => [CallPath { hops: longer, end: :too_short }]
      :operator(name) => [CallPath { hops: longer, end: :rings(name) }]
      :switch(name) => {
        rewritten = route.add + digits[route.strip..]
        follow(rules, call, longer, seen + [(switch, digits)], name, rewritten)
      }
    }
  }

  found
}

// ## Generated networks
// They have few switches and few different digits, so that calls often meet rules and come back.

pub table Digit | text: Str {
  zero          | "0"
  one           | "1"
  nine          | "9"
}

pub type FewDigits = List<Digit> where it.size <= 3
pub type Switch = a | b | c
pub type Operator = red | blue
pub type Target = switch(Switch) | back_to_start | operator(Operator)
pub type Strip = Int where 0 <= it <= 4
pub data SampleRoute { to: Target, strip: Strip, add: FewDigits }
pub type SampleRoutes = List<SampleRoute> where it.size <= 3
pub data SampleRule { switch: Switch, prefix: FewDigits, routes: SampleRoutes }

fn text_of(digits: [Digit]) -> Text { digits.map(digit => digit.text).join("") }

pub fn rules_of(samples: [SampleRule]) -> Rules {
  var rules = Rules()
  for sample in samples {
    prefix = text_of(sample.prefix)
    routes = sample.routes.map(route => Route {
      to: match route.to {
        :switch(switch) => :switch(switch.name)
        :back_to_start => :switch("a")
        :operator(operator) => :operator(operator.name)
      },
      strip: route.strip,
      add: text_of(route.add),
    })

    edit listed = rules.get_or_insert(sample.switch.name, [])
    if not listed.any(rule => rule.prefix == prefix) { listed.push(Rule { prefix, routes }) }
  }

  rules
}
