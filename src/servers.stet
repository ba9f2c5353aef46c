// Calls the two servers: one has the switches' tables, and the other has the register.
import json { Json }
import web
import ./numbers { Range }
import ./register { Page, PageError, Register }
import ./routing { Listing, Table }

// Enough for a table of millions of rules.
const max_body = 1 << 30

pub type Servers { tables_api: web.Client, register_api: web.Client }

// A server didn't answer, or its answer made no sense.
pub data Unreadable { what: Text, why: Text }

pub fn Servers.new(tables_url: Url, register_url: Url) -> Servers {
  Servers { tables_api: client_for(tables_url), register_api: client_for(register_url) }
}

// Every call only reads, so one that fails can simply be made again.
fn client_for(url: Url) -> web.Client {
  retry = web.Retry { max_attempts: 3, statuses: [429, 500, 502, 503, 504] }
  web.Client { site: web.site(url), timeout: 60s, retry }
}

// Returns none if the server says that there's no such switch.
pub fn Servers.table(self, switch: Str) -> Table? {
  what = "the table of switch {switch}"
  response = get(@tables_api, "/switches/{switch}") catch e {
    if e.cause is :missing { return none }
    fail Unreadable { what, why: e.operator_message() }
  }

  listing = decode<Listing>(response, what)
  Table(listing.rules, listing.version) catch e {
    fail Unreadable { what, why: "two rules have the prefix \"{e.prefix}\"" }
  }
}

pub fn Servers.register(self, range: Range) -> Register {
  what = "the register"
  var register = Register(), asked = range
  loop {
    first = asked.first.zero_pad(range.length)
    last = asked.last.zero_pad(range.length)
    response = get(@register_api, "/holders?first={first}&last={last}") catch e {
      fail Unreadable { what, why: e.operator_message() }
    }

    page = decode<Page>(response, what)
    rest = register.add_page(asked, page) catch e {
      fail Unreadable { what, why: explain(e, range) }
    }

    asked = rest else return register
  }
}

fn explain(problem: PageError, range: Range) -> Text {
  match problem {
    :bad_block(reason) => "a block isn't valid: {reason.message}"
    :held_twice(number) => "two blocks have the number {number.zero_pad(range.length)}"
    :no_progress => "a page promises more, but has none of the numbers that were asked about"
  }
}

// A cache on the way could hide a change, so it's told to ask the server.
fn get(api: web.Client, path: Url) -> web.Response {
  call = web.Request { headers: [("cache-control", "no-cache")], max_body, decompress: true }
  api.request(path, call)
}

// An unknown field is refused, since skipping a misspelled "strip" would give a wrong path.
fn decode<T: Json + Owned>(response: web.Response, what: Str) -> T {
  json.decode_strict<T>(response.body) catch e { fail Unreadable { what, why: "{e}" } }
}
