// Calls the two servers: one has the switches' tables, and the other has the register.
import error
import json { Json }
import web
import ./names { Name }
import ./numbers { Range }
import ./register { Page, PageError, Register }
import ./routing { Listing, Table }

// Enough for a table of millions of rules.
const max_body = 1 << 30

const the_register = "the register"

pub type Servers { tables_api: web.Client, register_api: web.Client }

// A server didn't answer, or its answer made no sense.
pub data Unreadable { what: Text, why: Text }

pub fn Servers.new(tables_url: Url, register_url: Url) -> Servers {
  Servers { tables_api: client_for(tables_url), register_api: client_for(register_url) }
}

// Every call only reads, so one that fails can simply be made again.
fn client_for(url: Url) -> web.Client {
  retry = web.Retry { max_attempts: 3, statuses: [429, 500, 502, 503, 504] }
  web.Client { site: web.site(url), timeout: 60s, retry }
}

// Returns none if the server says that there's no such switch.
pub fn Servers.table(self, switch: Str) -> Table? {
  // No other failure is taken to mean that.
  claim if succeeds and result is none {
    web.Client.request failed error.Error { cause: :missing, .. }
  }

  claim if succeeds and result is some(table) {
    last json.decode_strict<Listing> returned listing
      and table.is_made_of(listing.rules, listing.version)
  }

  what = "the table of switch {switch}"
  response = get(@tables_api, "/switches/{switch}") catch e {
    if e.cause is :missing { return none }
    fail Unreadable { what, why: e.operator_message() }
  }

  listing = decode<Listing>(response, what)
  Table(listing.rules, listing.version) catch e {
    fail Unreadable { what, why: "two rules have the prefix \"{e.prefix}\"" }
  }
}

pub fn Servers.register(self, range: Range) -> Register {
  // Each number's holder is the one that a page gave, in answer to a question about that number.
  claim if succeeds {
    every number in range.first..=range.last {
      every holder: Name? {
        if result.has_holder(number, holder) { a_page_gave(number, range.length, holder) }
      }
    }
  }

  claim if succeeds {
    web.Client.request never failed and Servers.page never failed
  }

  var register = Register(), asked = range
  loop {
    invariant asked.length == range.length and asked.last == range.last
    invariant every run in register.held { run.last < asked.first }
    invariant every number in range.first..asked.first {
      every holder: Name? {
        if register.has_holder(number, holder) { a_page_gave(number, range.length, holder) }
      }
    }

    page = @page(asked)
    rest = register.add_page(asked, page) catch e {
      fail Unreadable { what: the_register, why: explain(e, range) }
    }

    asked = rest else return register
  }
}

pub spec fn a_page_gave(number: Int, length: Int, holder: Name?) -> Bool {
  any Servers.page(_, asked) returned page {
    asked.length == length
      and asked.first <= number <= asked.last
      and page.gives(number, length, holder)
  }
}

fn Servers.page(self, asked: Range) -> Page {
  claim if succeeds {
    last json.decode_strict<Page> returned page and page == result
  }

  first = asked.first.zero_pad(asked.length)
  last = asked.last.zero_pad(asked.length)
  response = get(@register_api, "/holders?first={first}&last={last}") catch e {
    fail Unreadable { what: the_register, why: e.operator_message() }
  }

  decode<Page>(response, the_register)
}

fn explain(problem: PageError, range: Range) -> Text {
  match problem {
    :bad_block(reason) => "a block isn't valid: {reason.message}"
    :held_twice(number) => "two blocks have the number {number.zero_pad(range.length)}"
    :no_progress => "a page promises more, but has none of the numbers that were asked about"
  }
}

// A cache on the way could hide a change, so it's told to ask the server.
fn get(api: web.Client, path: Url) -> web.Response {
  call = web.Request { headers: [("cache-control", "no-cache")], max_body, decompress: true }
  api.request(path, call)
}

// An unknown field is refused, since skipping a misspelled "strip" would give a wrong path.
fn decode<T: Json + Owned>(response: web.Response, what: Str) -> T {
  json.decode_strict<T>(response.body) catch e { fail Unreadable { what, why: "{e}" } }
}
