# Notes

## Open questions about the spec
- **What do the two servers speak?** The spec doesn't say, so README.md defines a small JSON
  protocol for each.
- **Which number is looked up in the register?** The one that was dialed, and not the digits that
  are left on delivery, which may have lost an area code or gained a routing prefix. So a range has
  to be given in the register's form, and a number that's translated on purpose to another
  operator's, as a freephone number may be, is reported as reaching the wrong operator.
- **How many routes can be down at once?** A call is followed through up to two backup routes,
  unless the user asks for another count. Two is what it takes to find switches that use each other
  as their backup. Three that back each other up in a ring are called ok, and the report doesn't say
  that a backup went untried. Should it, or should every backup be followed, at a cost that can
  double with each hop?
- **What about a route that strips digits that no rule has read?** Each value of those digits is
  traced by itself, so ten of them take hours (README.md, Size). The report can also need a range for
  each value. Should it show patterns such as `xxxxxxxxx5xx`, or should such a run be refused?
- **May the register list a ported number inside its old operator's block?** Today that's unreadable.
  The smaller block could win, but then paging would need a cursor. That would also show the overlaps
  that are missed when a page has only one block.
- **What about a call whose digits grow each time around?** It never repeats, so it isn't called a
  loop. It's reported as a fault of its own after 31 hops, the most that ISUP's hop counter allows.
- **How long is a number?** A dialed one has up to 18 digits, which is E.164's 15 and an
  international prefix. Rewrites may make it any length.
- **What if a change is undone between two reads?** A table's `version` shows that. A table without
  one looks unchanged, so it can give a fault that never existed, or hide one. Should `version` be
  required? The register and a missing switch have none either, so rule 6 can't be kept for them, but
  rule 8 is.

## Rules that must always hold
1. Every number that I asked about is in exactly one reported range, and no other number is.
2. If I trace one number, I get the same paths as its range showed.
3. A switch uses the rule with the longest prefix that matches the digits it received.
4. A call is said to loop when it comes back to a switch with the same digits, and only then.
5. A range is only called fine if its calls ring at the operator who holds it, by the backup routes
   too.
6. A report is never based on a table, or a block of the register, that changed while it was being
   traced.
7. If a server can't be read, I'm told so. That never shows up as a dead end or a clean report.
8. If every table has a version, each path that I'm shown was true at some moment, with its verdict.

## Other rules
- Names of switches and operators are compared exactly, so "Albion" and "albion" differ. A name can't
  be empty or hold a control character.
- A 410 for a table means no such switch, as a 404 does. For the starting switch, either is a mistake
  on the command line. Redirects aren't followed.
- An unknown field, two rules with one prefix, two blocks that share a requested number, or any block
  that isn't a valid range make an answer unreadable. One unreadable table stops the whole report,
  even if only a backup reaches it.
- A call to a server has 60 s, is tried up to three times, and may return up to 1 GiB.
- Any change to a table that was reached counts, even to a rule that wasn't used. Each new trace is
  announced on standard error.
- A switch can't be asked for if its name, or a part of it between slashes, is `.` or `..`, even with
  `%2e` for a dot. So its table is unreadable.
- If the report's reader stops early, as `head` does, the exit code is 141.
- A call that rings though nobody holds its number has reached the wrong operator.
- Neighboring ranges are joined if they read the same, even if they match different rules or have
  different backups that work.
- Each route is taken to fail by itself. A call that comes back to a switch with other digits may
  use a main route to a place that it couldn't reach before.
