# Notes

## Open questions about the spec
- **What do the two servers speak?** The spec doesn't say, so README.md defines a small JSON
  protocol for each.
- **Which number is looked up in the register?** The one that was dialed, and not the digits that
  are left on delivery, which may have lost an area code or gained a routing prefix. So a range has
  to be given in the register's form, and a number that's translated on purpose to another
  operator's, as a freephone number may be, is reported as reaching the wrong operator.
- **How many routes can be down at once?** A call is followed through up to two backup routes,
  unless the user asks for another count. Two is what it takes to find switches that use each other
  as their backup.
- **What about a call whose digits grow each time around?** It never repeats, so it isn't called a
  loop. It's reported as a fault of its own after 31 hops, the most that ISUP's hop counter allows.
- **How long is a number?** A dialed one has up to 18 digits, which is E.164's 15 and an
  international prefix. Rewrites may make it any length.

## Rules that must always hold
1. Every number that I asked about is in exactly one reported range, and no other number is.
2. If I trace one number, I get the same paths as its range showed.
3. A switch uses the rule with the longest prefix that matches the digits it received.
4. A call is said to loop when it comes back to a switch with the same digits, and only then.
5. A range is only called fine if its calls ring at the operator who holds it, by the backup routes
   too.
6. A report is never based on a table that changed while it was being traced.
7. If a server can't be read, I'm told so. That never shows up as a dead end or a clean report.
