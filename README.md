# Where Would This Number Ring

`wherering` follows a range of telephone numbers from a switch, through each switch's routing table
and digit rewrites, and compares where the calls end up with a register of who holds the numbers. It
finds loops, dead ends, delivery to the wrong operator, and backup routes that would do any of those.

## Running it

Build it with `stet build`, which writes tmp/main. The folder demo/ has a small network with a few
mistakes in it, and any file server can stand in for both servers:

    python3 -m http.server --bind 127.0.0.1 --directory demo 8000

Then, in another terminal:

    tmp/main --tables http://127.0.0.1:8000 --register http://127.0.0.1:8000 london 442079460000-442079460599

It prints:

```
442079460000-442079460122 (123 numbers), held by Albion
  ok                     london > [strip 2, add 0] city > operator Albion
442079460123 (1 number), held by Borealis
  WRONG OPERATOR         london > [strip 2, add 0] city > operator Albion
442079460124-442079460199 (76 numbers), held by Albion
  ok                     london > [strip 2, add 0] city > operator Albion
442079460200-442079460299 (100 numbers), held by Borealis
  ok                     london > [strip 2, add 0] city > [add 5001] london > [strip 4] operator Borealis
442079460300-442079460399 (100 numbers), held by Albion
  ok                     london > [strip 2, add 0] city > operator Albion
  backup LOOP            london > [strip 2, add 0] city > [backup 1] docks > [backup 1] city: back with the same digits
442079460400-442079460409 (10 numbers), held by Albion
  LOOP                   london > [strip 2, add 0] city > docks > [strip 1, add 44] london: back with the same digits
442079460410-442079460499 (90 numbers), held by Albion
  DEAD END               london > [strip 2, add 0] city > docks: no rule matches
442079460500-442079460599 (100 numbers), not in the register
  vacant                 london > [strip 2, add 0] city: barred

600 numbers in 8 ranges: 399 ok, 100 vacant, 1 WRONG OPERATOR, 90 DEAD END, 10 LOOP; 100 with a FAULTY BACKUP
```

A range is one number, `FIRST-LAST`, or a prefix with an x for each other digit, as in `4420794604xx`.
Each reported range has its main path, and a line for each backup path that's faulty. `[backup 1]`
marks a hop that's only taken when the rule's main route is down.

| Verdict | The call |
|-|-|
| ok | rings at the operator who holds the number |
| vacant | is barred or matches no rule, and nobody holds the number. This isn't a fault |
| WRONG OPERATOR | rings at an operator who doesn't hold the number |
| DEAD END | is barred or matches no rule though the number is held, is sent to a switch that doesn't exist, or has fewer digits than its route strips |
| LOOP | comes back to a switch with the same digits |
| TOO MANY HOPS | is still going at the hop limit, as when its digits grow each time around |

| Option | Default | |
|-|-|-|
| `--backups N` | 2 | how many backup routes one call may take |
| `--max-hops N` | 31 | how many times a call may pass from one switch to another, up to 255 |
| `--attempts N` | 5 | how many times to trace, if the tables or the register keep changing |

It exits with 0 if there are no faults, 1 if there are, 2 for a mistake on the command line, and 3 if
it can't give a report, because a server can't be read or never stops changing.

## What the servers send

`GET /switches/NAME`, below `--tables`, returns a switch's table, or 404 if there's no such switch.

    {"version": "7", "rules": [
      {"prefix": "020", "routes": [
        {"to": {"switch": "docks"}, "strip": 1, "add": "44"},
        {"to": {"operator": "Albion"}}]}]}

A route strips digits from the front, and then adds its own there. A rule's first route is its main
one, the rest are backups, and a rule with no routes bars the call. The prefix `""` matches anything.
`version` is optional, but without one, a table that changes and changes back between two reads
looks unchanged.

`GET /holders?first=NUMBER&last=NUMBER`, below `--register`, returns the blocks that overlap that
range. Any others are ignored. To send them a page at a time, send the lowest with `"more": true`,
and the next call asks from the last of them on, so that it shows if the following block overlaps it.
After a page of just one block, it asks for the numbers after that, and an overlap can go unseen.

    {"blocks": [{"first": "442079460000", "last": "442079460122", "operator": "Albion"}], "more": false}

After a trace, the register and the tables that it reached are read again. If any has changed, the
range is traced again. If every table has a `version`, then each path in the report was true at some
moment, with its verdict, however the tables and the register changed.

## What's proved, and what's only tested

These are proved of every report, for any range and whatever the servers answer:
- The reported ranges cover the requested numbers exactly once, in order, and no two neighbors have
  the same holder and paths.
- A range shows the main path, and just the faulty backup paths, that each of its numbers would have
  if it were traced alone through the tables that were read last. No table that was left unread
  could make a difference.
- Each switch uses the longest prefix that matches, and a call loops just when it comes back to a
  switch with the same digits.
- Each number's holder is the one in the register that was read last, and that came from a page which
  answered a question about that number. Each table has just the rules that its server listed.
- If a range has no fault, then every call that stays within `--backups` rings at the holder. Or
  nobody holds the numbers, and each call is barred or matches no rule. A path or a range is only
  taken to be faulty if a call does something else.
- Every table that the trace used, and the whole of the range's register, was read again after the
  trace, and was the same as before. The tables that have a `version` are read again last, after the
  register, the missing switches and the other tables.
- No report is printed once a table or a page couldn't be read. A switch is only taken not to exist
  if the HTTP client says that it's missing.
- Each range is printed once. After a whole report, the exit code is 0 if no range has a fault, and
  1 if any has. If the servers can't be read or never settle, it's neither.

The proofs stop at these:
- They begin with the range once it's parsed and the answers once they're decoded, and end before a
  range is put into words.
- They show that two reads agreed, and not that nothing happened between them. A change that's undone
  between the two goes unseen in a table that has no `version`, and in the register and a missing
  switch, which have none.
- They don't show that there's ever a report, or that a run ends.

These are only tested, most of them against fake servers that fail and change, and against a plain
model that traces one number at a time:
- That servers which work and settle give a report, that a change is traced again up to `--attempts`
  times, and what's said when there's no report.
- That when every table has a `version`, each path was true at some moment.
- That two blocks which share a number are noticed, if each page has two blocks or more.
- Reading the command line, with its defaults, and the servers' JSON.
- The calls themselves: their addresses, that just 404 and 410 mean missing, and the limits on time,
  tries and size.
- Which kind of fault a faulty path is called, apart from LOOP.
- The order of a range's backup lines, and the report's words and totals.

A number's length, a name's characters and a prefix's digits are checked at run time, as they're
read.

## Size

Time and memory depend on the rules that are reached, the ranges that are reported and the paths that
each has, and not on how many numbers there are. Ten million numbers through 200 switches, with a
rule for each of 100,000 ported numbers, take about 10 s and 320 MB. Backups that work count too,
though they aren't printed: 20,000 ported numbers, in front of six layers of four switches that back
each other up, take 45 s and 1.2 GB.

The exception is a route that strips digits that no rule has read, before a later switch looks at
the digits after them. Each value of the stripped digits is then traced by itself, even if the report
is one range. Six such digits take about 2 s, and each one more takes ten times as long. If they make
ranges of their own, nine can use up the memory. Ask about a narrower range there.

Every faulty path is listed, so raising `--backups` or `--max-hops` can multiply the report. A switch that
adds a digit and calls itself, by its backup too, takes 14 MB by default and 2 GB at 255 hops.
