# Notes

## Open questions about the spec
- Should a move to a job be allowed if the search for what the hold would supply gives up, and some job
  in that family of parts is still short? It's `would_not_last` now, by rule 10, since the units that
  weren't found might free a kit and cost another job its part.

## Rules that must always hold
1. A one-way replacement is never used in reverse.
2. I'm never offered a part by a record that isn't valid for my machine.
3. Every combination makes up the quantity that I asked for, with all of its required adapters.
4. No stocked unit is counted twice, within a combination or between it and the planned jobs.
5. If taking an option would leave a job shorter than it is now before the next delivery, I'm told.
   A shortage that it doesn't worsen never makes it `SHORT`. Where a search has to give up, so that
   rule 6 holds, the reply says `END incomplete`. A warning that couldn't be ruled out then stands,
   and an option whose harm may have been missed is never `LASTS`.
6. Circular replacement records never stop the server from answering.
7. What I'm told that a job lacks now doesn't depend on which job I name.
8. In a reply with a plain `END`, an option's warnings are about exactly the needs that would be
   shorter once the file is updated for what I took, with the numbers that the updated file would
   give.
9. No unit is promised twice. A hold is only granted from free units, however requests race, repeat
   or arrive late.
10. `HOLD` never leaves a job shorter than it was, and nor does `MOVE`. `FORCE` can, and so can `RELEASE`,
    which never warns or refuses for a job's sake.
11. A hold that I was told of stands until it's released or drawn, and never comes back after that,
    across restarts too.
12. Every answer is the one that the records would give if updated for all standing holds, and rules
    1 to 8 are about those records. No reply takes a drawn hold's parts off twice, or not at all.
13. A move never frees or takes a unit, even for a moment.
14. A move that I was told of survives the server being killed.
15. A hold never counts as supplying more than its parts that are really in stock can make up on its
    machine.
16. A hold is where my latest request to arrive and get `OK` put it, after a restart too, unless a
    later `not_saved` is still unsettled.

## Other rules
- `FIND` takes nothing. Two handhelds can be offered the same unit until it's held or the file is
  updated.
- A request that names no job is a breakdown, so even the same machine's planned jobs count as other
  jobs.
- Records chain. If B replaces A and C replaces B, then C replaces A, with the adapters of both
  records. A record only ever permits, so a chain that needs no kit is still offered when a direct
  record between the same two parts names one.
- An adapter is needed for each unit, and a two-way record needs it in both directions.
- An adapter isn't replaced. It has to be in stock under the number in the record.
- One machine may get a mix of parts.
- Names are compared exactly, case included. They're 1 to 64 printable ASCII characters, with no
  spaces. A quantity is 1 to 1,000,000, and a stock level is at most 1,000,000,000.
- Today is the date in UTC. A ship that's due today isn't the next one, since its cargo may already
  have to last until the one after. If a ship is late, its date has to be moved in the file.
- A job counts if it's overdue, or is on or before the next ship's day. If no later ship is listed,
  every job counts. What a ship will bring isn't known, so jobs after it are left out.
- A planned job may use any substitute that's valid for its own machine. When there isn't enough,
  the earlier job is served first, and on one day the one that's first in the file.
- What a job lacks now is worked out with nothing taken and every need in full, the named job's too.
- Once an option is taken, its quantity comes off the named job's need for that part, down to zero
  at most. Its adapters don't come off the job's other needs.
- What's left on the shelf is then shared out afresh among all the needs that count, so one that's
  short now may come out better. A need, the named job's included, is warned about just when it would
  then lack more than it does now, however many jobs the loss is passed through.
- The options are the first eight that use a single route, with the shortest chains first, and the
  mix that spares the earliest jobs' present shares. They're ordered by how many units the warned
  needs would lose. One job's gain doesn't offset another's loss.
- If a search gave up and missed every harmless option, a job that asks for no more than its share
  is offered that share first.
- A route isn't offered if an earlier one reaches the same part with no more of any adapter.
- A search gives up after a fixed number of steps, which allows a chain of some 600 records from the
  part that's asked for, or at 16 sets of adapters for one part. If any search gives up, a job's
  included, the reply says `END incomplete`. If that was in working out what the jobs lack now, an
  option is only `LASTS` if each job that counts can still get all that it needs.
- A reply is at most 1,400 bytes, unless its first option needs more, up to 60,000. An option is
  never cut to fit. If the best one is too long even for that, the next that fits comes first.
- A datagram gets no reply unless it begins with one of the six requests and a valid tag. Nor does a
  `HOLD` or `FORCE` of over 1,400 bytes, or any other of over 512, with or without `--holds`.
- An option can only be held if `FIND` would have had room for it, under the same tag. The hold's own
  first line doesn't count toward that room. If two options have one pick list, the first is held.
- A `TAKE`'s count is 1 to 1,000,000,000, or else it's a `bad_request`. Anything may be named `TAKE`.
- After `not_saved`, the server goes on as if it hadn't been asked. But if the disk took the change
  and then failed, a restart before the next save may find it made. The next well-formed request to
  change that hold settles it, even one that's refused or changes nothing: a restart finds the hold as
  that reply left it. Until some save has succeeded, such a request gets `not_saved` again.
- A move is judged by the hold's own pick list, which has to make up its quantity on the new machine
  by today's records. It may have adapters to spare, `FIND` needn't still offer it, and the records
  may have fewer of its parts than are held.
- If the search for what a hold supplies gives up short of its quantity, only what it found counts. A
  `FIND` rests on that if the need counts, is for a part that records link to the one asked for, and
  isn't all supplied. It's then as if the job's own search gave up. Moving that hold counts as changing
  that need.
- A hold always suits a machine for which the replacements that it was granted by are all still valid,
  each with the same adapters. Any record that says the same will do. A move doesn't change which
  replacements those are.
- A move leaves a job shorter if any need that counts would lack more than it does just before, once
  what's free is shared out afresh. If a search for that gives up, the move is only made if it changes
  no need that counts, or they can all still be met. So `moved` can be trusted, with no `END` line.
- A move to where the hold is already succeeds whatever the records say now.
- Requests to change the same hold take effect in the order that they arrive, repeats included, so a
  late copy of an earlier move can move it back. `FIND` and `HOLDS` don't wait behind them.
- A folder whose holds are damaged, or that another server is using, also means exit 2.
- `drawn` may repeat a name. Without `--holds`, it has no effect.
- The file is also refused for an unknown or repeated field, a repeated job id, an unlisted machine,
  or a record with an empty list of machines. No setting turns that off.

The owner has decided these:
- A mix spares the earliest job, even at a cost of more units to a later one. The warnings show that
  cost.
- A quick `UNSURE` is better than a slow answer, so the limits on searches stay. There's no limit on
  memory, or on a record's size.
- `"machines": null` means any machine.
- A part may be named `with`.
- A move can't be forced, and one that doesn't suit is `not_offered`.
- New records wait until the names that they end can be saved.
- A hold comes off a job's need only while the records have that job on the hold's machine. Otherwise
  it still stands, and its pick list still comes off the stock.
- The records' stock of each part, adapters included, goes to the standing holds, oldest first, whether
  or not they name a job. What comes off a job's need is as many units as its hold's share can make up
  by today's records, up to its quantity. The whole pick list still comes off the stock.
