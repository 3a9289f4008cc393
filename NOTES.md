# Notes

## Rules that must always hold
1. A one-way replacement is never used in reverse.
2. I'm never offered a part by a record that isn't valid for my machine.
3. Every combination makes up the quantity that I asked for, with all of its required adapters.
4. No stocked unit is counted twice, within a combination or between it and the planned jobs.
5. An option warns me of exactly the needs before the next delivery that would be shorter once the
   file is updated for what I took, with the numbers that the updated file would give. So a shortage
   that it doesn't worsen never makes it `SHORT`. Where a search has to give up, so that rule 6 holds,
   the reply says `END incomplete`. A warning that couldn't be ruled out then stands, and an option
   whose harm may have been missed is never `LASTS`.
6. Circular replacement records never stop the server from answering.
7. What I'm told that a job lacks now doesn't depend on which job I name.
8. No unit is promised twice. A hold is only granted from free units, however requests race, repeat
   or arrive late, and a move never frees or takes a unit, even for a moment.
9. Neither `HOLD` nor `MOVE` ever leaves a job shorter than it was. `FORCE` and `RELEASE` can.
10. A hold that I was told of stands until it's released or drawn, and never comes back after that.
    It's where my latest request to arrive and get `OK` put it. A kill or a restart changes none of
    this, though it may find a later change made whose `not_saved` was still unsettled.
11. Every answer is the one that the records would give if updated for all standing holds, and rules
    1 to 7 are about those records. No reply takes a drawn hold's parts off twice, or not at all.
12. A hold never counts as supplying more than its parts that are really in stock can make up on its
    machine.

## Other rules
These are the ones that neither SPEC.md nor README.md gives.

### Requests and replies
- Names are compared exactly, case included. They're 1 to 64 printable ASCII characters, with no
  spaces. Anything may be named `TAKE`.
- A quantity is 1 to 1,000,000, a `TAKE`'s count is 1 to 1,000,000,000, and a stock level is at most
  1,000,000,000.
- A datagram gets no reply unless it begins with one of the six requests and a valid tag. Nor does one
  that's too long for its request, with or without `--holds`.
- A reply is at most 1,400 bytes, unless its first option needs more, up to 60,000. An option is
  never cut to fit. If the best one is too long even for that, the next that fits comes first.

### Substitutes
- Records chain. If B replaces A and C replaces B, then C replaces A, with the adapters of both
  records. A record only ever permits, so a chain that needs no kit is still offered when a direct
  record between the same two parts names one.
- A two-way record needs its adapters in both directions.
- An adapter isn't replaced. It has to be in stock under the number in the record.
- A route isn't offered if an earlier one reaches the same part with no more of any adapter.
- The options are the first eight that use a single route, with the shortest chains first, and the
  mix that spares the earliest jobs' present shares, even at a cost of more units to a later job.
  They're ordered by how many units the warned needs would lose. One job's gain doesn't offset
  another's loss.

### Planned jobs
- Today is the date in UTC. A ship that's due today isn't the next one, since its cargo may already
  have to last until the one after. If a ship is late, its date has to be moved in the file.
- A job counts if it's overdue, or is on or before the next ship's day. If no later ship is listed,
  every job counts. What a ship will bring isn't known, so jobs after it are left out.
- A request that names no job is a breakdown, so even the same machine's planned jobs count as other
  jobs.
- A planned job may use any substitute that's valid for its own machine. When there isn't enough,
  the earlier job is served first, and on one day the one that's first in the file.
- What a job lacks now is worked out with nothing taken and every need in full, the named job's too.
- An option or a hold only comes off the named job's need for that part, down to zero at most. Neither
  its spare units nor its adapters come off any other need.
- What an option or a move leaves is shared out afresh among all the needs that count, the named job's
  included. One that's short now may come out better, and a loss may pass through any number of jobs.

### Searches that give up
- A quick `UNSURE` is better than a slow answer. So a search gives up after a fixed number of steps,
  which allows a chain of some 600 records from the part that's asked for, or at 16 sets of adapters
  for one part. There's no limit on memory, or on a record's size.
- If a search gave up in working out what the jobs lack now, an option is only `LASTS` if each job
  that counts can still get all that it needs.
- If a search gave up and missed every harmless option, a job that asks for no more than its share
  is offered that share first.
- A `FIND` rests on a hold's search that gave up short of its quantity if the hold's need counts, is
  for a part that records link to the one asked for, and isn't all supplied. It's then as if the job's
  own search gave up.
- If a search for the jobs gives up, a move is only made if it changes no need that counts, or they
  can all still be met. So `moved` can be trusted, with no `END` line.
- If the search for what a hold supplies gives up, at its old job or its new one, moving it counts as
  changing that need. So it's `would_not_last` if any job in that family of parts would still be short.

### Holds
- If two options have one pick list, the first is held. A hold's own first line doesn't count toward
  the room that `FIND` would have had for its option.
- A move is judged by the hold's own pick list, which has to make up its quantity on the new machine
  by today's records. It may have adapters to spare, and `FIND` needn't still offer it.
- Any record that says the same will do for a replacement that a hold was granted by. A move doesn't
  change which replacements those are.
- A move to where the hold is already succeeds whatever the records say now.

### The records file
- It's refused for an unknown or repeated field, a repeated job id, an unlisted part or machine, or a
  record with an empty list of machines. No setting turns that off.
- `drawn` may repeat a name. Without `--holds`, it has no effect.
- New records wait until the names that they end can be saved.
