# Spare Part Substitute Finder

A UDP server that tells an Arctic mine which stocked parts can replace an old part number, and
whether they'll last until the next ship. It can hold the parts that are chosen until they're drawn.
It reads one file of records, which it never writes.

    stet build
    tmp/main --listen 127.0.0.1:9000 --records example/mine.json --holds data

Then, from bash, ask for two PUMP-100 for TRUCK-1:

    exec 3<>/dev/udp/127.0.0.1/9000
    echo "FIND 17 PUMP-100 2 TRUCK-1" >&3
    dd bs=64k count=1 status=none <&3

Until the example's first ship comes, the reply is:

    OK 17 as-of 2027-01-07T06:00:00Z next-ship 2027-07-15
    OPTION 1 LASTS
    FIT 2 PUMP-300 via PUMP-200 with 2 FLANGE-7
    TAKE 2 FLANGE-7 of 2
    TAKE 2 PUMP-300 of 3
    OPTION 2 LASTS
    FIT 1 PUMP-200
    FIT 1 PUMP-300 via PUMP-200 with 1 FLANGE-7
    TAKE 1 PUMP-200 of 2
    TAKE 1 FLANGE-7 of 2
    TAKE 1 PUMP-300 of 3
    OPTION 3 SHORT
    FIT 2 PUMP-200
    TAKE 2 PUMP-200 of 2
    WARN WO-41 DRILL-1 2027-03-02 lacks 1 of 1 PUMP-100 was 0
    END

There's no sign-in, and a reply is larger than its request, so listen only on the mine's own network.
Any handheld can move or release any hold.

## The protocol
A question is one datagram of at most 512 bytes: `FIND tag part quantity machine [job]`. The handheld
picks the tag, and the reply repeats it. Asking again is always safe. Name the job if the parts are
for a planned one, so that they come off its need and aren't counted twice.

A reply is one datagram. It begins with `OK`, `NONE` or `ERROR`, and then the tag.

| Line | Meaning |
|-|-|
| `OPTION n LASTS` | One way to make up the quantity. It costs no job anything before the next ship. |
| `OPTION n SHORT` | It would leave a job short, or shorter than it is already. |
| `OPTION n UNSURE` | No job was found to lose by it, but a search gave up, so one still might. |
| `FIT 2 C via B with 4 K` | Fit two C, which replaces the part by way of B, with four K between them. |
| `TAKE 2 C of 5` | The pick list, adapters included. There are five on the shelf that aren't held. |
| `WARN job machine date lacks 2 of 3 A was 1` | That job would lack two of the three A that it would still need. It lacks one now, whoever asks. |
| `MORE-WARNINGS n` | There are n more, after the earliest ten. |
| `AVAILABLE n` | After `NONE`: only n of the quantity can be made up. Ask for n to see how. |
| `END incomplete` | In place of `END`, if a search gave up or an option didn't fit. Options may be missing, and more may be available. A warning may be needless, missing or have the wrong numbers. `LASTS` can still be trusted. |

An option's warnings describe the storeroom as it will be once that option is taken, with what's left
shared out afresh, the earlier job first. So a job can be warned about though nothing of its own is
taken: a job that loses its part frees its kit, and another may use that kit with this job's part.

Options are alternatives, so take only one. The errors are `bad_request`, `unknown_part`,
`unknown_machine`, `not_in_job` (that job isn't on that machine, or doesn't need that part) and
`reply_too_large` (no option fits in a datagram).

A part may be named `with`. That makes a `FIT` line ambiguous, but `TAKE` stays right.

## Holds
| Request | Reply |
|-|-|
| `HOLD tag name part quantity machine [job] TAKE n part ...` | `OK tag held name`, then the option, numbered 1, and the `END` line as `FIND` would have shown them. |
| `FORCE`, in the same form | The same. It accepts `SHORT` and `UNSURE` too, where `HOLD` only accepts `LASTS`. |
| `HOLDS tag part` | `OK tag stock S held H`, where S is the records' figure, then `HOLD name n machine [job]` for each hold that has n of that part, oldest first, and `END`. `MORE-HOLDS n` counts those that don't fit in 1,400 bytes. |
| `MOVE tag name machine [job]` | `OK tag moved name`, also if the hold was there already. |
| `RELEASE tag name` | `OK tag released name`, also if the name had ended already. |

The handheld picks the hold's name. The `TAKE`s, in any order and each part once, have to be the pick
list of an option that `FIND` would give at that moment. A `HOLD` or a `FORCE` may be 1,400 bytes long.
This holds the first option above:

    HOLD 18 H1 PUMP-100 2 TRUCK-1 TAKE 2 FLANGE-7 TAKE 2 PUMP-300

While a hold stands, its whole pick list comes off the stock in every answer. Asking for it again gets
the original reply, unless it has moved. It ends when it's released, or when the records list it as
`drawn`, and its name can then never be used again. `RELEASE` never warns or refuses for a job's sake.

A hold supplies the job that it names, as long as the records have that job on the hold's machine. The
records' stock of each part, adapters included, goes to all the standing holds, oldest first, each up
to its pick list's count. What comes off the job's need is as many units as that share can make up on
that machine by today's records, up to the hold's quantity. So a hold whose parts are gone, or no longer
suit, supplies nothing until they're back. If a search for those units gives up, only the ones that it
found count, and a `FIND` that rests on it says `END incomplete`.

`MOVE` gives a standing hold that machine and that job, or no job if none is named. It keeps its name,
part, quantity, pick list and place in `HOLDS`, and its parts are never free in between. The pick list
has to suit the new machine, adapters included, so H1 above can move to TRUCK-2 but not to DRILL-1.
Nor may a move leave any job shorter, including the one that the hold was for. It can't be forced.
A hold can move while some of its parts are missing.

A hold always suits a machine for which the replacements that it was granted by are all still valid,
with the same adapters, and it then counts in full if its parts are all there. Any other hold is left
to a search, and so is one that an older server saved. That search can give up, mostly on a mix of
three or more routes, so such a hold may be refused a move that suits it, or count for too little.

Requests to change the same hold take effect in the order that they arrive, repeats included. So a copy
of an earlier move that arrives late may still move the hold back. `FIND` and `HOLDS` don't wait behind
them. If 4,096 changes are waiting, a further one gets no reply, and has to be sent again.

A refusal changes nothing, and has the first of these errors that applies. But after `not_saved`, a
restart may find that change made, until the next well-formed request to change that hold settles it.
A restart then finds the hold as that reply left it. While the disk can't ensure that, the reply is
`not_saved` again, in place of `OK` or any other error.

| Error | Meaning |
|-|-|
| `holds_off` | The server was started without `--holds`. |
| `bad_request` | It isn't in the form above. |
| `name_used` | The name has ended, or belongs to a different hold or to one that has moved. |
| `unknown_hold` | The name to move isn't standing, or the name to release was never held or drawn. |
| `FIND`'s other errors | As above. `HOLDS` gets `unknown_part` for an unlisted part. |
| `not_offered` | No option has that pick list. For `MOVE`, no way was found to make up the quantity from it on that machine. |
| `would_not_last` | It needs `FORCE`. For `MOVE`, a job would be shorter, or a search gave up and one might be. |
| `not_saved` | The disk failed, so ask again. |

`--holds DIR` names the folder that keeps them, in holds.json. It's created if it's missing, and if it
can't be read or written at startup, the server exits with 2. Once a reply says `OK`, that hold,
move or release survives a kill or a power cut. An older server's folder still opens, but an older
server can't open one in which this one has saved a standing hold.

## The records file
[example/mine.json](example/mine.json) has every field but `two_way` and `drawn`.
- `stock` lists every part number, with 0 for one that has run out. `as_of` is when it was exported.
- A replacement is one-way unless it has `"two_way": true`. It's valid for any machine if `machines`
  is left out or `null`. Its `adapters` are for each unit.
- A record may have any number of adapters, but one with very many is slow. With 1,000 on each record
  of a circle, a reply took 6 seconds, and with 5,000 it took 50.
- `jobs` has the planned maintenance that hasn't drawn its parts yet, and `deliveries` has the days
  that ships arrive.
- `drawn` may list the holds whose parts this export has already taken off, as in `["H1"]`. They end
  just as it's taken up. The server can miss an export, as when it's down, so keep a name there until
  `as-of` shows one that has it.

To update it, rename a new file over it, and the server takes that up within a few seconds. A file
with a mistake, such as an unlisted part, is logged and the last good one stays in use, which a
handheld can see from `as-of`. At startup, such a file makes the server exit with 2.

## What's proved
The proofs begin with the records and the question as they were read. They have three gaps in common.
- An option or a move is judged against the planner's account of what each job can get now. That this
  is the most it could get is only tested.
- No proof limits how often a search gives up.
- A hold is never counted for too much. That it's counted for all that it can supply is only tested.

These are about the answer, before it's written out as text. In them, the shelf and the jobs' needs
are what the holds leave.
- Each part that's offered is reached by records that are valid for the machine, and no one-way
  record is used in reverse.
- Each option makes up exactly the quantity. Its pick list has the parts and every adapter of every
  record on the way, and no more of anything than is on the shelf.
- The planner, which mixes parts and shares them among jobs, never counts a unit twice or gives
  anyone more than they want.
- When the planner looks for room for one more unit, it finds some if any swapping of the units
  already placed would make it, or else says that it gave up.
- Unless it says that it gave up, the search for substitutes misses none, for a request or a job. For
  each valid chain that's in stock, it finds one to the same part with no more of any adapter.
- Something is offered if there's enough of the part itself. It is too if any one chain could supply
  the whole quantity, unless a search gave up. Finding a mix is only tested.
- If nothing is offered, what's said to be available is less than the quantity, and can really be
  made up. That no more could be is only tested.
- A question is refused just when its part or machine isn't listed, or no job of that name is on that
  machine and needs that part. It gets the matching error.
- The next ship that's named is the earliest one after today, and no job after it is counted. Any
  other job's need is counted, unless it has no use for any part or adapter that the request or a
  counted need could use.
- What a warning says that a job lacks now is the same whichever job is named, or if none is. That
  it's the right number is only tested.
- An option is `SHORT` just when it has a warning, and each warning has its job lacking more of the
  need that remains than it lacks now. That the job couldn't have been spared is only tested.
- Once an option is taken, what's left can still supply all the counted needs, at the same time and
  by valid substitutes, so that each lacks no more than it does now, or else just what its warning
  says. That this is how the updated file would share it out, the earlier job first, is only tested.
- An option without a warning is `UNSURE` just when a search for the jobs' present shares gave up,
  and left short a counted need that still remains. Otherwise it `LASTS`.

These are about the reply's text.
- If any of a request's searches gives up, the reply ends with `END incomplete`. The exceptions are
  `reply_too_large`, a refused hold and any reply to a `MOVE`, which don't show it. That it does so too
  if it rests on a hold's search that gave up, and that the planner never stops early without saying
  so, are only tested.
- An answer is only too large if none of its options would fit in a datagram by itself.
- A reply is worked out for every request that begins with one of the six words and a tag and isn't
  too long, whatever the records are, circles included. That work ends, and never panics. That it fits
  in a request's time and memory, and is then sent, is only tested.

These are about holds, one request at a time. That changes take turns, and in the order that they
arrive, is only tested. So is that `OK` is said only when the hold really stands, has moved or has ended.
- What's free is the records' stock less all the standing pick lists. A need is the records' need less
  what the holds for that job, machine and part supply. Neither goes below zero.
- A hold's share of a part is what the older holds leave of the records' stock, up to its pick list's
  count. No unit is in two shares, or in a share and free.
- A hold never counts as supplying more than its quantity, or than its share can make up, with every
  adapter, by today's records for its machine.
- A hold is only granted under an unused name and from free units, so it never takes the total that's
  held of a part past its stock.
- It has the question and the pick list that were asked for. That's the pick list of an option in the
  answer, and of one that `LASTS` unless it's forced. That just the options which `FIND` shows can be
  held, and the reply's lines and errors, are only tested.
- Asking again for a standing hold changes nothing. It gets the lines that were first sent, or
  `name_used` once the hold has moved.
- A move gives just the named hold the machine and job that were asked for. Its part, quantity, pick
  list and place in the order stay, and so does what's free of every part. A move to where the hold is
  already changes nothing, and gets the same reply.
- A hold only moves if its pick list can make up its quantity, with every adapter, by records that are
  valid for the new machine.
- A move leaves no counted need shorter by the planner's account, and is refused if a search for the
  jobs gave up and left that in doubt. The same for a hold's search is only tested. So is that the free
  parts really cover that account, and which error a refused move gets.
- Nothing proves that a suitable, harmless move is allowed. If a search gives up, one can be refused
  as `not_offered` or `would_not_last`.
- `RELEASE` ends just the standing hold that it names. Granting or ending a hold leaves every other as
  it was, and an ended name stays ended. That new records and restarts do so too is only tested.
- A request's change is put in use only after a save has succeeded. That `OK` waits for that too, and
  that the holds read back as they were, are only tested.
- A hold is marked as unsettled before a request's change to it is saved. A well-formed request to
  change a marked hold gets no reply but `not_saved` unless a save succeeds. That a restart then finds
  the hold as that reply left it is only tested.

## What's only tested
- That options are found when there are any, that a harmless one comes first, and that the warnings
  are exactly right. These are compared with a model that tries everything, on 6,000 small storerooms.
  In half of them, the request names a job.
- That an option's warnings and its place in the order are those that the updated file would give.
  On 10,000 storerooms with scarce kits, the records are updated for each option and shared out again.
  On 3,000 more, the reply is held against the model, with and without a low limit on steps.
- That the `FIT`, `TAKE` and `WARN` lines say what the answer does. On 3,000 more storerooms, each
  reply is read back and held against the records and the model.
- That `LASTS` can be trusted where searches give up, and that a reply with a plain `END` lost
  nothing to a limit. Those are read back on 6,000 more, with limits of only a few steps.
- That the planner supplies everyone from a stock that's just enough, in 100,000 cases.
- That kits that can't run out don't change the best verdict or make a search give up, on 3,000
  storerooms with quantities in the hundreds.
- That a job is offered its own share without a warning, even where a search gives up.
- That an answer with holds is the one that an updated file would give, on 1,000 storerooms. On 2,000
  more, an option that `FIND` offers is held, and the model finds no job shorter after a `HOLD`.
- That a move is made just when the model finds that the parts suit and no job is shorter, on 3,000
  small storerooms, a third of them with newer records. With limits of only a few steps, no move is
  made that the model refuses.
- That a hold supplies just what the model does under newer records, on 2,000 storerooms, and that an
  answer says so if a hold's search gave up and changed it. On 2,000 more, a hold suits and counts in
  full wherever the replacements that granted it are valid, however low the limits are.
- That holds and moves are kept through races, kills, power cuts and a failing disk, and that a drawn
  hold's parts come off just once. These run on a simulated machine, as do random bursts of requests
  about one hold, and random requests after `not_saved`.
- The rest of the protocol's text, the file's checks, reloading and stopping.
- Speed. With 100,000 parts in small, separate families and 20,000 jobs, a reply took about a
  millisecond at most, and the server held 100 MB. When one scarce kit linked most of those parts, a
  reply took half a second and was often `UNSURE`. When all those jobs needed one part that had 49
  substitutes, a reply took a second, and a flood of them took 1.9 GB. Where a job is short already, a
  `SHORT` option takes a second search, which can double the time.
- Speed with holds. 2,000 of them hardly slow `FIND`. Each change copies the stock and rewrites the
  whole holds file. With those 100,000 parts it took 13 ms, or 40 ms once 300,000 names had ended, and
  a burst took the server to 210 MB. Changes go one at a time. A move took 14 ms, and a burst of 60
  at a time took the server to 490 MB. One that changed a need took a second where 20,000 jobs needed
  that part.
- What the holds supply is worked out at startup and for new records. When the searches for all 2,000
  gave up, that took 15 seconds, during which changes wait and `FIND` uses the last records.

## The code
In src/, **main** has the socket, **protocol** the text, and **storeroom** the file. **finder**
answers a question. It gets chains of records from **routes**, mixes from **allocation** and its
**planner**, the needs that count from **competition**, and warnings from **forecast**. The planner
makes room for a unit in **search**. **holding** and **moving** decide the requests about **holds**,
which keep the **chains** that they were granted by, and **supply** works out what each one counts for.
**inbox** keeps each hold's requests in order, and **keeper** makes each change in its turn and saves
it in **hold_folder**. src/proofs/ has the lemmas.

The scripts in test/ run the built server. slow/many_holds.stet is too slow for the gate. Build it, and
run it in an empty folder, with the server's path in `PROGRAM` and a free port in `PORT`.
