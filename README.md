# Spare Part Substitute Finder

Ships reach an Arctic mine for only a few months each year, so a part that has run out can't just be
ordered. This UDP server tells a storeroom's handhelds which stocked parts can replace it, and warns
if taking them would leave a planned job short before the next ship. It can then hold the chosen parts
until they're drawn from the storeroom. It reads one file of records, which it never writes.

## An example
Build the server, and start it on the example's records, with a new folder for its holds:

    stet build
    tmp/main --listen 127.0.0.1:9000 --records example/mine.json --holds data

In another terminal, this bash function sends a request and prints the reply:

    exec 3<>/dev/udp/127.0.0.1/9000
    ask() { echo "$*" >&3; dd bs=64k count=1 status=none <&3; }

TRUCK-1 needs two PUMP-100, and there are none. The 17 is a tag, which the reply repeats. These are
the replies until the example's first ship comes, on 2027-07-15.

    $ ask FIND 17 PUMP-100 2 TRUCK-1
    OK 17 as-of 2027-01-07T06:00:00Z next-ship 2027-07-15
    OPTION 1 LASTS
    FIT 2 PUMP-300 via PUMP-200 with 2 FLANGE-7
    TAKE 2 FLANGE-7 of 2
    TAKE 2 PUMP-300 of 3
    OPTION 2 LASTS
    FIT 1 PUMP-200
    FIT 1 PUMP-300 via PUMP-200 with 1 FLANGE-7
    TAKE 1 PUMP-200 of 2
    TAKE 1 FLANGE-7 of 2
    TAKE 1 PUMP-300 of 3
    OPTION 3 SHORT
    FIT 2 PUMP-200
    TAKE 2 PUMP-200 of 2
    WARN WO-41 DRILL-1 2027-03-02 lacks 1 of 1 PUMP-100 was 0
    END

The third option would leave the job WO-41 without a pump. Hold the first by its `TAKE` lines, which
are its pick list, under the name H1:

    $ ask HOLD 18 H1 PUMP-100 2 TRUCK-1 TAKE 2 FLANGE-7 TAKE 2 PUMP-300
    OK 18 held H1
    OPTION 1 LASTS
    FIT 2 PUMP-300 via PUMP-200 with 2 FLANGE-7
    TAKE 2 FLANGE-7 of 2
    TAKE 2 PUMP-300 of 3
    END

Nobody else is offered those parts until the hold is released:

    $ ask RELEASE 19 H1
    OK 19 released H1

A name can only be used once, so pick another to try this again.

## Finding a substitute
A question is one datagram of at most 512 bytes: `FIND tag part quantity machine [job]`. The handheld
picks the tag. Name the job if the parts are for a planned one, so that they come off its need and
aren't counted twice. `FIND` takes nothing, so asking again is always safe, and two handhelds can be
offered the same unit.

A reply is one datagram. It begins with `OK`, `NONE` or `ERROR`, and then the tag.

| Line | Meaning |
|-|-|
| `OPTION n LASTS` | One way to make up the quantity. It costs no job anything before the next ship. |
| `OPTION n SHORT` | It would leave a job short, or shorter than it is already. |
| `OPTION n UNSURE` | No job was found to lose by it, but a search gave up, so one still might. |
| `FIT 2 C via B with 4 K` | Fit two C, which replaces the part by way of B, with four K between them. |
| `TAKE 2 C of 5` | The pick list, adapters included. There are five on the shelf that aren't held. |
| `WARN job machine date lacks 2 of 3 A was 1` | That job would lack two of the three A that it would still need. It lacks one now, whoever asks. |
| `MORE-WARNINGS n` | There are n more, after the earliest ten. |
| `AVAILABLE n` | After `NONE`: only n of the quantity can be made up. Ask for n to see how. |
| `END incomplete` | In place of `END`, if a search gave up or an option didn't fit. Options may be missing, and more may be available. A warning may be needless, missing or have the wrong numbers. `LASTS` can still be trusted. |

An option's warnings describe the storeroom as it will be once that option is taken, with what's left
shared out afresh, the earlier job first. So a job can be warned about though nothing of its own is
taken: a job that loses its part frees its kit, and another may use that kit with this job's part.

Options are alternatives, so take only one. The errors are `bad_request`, `unknown_part`,
`unknown_machine`, `not_in_job` (that job isn't on that machine, or doesn't need that part) and
`reply_too_large` (no option fits in a datagram).

A part may be named `with`. That makes a `FIT` line ambiguous, but `TAKE` stays right.

## Holds
| Request | Reply |
|-|-|
| `HOLD tag name part quantity machine [job] TAKE n part ...` | `OK tag held name`, then the option, numbered 1, and the `END` line as `FIND` would have shown them. |
| `FORCE`, in the same form | The same. It accepts `SHORT` and `UNSURE` too, where `HOLD` only accepts `LASTS`. |
| `HOLDS tag part` | `OK tag stock S held H`, where S is the records' figure, then `HOLD name n machine [job]` for each hold that has n of that part, oldest first, and `END`. `MORE-HOLDS n` counts those that don't fit in 1,400 bytes. |
| `MOVE tag name machine [job]` | `OK tag moved name`, also if the hold was there already. |
| `RELEASE tag name` | `OK tag released name`, also if the name had ended already. |

The handheld picks the hold's name. The `TAKE`s, in any order and each part once, have to be the pick
list of an option that `FIND` would give at that moment. A `HOLD` or a `FORCE` may be 1,400 bytes long.

While a hold stands, its whole pick list comes off the stock in every answer. Asking for it again gets
the original reply, unless it has moved. It ends when it's released, or when the records list it as
`drawn`, and its name can then never be used again. `RELEASE` never warns or refuses for a job's sake.

A hold supplies the job that it names, as long as the records have that job on the hold's machine. The
records' stock of each part, adapters included, goes to all the standing holds, oldest first, each up
to its pick list's count. What comes off the job's need is as many units as that share can make up on
that machine by today's records, up to the hold's quantity. So a hold whose parts are gone, or no longer
suit, supplies nothing until they're back. If a search for those units gives up, only the ones that it
found count, and a `FIND` that rests on it says `END incomplete`.

`MOVE` gives a standing hold that machine and that job, or no job if none is named. It keeps its name,
part, quantity, pick list and place in `HOLDS`, and its parts are never free in between. The pick list
has to suit the new machine, adapters included, so H1 above could move to TRUCK-2 but not DRILL-1.
Nor may a move leave any job shorter, including the one that the hold was for. It can't be forced.
A hold can move while some of its parts are missing.

A hold always suits a machine for which the replacements that it was granted by are all still valid,
with the same adapters, and it then counts in full if its parts are all there. Any other hold is left
to a search. That can give up, mostly on a mix of three or more chains of replacements, so such a hold
may be refused a move that suits it, or count for too little.

Requests to change the same hold take effect in the order that they arrive, repeats included. So a copy
of an earlier move that arrives late may still move the hold back. `FIND` and `HOLDS` don't wait behind
them. If 4,096 changes are waiting, a further one gets no reply, and has to be sent again.

A refusal changes nothing, and has the first of these errors that applies. But after `not_saved`, a
restart may find that change made, until the next well-formed request to change that hold settles it.
A restart then finds the hold as that reply left it. While the disk can't ensure that, the reply is
`not_saved` again, in place of `OK` or any other error.

| Error | Meaning |
|-|-|
| `holds_off` | The server was started without `--holds`. |
| `bad_request` | It isn't in the form above. |
| `name_used` | The name has ended, or belongs to a different hold or to one that has moved. |
| `unknown_hold` | The name to move isn't standing, or the name to release was never held or drawn. |
| `FIND`'s other errors | As above. `HOLDS` gets `unknown_part` for an unlisted part. |
| `not_offered` | No option has that pick list. For `MOVE`, no way was found to make up the quantity from it on that machine. |
| `would_not_last` | It needs `FORCE`. For `MOVE`, a job would be shorter, or a search gave up and one might be. |
| `not_saved` | The disk failed, so ask again. |

`--holds DIR` names the folder that keeps them, in holds.json. It's created if it's missing. The server
exits with 2 at startup if the folder can't be read or written, its holds are damaged, or another server
is using it. Once a reply says `OK`, that hold, move or release survives a kill or a power cut.

Earlier versions of this program didn't save the replacements that a hold was granted by. A folder that
one of them wrote still opens, and its holds are left to the search. But those versions can't open a
folder in which this one has saved a standing hold.

## The records file
[example/mine.json](example/mine.json) has every field but `two_way` and `drawn`.
- `stock` lists every part number, with 0 for one that has run out. `as_of` is when it was exported.
- A replacement is one-way unless it has `"two_way": true`. It's valid for any machine if `machines`
  is left out or `null`. Its `adapters` are for each unit.
- A record may have any number of adapters, but one with very many is slow. With 1,000 on each record
  of a circle, a reply took 6 seconds, and with 5,000 it took 50.
- `jobs` has the planned maintenance that hasn't drawn its parts yet, and `deliveries` has the days
  that ships arrive.
- `drawn` may list the holds whose parts this export has already taken off, as in `["H1"]`. They end
  just as it's taken up. The server can miss an export, as when it's down, so keep a name there until
  `as-of` shows one that has it.

To update it, rename a new file over it, and the server takes that up within a few seconds. A file
with a mistake, such as an unlisted part, is logged and the last good one stays in use, which a
handheld can see from `as-of`. At startup, such a file makes the server exit with 2.

## Limits
- There's no sign-in, and a reply is larger than its request, so listen only on the mine's own network.
  Any handheld can move or release any hold.
- Each handheld needs hold names of its own. If two ask for the same hold under one name, the second is
  taken for a repeat, and both are told that they have it.
- Don't replace the holds' folder while a server runs. A second server could then share it, and holds
  could be lost or promised twice. A holds.json that's deleted, or is just `{}`, isn't noticed, and the
  server starts with no holds.
- An older export is taken up like any other, so parts that were drawn since are offered again.
- An option can be too long to hold, since a `HOLD` of over 1,400 bytes gets no reply. And if a reply
  was nearly full, a `HOLD` with a longer tag than the `FIND` can lose the last option, as `not_offered`.
- Many heavy `FIND`s keep other handhelds waiting. Seventy at once, of a second each, kept another
  waiting for 19 seconds, and took 2.8 GB.
- A search can give up on as few as three records, where several substitutes compete for adapters. It
  may then miss a mix that would do, or refuse a harmless move.

With 100,000 parts that have few substitutes each, and 20,000 jobs, a `FIND` took about a millisecond,
a change to the holds took 13 to 40 ms, and the server held 100 MB, or 490 MB in a burst of moves. A
`FIND` or a move took a second when all those jobs needed one part that had 49 substitutes. 2,000 holds
hardly slow `FIND`. But when all their searches gave up, starting or taking up new records took 15
seconds. While new records are taken up, changes wait and `FIND` uses the last ones.

## What's proved
`stet prove --thorough` proves these, for any records and any one request, once they've been read.
- **Options can be fitted.** Each makes up exactly the quantity, with every adapter, from free stock and
  by records that are valid for the machine. No one-way record is used in reverse.
- **Something is offered if one part would do,** by a single chain of replacements and for the whole
  quantity, unless a search gave up.
- **A job that would lose by an option is warned about,** going by the server's reckoning of what it
  lacks now, which is the same whichever job is named. What the option leaves can supply all the
  competing jobs at once, with no unit counted twice, so that each lacks no more than now, or else just
  what its warning says.
- **Circular records can't stop an answer.** Working out a reply always ends, without a panic. If a
  search gave up on the way, a reply that has an `END` line says `END incomplete`.
- **A hold only takes free units,** under an unused name, and only those of an option that `LASTS` unless
  it's forced. Asking for it again changes nothing. It never counts as supplying more than its share of
  the stock can make up on its machine.
- **A move frees and takes nothing.** It's only made if the pick list suits the new machine, and no
  competing job lacks more by the server's reckoning.
- **A request changes only the hold that it names,** and that change is put in use only after a save has
  succeeded.

## What's only tested
`stet test --thorough --scripts` runs the tests, which cover the rest.
- **That answers are the best ones.** The server's reckoning of what jobs lack is right, mixes are found,
  harmless options come first, no warning is needless, a hold counts for all that it can supply, and a
  harmless move is allowed. These are compared with a model that tries everything, on thousands of small
  storerooms. So is that `LASTS` and `moved` can be trusted when searches give up. Nothing limits how
  often they do.
- **The text.** Requests and the records file are read and checked correctly, a reply's lines say what
  was worked out, and a refusal has the right error.
- **That holds last.** Changes take effect in order, `OK` and `not_saved` mean what's said above, and a
  drawn hold's parts come off just once. These run on a simulated machine, through races, new records,
  kills, power cuts and a failing disk.
- **Large storerooms.** The scripts in test/ run the built server on them. slow/many_holds.stet takes a
  minute, so it's run by hand. Build it, and run it in an empty folder, with the server's path in
  `PROGRAM` and a free port in `PORT`.

## The code
In src/, **main** has the socket, **protocol** has the text of requests and replies, and **refusals**
lists the errors. **records_file** reads and checks the records, **families** groups their parts, and
**storeroom** keeps what the holds leave of them.

**finder** answers a question. It gets chains of records from **routes**, mixes from **allocation** and
its **planner**, the needs that count from **competition**, and warnings from **forecast**. The planner
makes room for a unit in **search**. src/proofs/ has the lemmas.

**holding** and **moving** decide the requests about **holds**, which keep the **chains** that they were
granted by, and **supply** works out what each one counts for. **inbox** keeps each hold's requests in
order, **keeper** makes each change in its turn and saves it in **hold_folder**, and **reloading** takes
up new records.
