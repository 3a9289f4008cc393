# Reviews

## 2027-01-08, at d5662b4
Two bugs were found, both in `MOVE`, and both rare.

These were tried on the built server:
- A separate model that tries everything, on 14,800 small families of parts, with 175,000 `FIND`s,
  97,000 requests to hold and 116,000 moves, through reloads and kills. No reply disagreed. Two were
  `END incomplete`, and weren't compared.
- Some 230,000 larger holds, each moved to a machine with the same records. That found bug 2.
- Sixty handhelds racing for 16 units, then 24,000 moves through 60 kills and stops. Nothing was lost
  or promised twice. Making a disk sync fail found bug 1.
- The size limits, odd names and bytes, files that were cut short, linked or removed, and two servers
  on one folder.
- Circles, stars and shared kits of 100,000 parts, and the largest quantities. No reply took 3 seconds.

Below, the records are example/mine.json unless others are given, and the folder starts empty.
- B is `HOLD t H1 PUMP-100 1 TRUCK-1 TAKE 1 PUMP-200`.
- C is `HOLD t H1 PUMP-100 1 DRILL-1 WO-41 TAKE 1 PUMP-200`.

### Bug 1: a move that got `OK` is lost in a kill, if it follows a `not_saved`
1. Send B.
2. Make the sync of the holds' folder fail, as with
   `strace -f -P DIR -e trace=fsync -e inject=fsync:error=EIO -p PID`.
3. `MOVE t H1 TRUCK-2` gets `ERROR t not_saved`. Stop strace, so that the disk works again.
4. `MOVE t H1 TRUCK-1` gets `OK t moved H1`, and `HOLDS t PUMP-200` shows TRUCK-1.
5. Kill the server, start it, and send `HOLDS t PUMP-200`.

**Right:** `HOLD H1 1 TRUCK-1`. The ticket says "A move that I was told of survives the server being
killed", and so do rule 14 and README.md. NOTES.md admits this case among its other rules, but the
ticket makes no exception.

**It gave:** `HOLD H1 1 TRUCK-2`, the move that it had refused.

### Bug 2: a hold whose parts suit the machine is refused a move, as `not_offered`
    {
      "as_of": "2027-01-07T06:00:00Z",
      "stock": {"A": 0, "B": 11, "C": 13, "D": 18, "K": 34, "L": 8},
      "machines": ["TRUCK-1", "TRUCK-2"],
      "replacements": [
        {"old_part": "A", "new_part": "B", "adapters": {"K": 2}},
        {"old_part": "A", "new_part": "C", "adapters": {"K": 2}},
        {"old_part": "A", "new_part": "D", "adapters": {"L": 4}},
        {"old_part": "A", "new_part": "D", "adapters": {"K": 1}},
        {"old_part": "A", "new_part": "D", "adapters": {"L": 2}},
        {"old_part": "A", "new_part": "D", "adapters": {"L": 1}}
      ],
      "jobs": [{"id": "J", "machine": "TRUCK-1", "date": "2027-08-01", "parts": {"A": 30}}],
      "deliveries": ["2027-07-15"]
    }

`HOLD t H1 A 30 TRUCK-1 TAKE 6 B TAKE 6 C TAKE 18 D TAKE 34 K TAKE 8 L` is granted, as `LASTS` with a
plain `END`. Then send `MOVE t H1 TRUCK-2`, or `MOVE t H1 TRUCK-1 J`.

**Right:** `OK t moved H1` for each. Every record is valid for both machines, and no job is due. The
second move doesn't even change the machine. Once H1 is released, the server holds that very pick list
for TRUCK-2.

**It gave:** `ERROR t not_offered` for each, every time. That leaves only a release and a new hold,
which is the race that the ticket was to end. README.md's "no way was found" hints at this, but NOTES.md
asks only that the pick list make up the quantity, and this one does. It happened to 109 of 189,000
random holds that mixed three or more routes and took most of what was available. Some had only four
records.

### Gaps for the owner to decide
Each of these was seen. They may be deliberate, but could hurt a user.
1. **Should a hold whose parts are gone still count as supplying its job?** After C, new records have
   no PUMP-200 and one PUMP-100. `FIND t PUMP-100 1 DRILL-1` is `LASTS`, and a plain `HOLD` gets that
   pump, the only one that WO-41 could use. A move can bring this about too: after B and those records,
   the `FIND` is `SHORT`, but `MOVE t H1 DRILL-1 WO-41` succeeds and makes it `LASTS`.
2. **Or one whose parts no longer suit?** After C, new records have no replacements and one PUMP-100.
   That `FIND` is again `LASTS`, though WO-41 may no longer use its PUMP-200.
3. **Should `RELEASE` warn, or rule 10 change?** With one PUMP-200, send C. New records add an earlier
   job on DRILL-1 that needs a PUMP-100. `RELEASE t H1` gets `OK`, and WO-41 loses its pump to that job.
   Rule 10 says that only `FORCE` can leave a job shorter.
4. **Should a move be forcible?** With one PUMP-200, after C, `MOVE t H1 TRUCK-1` is `would_not_last`,
   though the ticket doesn't name that case. A move that only helps is refused too if a search gives
   up while a job is short, and three records can do that. Stock 1 A, 200 B, 150 C, 50 K and 200 L. C
   replaces B, and B replaces A with one K, or with one L. J on TRUCK-1 needs 300 A before the ship.
   After `FORCE t H1 A 1 TRUCK-2 TAKE 1 A`, giving it back by `MOVE t H1 TRUCK-1 J` is `would_not_last`.
5. **Should a late copy of a `MOVE` undo a newer one?** After B, send `MOVE a H1 DRILL-1 WO-41`,
   `MOVE b H1 TRUCK-2`, and the first again. WO-41 then counts as supplied by the box for TRUCK-2.
6. **Should an older export be taken up?** After B is drawn, put the first file back. The drawn pump is
   offered again, as `LASTS`, and only `as-of` shows why. And if the server is down for the one export
   that lists H1 as drawn, H1 still stands, and its pump comes off twice.
7. **Should a lost holds.json be noticed?** If it's deleted, or is just `{}`, the server starts with no
   holds and logs nothing. One that's empty or cut short is refused.
8. **Should an option that's too long to hold be marked?** `FIND` offers one with 40 adapters of 30
   characters each, but its `HOLD` is over 1,400 bytes and gets no reply.
9. **Can everyone on the network be trusted?** Any sender can move or release any hold. And where
   20,000 jobs needed one part with 49 substitutes, 70 `FIND`s at once kept another handheld waiting for
   19 seconds, and took 2.8 GB.

## 2027-01-08, at 1a89681
A second look at the same code, where the review above didn't look. Three more bugs were found. The
first needs no fault, and the other two are rare. The bugs and gaps above are still open.

These were tried on the built server:
- The order of requests about one hold, with repeats, a slow search and a slow disk. That found bug 3.
- Asking again after `not_saved`, with new records in between. That found bug 4.
- Links and folders that were swapped while in use, a records file that was bad or missing for 40
  seconds, and two servers on one port. That found bug 5.
- 3,900 storerooms of up to 80 parts and 200 jobs, with 31,000 `FIND`s, 23,000 holds and 11,000 moves.
  No unit was offered twice, `AVAILABLE` could always be had, each option that was chosen could be
  forced, and the holds read back after a kill. No reply took 3 seconds.
- 59,000 stocks that were built from a known mix. None got `NONE` with a plain `END`, but see gap 10.
- Missing, null and repeated fields, odd dates, names that look like JSON, 20,000 senders and 150
  reloads. Nothing was misread, and memory didn't grow.

B, C and the records are as above, and the numbers go on from there.

### Bug 3: a move is undone by one that arrived before it
Take example/mine.json with 30,000 PUMP-100. Add 49 parts, 1,000 of each, that replace PUMP-100, and
20,000 jobs on DRILL-1 on 2027-04-01 that each need one PUMP-100. README.md times a storeroom like it.
1. Send C.
2. Send `MOVE a H1 TRUCK-1`. It takes a second, so after a quarter of one, send it again.
3. Wait for the first `OK a moved H1`.
4. `MOVE b H1 TRUCK-2` gets `OK b moved H1`, and `HOLDS t PUMP-200` shows TRUCK-2.
5. Wait a second, and send `HOLDS t PUMP-200` again.

**Right:** `HOLD H1 1 TRUCK-2`. NOTES.md says "Moves are made in the order that they arrive", and the
ticket says that asking again is safe. This isn't gap 5's late copy. Both copies of the first move had
arrived before the second was sent.

**It gave:** `HOLD H1 1 TRUCK-1`, after a restart too, 10 times of 10. It did the same with 2,000 jobs
and a repeat after 30 ms.

The plain example shows it too. After B, send `MOVE a H1 TRUCK-2` and then at once `MOVE b H1 TRUCK-1`,
from one socket. Both get `OK`, and H1 ends on TRUCK-2, 200 times of 200. Where each sync of the disk
takes a second, they can be a second apart.

### Bug 4: a hold that was refused stands after a restart, though asking again should have settled it
1. Make the sync of the holds' folder fail, as in bug 1. B gets `ERROR t not_saved`. Stop strace.
2. Put in new records that have one PUMP-200, and wait until they're taken up.
3. B again gets `ERROR t would_not_last`, and `RELEASE t H1` gets `ERROR t unknown_hold`.
4. Stop the server with SIGTERM, start it, and send `HOLDS t PUMP-200`.

**Right:** `OK t stock 1 held 0`. NOTES.md says that a restart may find a `not_saved` change made, but
that "Asking again settles it". Its one exception is bug 1's move.

**It gave:** `OK t stock 1 held 1`, with `HOLD H1 1 TRUCK-1`. So a hold that its handheld was last told
doesn't exist has WO-41's only pump, without a `FORCE`. `FIND t PUMP-100 1 DRILL-1 WO-41` is `NONE`.

### Bug 5: once the holds' folder is replaced, a second server can share it, and a hold is lost
1. With a server running on DIR, put a copy in its place, as a restore might:
   `mv DIR DIR.old && cp -r DIR.old DIR`.
2. Start a second server on DIR, with another port.
3. Send `HOLD t H1 PUMP-300 3 TRUCK-1 TAKE 3 PUMP-300` to the first.
4. Send `HOLD t H2 PUMP-300 3 TRUCK-2 TAKE 3 PUMP-300` to the second.
5. Kill both, start one, and send `HOLDS t PUMP-300`.

**Right:** only one of them may grant a hold. NOTES.md says that a folder which another server is using
means exit 2, and the first goes on saving in the new DIR. Rules 9 and 11 say that no unit is promised
twice, and that a hold which I was told of stands.

**It gave:** `OK` to both, for the same three pumps. After the restart H1 was gone. It takes two slips
by the operator, since the second server is refused if it has the same port.

### More gaps for the owner to decide
Each of these was seen.

10. **Should a search give up on five records?** Stock 0 A, 20 B, 15 C, 30 D, 69 K and 114 L, with no
    jobs. In this order, A is replaced by C with 2 L, B with 2 K, B with 1 K, D with 4 L, and D with
    4 K and 1 L. `FIND t A 65 TRUCK-1` gives `NONE`, `AVAILABLE 62` and `END incomplete`. Yet 65 can be
    made up, with 18 D by the fourth record and 12 by the fifth, and `FORCE` can't hold that. It hit 33
    of the 59,000 known mixes. In the 3,900 storerooms, one `FIND` in nine was `END incomplete`.
11. **Should a `RELEASE` be able to overtake its `HOLD`?** Send B and then at once `RELEASE t H1`, as a
    handheld might when a slow disk keeps it waiting. The release gets `unknown_hold`, and the hold is
    then granted and stands.
12. **Should two handhelds that pick one name be told apart?** If both send
    `HOLD t H1 PUMP-300 3 TRUCK-1 TAKE 3 PUMP-300`, under any tags, both are told that they hold the
    last three. It's taken for a repeat, and README.md doesn't say that each needs names of its own.
13. **Should repeats of one `HOLD` be able to stop every `FIND`?** With each sync taking 8 seconds, 64
    copies of B kept another handheld's `FIND` waiting for 15 seconds. After 63, it took a millisecond.
14. **Should a longer tag lose an option?** Where a reply is nearly 1,400 bytes, the last option that
    `FIND 9` showed was `not_offered` to `HOLD 10000000`, and was granted to `HOLD 9`.
