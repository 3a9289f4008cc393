# Notes

## Open questions about the spec
1. **Does asking take the parts?** Not here. The server only advises, from a file that the mine's
   stock system exports. Two handhelds can be offered the same unit until that file is updated.
2. **Which job is "another job"?** A request may name the planned job that it's for. If it doesn't,
   it's taken for a breakdown, and even the same machine's planned jobs count as other jobs.
3. **Do records chain?** Yes. If B replaces A and C replaces B, then C replaces A, with the adapters
   of both records. A record only ever permits, so a chain that needs no kit is still offered when
   a direct record between the same two parts names one.
4. **Is an adapter needed for each unit, or once for the job?** For each unit, and a two-way record
   needs it in both directions.
5. **Can an adapter be replaced too?** No. It has to be in stock under the number in the record.
6. **May one machine get a mix of parts?** Yes. Nothing says that a set has to match.

## Rules that must always hold
1. A one-way replacement is never used in reverse.
2. I'm never offered a part by a record that isn't valid for my machine.
3. Every combination makes up the quantity that I asked for, with all of its required adapters.
4. No stocked unit is counted twice, within a combination or between it and the planned jobs.
5. If taking a combination would leave another job short before the next delivery, I'm told.
6. Circular replacement records never stop the server from answering.
