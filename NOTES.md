# Notes

## Rules that must always hold
1. A pad counts as moved exactly when its x or its y differs by more than the tolerance. Comparing two revisions gives the same answer in either direction.
2. A probe is queued, once, exactly when one of its pads moved or was removed, whatever a record says. A probe whose pads stayed put is never rerun.
3. Every pad that a probe is linked to is on the fixture's board.
4. An attempt calls its own probe's handler, which was told just the pads of that probe that moved or were removed.
5. Each queued probe is reported as exactly one of passed, failed and pending, and as passed only if its handler succeeded. Its line of the report always prints as one line.
6. A probe that has passed or failed is never run again, unless resuming starts it afresh. So a queue can't be copied. A pending probe is never forgotten while it's queued.
7. The retry delay doubles with each failure, and never exceeds the cap. A retry never starts before its delay has passed.
8. After a stop, no further probe is pressed, no pass is lost and no probe loses an attempt, whether handlers block or wait. README.md gives the limits on how soon a stop is noticed.
9. An interrupted probe isn't tried again until its wait is over, and until every probe that was already due has had its turn.
10. A request to go first changes no line of the report, gives no probe an extra attempt, and leaves the other probes in the same order among themselves.
11. A pass is carried over only for the same probe on the same pads, none of which has moved, gone or come back since it passed. It's never carried over if a pad now counts as moved that its handler wasn't told of.
12. Saving and then resuming, with nothing changed or repaired, keeps every line of the report and the order of turns, and shortens no wait. A damaged record is refused.

## Other rules
These are the ones that neither SPEC.md nor README.md gives.

**Pads and probes**
- Pads and probes are matched by their exact names, including case. A renamed pad counts as removed and added, so its probes are queued.
- The two directions of a comparison may list the same pads in different orders.
- A fixture is always compared from the revision that it was built for, so small shifts over several revisions add up.
- A probe may have several pads or none, and probes may share a pad. A pad that's named twice for one probe counts once.
- A probe whose pad was removed runs its handler like any other, and the handler decides what passing means.

**Running**
- Probes that fall due together go in the order added to the fixture, which after resuming is the one given to `resume`. An attempt may start after it's due, if another handler is running.
- If probes are still pending, `run` waits out its whole time limit. A limit of zero or less runs nothing.
- A fault after a deadline that the handler set for itself counts as an attempt, and isn't an interruption.
- An interruption neither advances nor resets the doubling. Its wait is the same every time, and a later run honors it.
- For rule 9, a probe was already due if it fell due no later than the end of the interrupted attempt.
- A requested probe that may not start yet, by rules 7 and 9, holds up no other probe, not even one that was requested earlier. So rule 10 is about who goes ahead of whom: one request can still change how many probes are pressed before another requested probe may start.

**Saving and resuming**
- Saving changes nothing.
- A probe that starts afresh has no last fault, and falls due at the moment of resuming, whatever wait it had before. One that's carried over keeps its doubling.
- The moment of resuming comes after `handler_for` has been called for every probe, so the time that resuming takes shortens no wait.
- Resuming refuses a bad record before it looks at the repaired names. A refusal doesn't call `handler_for`.
- In a record from before there were requests, a pending probe may have been interrupted if what's left of its wait is no longer than an interruption's. To keep rule 9, a request can't take it past a probe that fell due at least an interruption's wait before it.
