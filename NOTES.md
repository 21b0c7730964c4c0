# Notes

## Rules that must always hold
1. A pad counts as moved exactly when its x or its y differs by more than the tolerance.
2. Comparing two revisions gives the same answer in either direction.
3. A probe is queued, once, exactly when one of its pads moved or was removed. A probe whose pads stayed put is never rerun.
4. Every pad that a probe is linked to is on the fixture's board.
5. The retry delay doubles with each failure, and never exceeds the cap.
6. Each queued probe is reported as exactly one of passed, failed and pending, and as passed only if its handler succeeded.
7. A probe that has passed or failed is never run again, unless resuming starts it afresh. So a queue can't be copied. A pending probe is never forgotten while it's queued.
8. A retry never starts before its delay has passed.
9. An attempt calls its own probe's handler, which was told just the pads of that probe that moved or were removed.
10. A cancel never loses a pass, and never costs a probe an attempt.
11. An interrupted probe isn't tried again until its wait is over, and until every probe that was already due has had its turn.
12. A pass is carried over only for the same probe on the same pads, none of which has moved, gone or come back since it passed. It's never carried over if a pad now counts as moved that its handler wasn't told of.
13. Saving and then resuming, with nothing changed or repaired, keeps every line of the report and the order of turns, and shortens no wait.
14. A record never changes which probes are queued, and a damaged one is refused.
15. A request to go first changes no line of the report, and gives no probe an extra attempt.
16. Making a request leaves the other probes in the same order among themselves.
17. After a stop, no further probe is pressed and none loses an attempt, whether handlers block or wait. README.md gives the limits on how soon a stop is noticed.
18. A line of the report always prints as one line.

## Other rules
- Pads and probes are matched by their exact names, including case. A renamed pad counts as removed and added, so its probes are queued.
- A pad that's only added queues nothing.
- The two directions of a comparison give equal sets, but may list them in different orders.
- A fixture is always compared from the revision that it was built for, so small shifts over several revisions add up.
- A probe may have several pads or none, and probes may share a pad. A pad that's named twice for one probe counts once.
- Probes are reported in the order they were added. Unless they're requested, they're first tried in that order, and retries go in the order they fall due, with ties in the order added.
- A probe whose pad was removed runs its handler like any other, and the handler decides what passing means.
- The limit on retries is both a cap on the delay and a number of attempts.
- A busy fixture uses up an attempt, just as poor contact does.
- A delay counts from the end of the failed attempt. A retry may start later than that, if another handler is running.
- If `max_delay` is less than `first_delay`, every delay is `max_delay`.
- A time limit never interrupts a handler. If probes are still pending, `run` waits out the whole limit, and a limit of zero or less runs nothing.
- An attempt is interrupted if its handler fails when the caller's task has been canceled or is past its deadline, or a stop arrives as the other tasks then take their turns. It isn't counted, and the probe's line of the report stays as it was. A fault after a deadline that the handler set for itself does count.
- An interrupted probe waits `first_delay`, or `max_delay` if that's less, however often it has failed or been interrupted. The wait counts from the end of the interrupted attempt, and a later run honors it. The probe then takes its turn as a retry does.
- An interruption neither advances nor resets the doubling, which goes only by the number of counted failures.
- A cancel that comes between attempts, or during a wait for one, changes no probe's turn.
- A handler that returns after a cancel has passed.
- A handler that panics isn't retried. The panic reaches the caller.
- A pending probe can be requested, by its exact name, to go first. That runs no handler. It's refused if no such probe is queued, or it has passed or failed, and then nothing changes.
- A request doesn't override rules 8 and 11. Resuming with the probe named as repaired lifts both.
- Each attempt goes to the latest request whose probe may start, by rules 8 and 11. A requested probe that may not start yet keeps its request, and holds up no other probe, not even one that was requested earlier. So rule 16 is about who goes ahead of whom: one request can still change how many probes are pressed before another requested probe may start.
- A record from before there were requests doesn't say which probes were interrupted. To keep rule 11, each of its pending probes counts as interrupted until its next attempt, unless its wait is too long for that. So a request can't take it past a probe that fell due at least an interruption's wait before it.
- For rule 11, a probe was already due if it fell due no later than the end of the interrupted attempt. One that starts afresh falls due at the moment of resuming.
- A request is used up by its probe's next attempt, even one that's interrupted, and by nothing else. Asking again makes it the latest, and it's still good for one attempt.
- Saving changes nothing, and a record gives back names and faults exactly.
- A resumed queue has the saved tolerance and retry settings. It queues the probes that a new queue would, in the same order, and tells their handlers the same. The record's other probes are dropped, so one that's queued again later starts afresh.
- A line is carried over exactly when the record has that probe on the same pads, in any order and at exactly the same places on the fixture's own board, none of them has moved, gone or come back since the line's revision, each that now counts as moved from the fixture's own board also did on the line's revision, and the probe isn't named as repaired.
- A line's revision is the one on which it passed or failed, however many resumes ago. A pending line's is that of the queue that was saved.
- Any other queued probe starts afresh: pending after 0 attempts, with no last fault, and due at the moment of resuming. Its next attempt is a first one, so a wait from before doesn't apply to it.
- For a pending probe that's carried over, no time passes between saving and resuming. It keeps what was left of its wait, its doubling, and its place among those that were already due. Ties go in the order added to the fixture that's given on resuming.
- Requests are saved, and keep their order. One stands on resuming if its probe is still queued, even if that starts afresh.
- The moment of resuming comes after `handler_for` has been called for every probe, so the time that resuming takes shortens no wait.
- Resuming refuses a bad record before it looks at the repaired names, and then the first of those that isn't queued. A refusal doesn't call `handler_for`.
- A record is one line of text. White space that's added at its end is ignored.
