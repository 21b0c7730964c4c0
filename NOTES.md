# Notes

## Open questions
- **What is the "limit" on retries?** The spec could mean the delay's cap or a number of attempts. There are both, since no probe could be reported as failed without the second. The caller sets them.
- **Does a busy fixture use up an attempt?** Here it does, just as poor contact does, so a good probe can fail if the fixture stays busy. The report gives each probe's last fault, to tell the two apart.
- **Should an interrupted probe go to the back of the queue?** Here it keeps its place, and the next run tries it at once. So if every run is canceled during one slow handler, that probe is pressed again and again, past `max_attempts` and with no delay, and the probes behind it are never tried. The alternative is to give it a delay, still without counting the attempt.
- **What should a probe whose pad was removed do?** It's queued like any other, and its handler decides what passing means.

## Rules that must always hold
1. A pad counts as moved exactly when its x or its y differs by more than the tolerance.
2. Comparing two revisions gives the same answer in either direction.
3. A probe is queued, once, exactly when one of its pads moved or was removed. A probe whose pads stayed put is never rerun.
4. Every pad that a probe is linked to is on the fixture's board.
5. The retry delay doubles with each failure, and never exceeds the cap.
6. Each queued probe is reported as exactly one of passed, failed and pending, and as passed only if its handler succeeded.
7. A probe that has passed or failed is never run again, so a queue can't be copied. A pending one is never forgotten.
8. A retry never starts before its delay has passed.
9. An attempt calls its own probe's handler, which was told just the pads of that probe that moved or were removed.
10. A cancel never loses a pass, and never costs a probe an attempt.

## Other rules
- Pads and probes are matched by their exact names, including case. A renamed pad counts as removed and added, so its probes are queued.
- A pad that's only added queues nothing.
- The two directions of a comparison give equal sets, but may list them in different orders.
- A fixture is always compared from the revision that it was built for, so small shifts over several revisions add up.
- A probe may have several pads or none, and probes may share a pad. A pad that's named twice for one probe counts once.
- Probes are reported, and first tried, in the order they were added. Retries go in the order they fall due, and ties in the order added.
- A delay counts from the end of the failed attempt. A retry may start later than that, if another handler is running.
- If `max_delay` is less than `first_delay`, every delay is `max_delay`.
- A time limit never interrupts a handler. If probes are still pending, `run` waits out the whole limit, and a limit of zero or less runs nothing.
- If the caller's task is canceled or past its deadline when a handler fails, that attempt isn't counted, and the probe stays pending and due, with no delay. A fault after a deadline that the handler set for itself does count.
- A handler that panics isn't retried. The panic reaches the caller.
