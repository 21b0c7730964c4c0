# Notes

## Open questions
- **What is the "limit" on retries?** The spec could mean the delay's cap or a number of attempts. There are both, since no probe could be reported as failed without the second. The caller sets them.
- **Does a busy fixture use up an attempt?** Here it does, just as poor contact does, so a good probe can fail if the fixture stays busy. The report gives each probe's last fault, to tell the two apart.
- **What should a probe whose pad was removed do?** It's queued like any other, and its handler decides what passing means.

## Rules that must always hold
1. A pad counts as moved exactly when its x or its y differs by more than the tolerance.
2. Comparing two revisions gives the same answer in either direction.
3. A probe is queued, once, exactly when one of its pads moved or was removed. A probe whose pads stayed put is never rerun.
4. Every pad that a probe is linked to is on the fixture's board.
5. The retry delay doubles with each failure, and never exceeds the cap.
6. Each queued probe is reported as exactly one of passed, failed and pending, and as passed only if its handler succeeded.
7. A probe that has passed or failed is never run again, and a pending one is never forgotten.
