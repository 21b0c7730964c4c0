# Reviews

## 2027-01-07, at dd30b39
I found one small bug, which doesn't affect a project that adds the package as README.md says. I saw no wrong report, lost pass or panic.

### Bug: in this project, a handler that sleeps doesn't compile
- **Input.** In demo/main.stet, add `import tasks`, and begin `check_contact` with `if tasks.sleep(10ms) is not :woke { fail :busy }`, to let the probe settle. Then run README.md's `stet build demo/main.stet -o tmp/demo`.
- **The right answer.** It builds, and prints the demo's reports. README.md says that "a handler may use your ports and wait", and offers the demo as the example to follow.
- **What it did.** `stet build` and `stet check` fail with `other-route: This breaks a claim about tasks`. So does README.md's first example, put in this folder, if its handler calls `tasks.sleep`, `tasks.within`, `tasks.is_canceled` or `exec.run`. Tests may have such handlers, so the gate doesn't show it.
- **Who it affects.** After `stet add`, the handler that sleeps builds, runs and is released. But the proofs about `run` don't cover it, and README.md didn't say so.

### For the owner to decide
README.md or NOTES.md gives each of these, but they could hurt a user. I saw each one.
1. **A request can be accepted, and its probe still go last.** Of 500 probes, P1 hangs and a watchdog interrupts it. It's requested 2 s later, after its wait, and the other 499 are all pressed first. That's the wait that the ticket set out to end, and the caller isn't told. Resuming with P1 as repaired avoids it, but wipes its attempts and its last fault.
2. **After a record from the last release, so can a probe that was never interrupted.** I saved 500 probes with d613e74, just after P1 had poor contact. Resumed and requested after its delay, P1 was pressed 481st of 481.
3. **A request can reorder two other probes,** though the ticket says that it mustn't. Take the ticket's four probes, with handlers of 0.6 s. P1 fails once, and is requested. The run then presses P2, P3, P1 and P4. If P4 is requested too, it presses P4, P2, P1 and P3, so P1 and P3 have changed places.
4. **A probe can be reported as passed without being measured.** A handler that ignores the result of a sleep that's cut short, and returns, has "passed after 1 attempt". An old record brings back a pass from before a repair, and a record gives its passes to an identical fixture. None of these gives a warning.

### What I tried, and found nothing wrong with
- Both of README.md's examples in a new project, with `stet add` and just the permissions that it gives, and a release of the second.
- 2,400 runs on the real clock, each cut off within 5 ms by a deadline or a race, with requests and resumes between them. The handlers were stuck in a sleep, a port, a child process, a deadline of their own, subtasks or a loop. No probe was charged an attempt.
- Saving and resuming odd names and faults: empty, NUL, line breaks, a byte-order mark, two spellings of é, 5 MB of text and a whole record. With them, the smallest and largest coordinates, tolerances, delays and numbers of attempts. A record that's doubled, cut short or has something in front is refused.
- One probe on 200,000 pads, 1,000 probes that all share 1,000 pads, and 20,000 probes that are all requested. Each took about 2 s or less. Memory stays flat over 2,000 resumes in one session.
- Four sessions at once. The compiler refuses to let a queue cross from one session to another.

### What's called proved
The claims about a request's effect stop short of `Queue.request_first`. With a slip there that throws the request away, or one that puts off another probe, all 176 claims are still proved. The tests catch both. README.md now gives this gap, and the one about handlers that wait.
