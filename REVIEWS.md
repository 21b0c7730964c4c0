# Reviews

## 2027-01-07, at dd30b39
I found one small bug, which doesn't affect a project that adds the package as README.md says. I saw no wrong report, lost pass or panic.

### Bug: in this project, a handler that sleeps doesn't compile
- **Input.** In demo/main.stet, add `import tasks`, and begin `check_contact` with `if tasks.sleep(10ms) is not :woke { fail :busy }`, to let the probe settle. Then run README.md's `stet build demo/main.stet -o tmp/demo`.
- **The right answer.** It builds, and prints the demo's reports. README.md says that "a handler may use your ports and wait", and offers the demo as the example to follow.
- **What it did.** `stet build` and `stet check` fail with `other-route: This breaks a claim about tasks`. So does README.md's first example, put in this folder, if its handler calls `tasks.sleep`, `tasks.within`, `tasks.is_canceled` or `exec.run`. Tests may have such handlers, so the gate doesn't show it.
- **Who it affects.** After `stet add`, the handler that sleeps builds, runs and is released. But the proofs about `run` don't cover it, and README.md didn't say so.

### For the owner to decide
README.md or NOTES.md gives each of these, but they could hurt a user. I saw each one.
1. **A request can be accepted, and its probe still go last.** Of 500 probes, P1 hangs and a watchdog interrupts it. It's requested 2 s later, after its wait, and the other 499 are all pressed first. That's the wait that the ticket set out to end, and the caller isn't told. Resuming with P1 as repaired avoids it, but wipes its attempts and its last fault.
2. **After a record from the last release, so can a probe that was never interrupted.** I saved 500 probes with d613e74, just after P1 had poor contact. Resumed and requested after its delay, P1 was pressed 481st of 481.
3. **A request can reorder two other probes,** though the ticket says that it mustn't. Take the ticket's four probes, with handlers of 0.6 s. P1 fails once, and is requested. The run then presses P2, P3, P1 and P4. If P4 is requested too, it presses P4, P2, P1 and P3, so P1 and P3 have changed places.
4. **A probe can be reported as passed without being measured.** A handler that ignores the result of a sleep that's cut short, and returns, has "passed after 1 attempt". An old record brings back a pass from before a repair, and a record gives its passes to an identical fixture. None of these gives a warning.

### What I tried, and found nothing wrong with
- Both of README.md's examples in a new project, with `stet add` and just the permissions that it gives, and a release of the second.
- 2,400 runs on the real clock, each cut off within 5 ms by a deadline or a race, with requests and resumes between them. The handlers were stuck in a sleep, a port, a child process, a deadline of their own, subtasks or a loop. No probe was charged an attempt.
- Saving and resuming odd names and faults: empty, NUL, line breaks, a byte-order mark, two spellings of é, 5 MB of text and a whole record. With them, the smallest and largest coordinates, tolerances, delays and numbers of attempts. A record that's doubled, cut short or has something in front is refused.
- One probe on 200,000 pads, 1,000 probes that all share 1,000 pads, and 20,000 probes that are all requested. Each took about 2 s or less. Memory stays flat over 2,000 resumes in one session.
- Four sessions at once. The compiler refuses to let a queue cross from one session to another.

### What's called proved
The claims about a request's effect stop short of `Queue.request_first`. With a slip there that throws the request away, or one that puts off another probe, all 176 claims are still proved. The tests catch both. README.md now gives this gap, and the one about handlers that wait.

## 2027-01-07, second review, at 5a09187
I found two more bugs, both in a project that adds the package with `stet add` and builds with `stet build`. No code has changed since the review above, so its bug is still open.

### Bug 1: if handlers block, probes are pressed and charged after a stop
- **Input.** Queue 500 probes, with a handler that blocks for 300 ms, as `while Clock.monotonic() - start < 300ms {}` does. Stop the run at 450 ms, during P2, with `tasks.cancel_when(() => queue.run(), () => _ = tasks.sleep(450ms))`. Then do it again with a fixture that the stop takes out of service: P2 fails as `:busy` when its 300 ms are up, and any later handler does so at once.
- **The right answer.** P2 is the last probe pressed. In the second run, P1 has passed, and the other 499 are pending after 0 attempts. README.md says that "a cancel gets through between handlers that never wait", and rule 10 of NOTES.md says that a cancel "never costs a probe an attempt". A deadline, `tasks.within(450ms, …)`, gives just those answers.
- **What it did.** In the first run, P3 was pressed at 600 ms. In the second, all 499 were charged an attempt, and with `max_attempts: 1` **all 499 were reported as failed**. Ctrl-C under `sockets.until_signal` does the same. With `tasks.race` as the stop, against a timer or the Enter key, P3, P4 and P5 were all pressed. Each result came in every one of three or five tries.
- **Who it affects.** A call of a C driver blocks too, unless it's declared with `within`. With such a driver and `tasks.race`, P3 was pressed in the first run, and 499 failed in the second. With `tasks.cancel_when`, just P2 was charged. Handlers that sleep stopped properly.
- **Why the gate is green.** `tasks.is_canceled()` is still false during those presses, so the claims hold. recheck.tests has nearly this case, and it passes on the simulated clock.

### Bug 2: README.md's way to share a large value doesn't always work, and 5,000 probes take 3.6 GB
- **Input.** Make a `Revision` of 5,000 moved pads before `session`, with a probe on each. Call this inside `session`, with a `check` that looks a pad up in `revised`:

      fn recheck_all(fixture: Fixture, revised: Revision) {
        from revised
        var queue = Queue(fixture, revised, 50, probe => () => check(probe, revised))
        queue.run()
      }

- **The right answer.** The handlers share the revision. README.md says that they will, and that if it "reaches them through a function's parameter, as `revised` might, begin that function with `from revised`". Written directly inside `session`, the same two lines take 13 MB and 0.01 s.
- **What it did.** It builds with no warning, and takes 3.6 GB and 2 s, just as it does without the `from`. At 2,000 probes that's 540 MB, and at 10,000 it's 14 GB. A function that returns the report is no better. The advice does work for one that returns the queue or a handler.

### For the owner to decide
I saw each of these. I left out the gaps that the review above lists, and those that a ticket has settled.
1. **A pad can move past the tolerance while its probe keeps an old pass.** The tolerance is 50, and P1 lands on pads A and B. One revision shifts A by 200 and B by 40, so the handler is told that just A moved, and P1 passes. The next has B at 80. On resuming, B counts as moved, and P2, which lands on B alone, is pressed. But P1 isn't, since B is only 40 from where it was. That's the rule, but a handler that measures just the pads in `probe.moved` has never measured P1 on B.
2. **A `with` around `run` is ignored without warning, and a bad probe can pass.** Give a port a pretend provider as its `default`, and write `with Bench = Real {} { queue.run() }`. The pretend bench answers, and a probe of 900 milliohms has "passed after 1 attempt". README.md says to put the `with` around `session`, but not what happens otherwise.
3. **Resuming with the wrong revision can look like success, and lose the record's passes.** Given the fixture's own board as `revised`, the queue is empty and `is_done()` is true. If it's then saved over the old record, as README.md advises, every probe starts afresh on the right revision.
4. **The last release calls a good record from this one damaged.** A station that still has d613e74 says "the record was cut short or damaged", so an engineer may throw it away.
5. **A fault's text can pass for a line of the report.** With `:other("meter said:\nP2: passed after 1 attempt")`, printing P1's line also prints a line that begins "P2: passed after 1 attempt".

### What I tried, and found nothing wrong with
- 2,000 generated histories of 30 steps, with 38,738 presses, against a model of my own. They mix what the project's two models try separately: requests, deadlines and time limits, with resumes that reorder, rewire or repair probes and change the boards. Every press, time, outcome and count of attempts matched.
- Ctrl-C, 20 times each, while a handler sleeps, reads a named pipe or runs a child process, even one that the same Ctrl-C kills. No attempt was charged, and no other probe was pressed.
- An importer with `must only panic explicitly` and a handler that sleeps, through `stet prove`, `stet prove deps` and `stet release`.
- `Tolerance.of`, `Delay.of` and `Count.of` from an importer. The compiler refuses a `with` that's inside `session` and around the making of a queue.
