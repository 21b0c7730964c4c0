# recheck
A bed-of-nails fixture presses probes onto the pads of a circuit board. When a new revision of the board moves or removes some pads, the probes that land on them have to be rechecked. This Stet package finds those probes, runs your handler for each one, and retries any that fail. It then reports each probe as passed, failed or pending.

## Running a recheck
Add the package to your project with `stet add DIR fixtures/recheck`, where DIR is this folder. It has to wait between attempts, so put this line below its entry in your package.stet:

    may use Clock, tasks

In this program, GND moves by more than the tolerance of 50 micrometers and VCC doesn't, so only P2 is rechecked. Put it in src/main.stet, and `stet run` prints the line in its last comment.

```stet
import fixtures/recheck { AffectedProbe, Fault, Fixture, Pad, Queue, Revision }

// This stands in for your meter.
fn measure(_probe: Str) -> Int { 18 }

// This is the handler. It drives your fixture, and passes by returning.
fn check_contact(probe: AffectedProbe) fails Fault {
  milliohms = measure(probe.name)
  if milliohms > 50 { fail :poor_contact(milliohms) }
}

fn main() {
  revision_a = Revision([Pad { name: "VCC", x: 0, y: 0 }, Pad { name: "GND", x: 2540, y: 0 }])
  revision_b = Revision([Pad { name: "VCC", x: 20, y: 0 }, Pad { name: "GND", x: 2540, y: 200 }])

  var fixture = Fixture(revision_a)
  fixture.add_probe("P1", ["VCC"])
  fixture.add_probe("P2", ["GND"])

  recheck.session(() => {
    var queue = Queue(fixture, revision_b, tolerance: 50, probe => () => check_contact(probe))
    queue.run()
    for line in queue.report() { Console.print("{line}") }  // P2: passed after 1 attempt
  })
}
```

`Queue` calls its argument `handler_for` once for each affected probe, with the names of its `moved` and `removed` pads, and stores the handler that it returns. `run` calls those one at a time, until `queue.is_done()`. The report gives each queued probe's `outcome`, `attempts` and `last_fault`, in the order that they were added to the fixture.

For a fuller example, which has a pretend bench and shows all three outcomes, run this in the package's folder:

    stet build demo/main.stet -o tmp/demo && tmp/demo

### Writing a handler
A handler may wait, and may use your ports. It fails with `:poor_contact(milliohms)`, `:busy` or `:other(reason)`, and each of those uses up an attempt. One that panics isn't retried, and the panic reaches the caller.

- **Put a port's `with` around `session`. One around `run` is ignored, with no warning.** If a pretend bench is provided further out, or is the port's default, it answers in place of the real one, and can pass a bad probe. If handlers change the provider, make it a `shared type`.
- **Fail if a wait is cut short before you've measured.** Returning counts as a pass, even after a cancel.
- If handlers use a large value, such as a revision, read "Sharing a revision among handlers" below.

### Retries
The delay before a retry starts at `first_delay`, and doubles with each failure. `max_delay` caps every delay, even the first. The defaults are `Retry { first_delay: 1s, max_delay: 30s, max_attempts: 5 }`, and you can pass your own as the last argument of `Queue`.

A tolerance can't be negative, a delay must be more than zero, and there must be at least one attempt. Breaking one of those rules panics, so check settings from outside with `Tolerance.of`, `Delay.of` and `Count.of`.

## Saving and resuming
`save` returns a record, which is one line of text. You can resume from it on a new revision, or with a list of the probes that were `repaired`. This example reads and writes recheck.txt, so it only builds with this line below `limits src/main.stet` in your package.stet:

    may edit recheck.txt

```stet
import fixtures/recheck { AffectedProbe, Fault, Fixture, Pad, Queue, Retry, Revision }
import io

// This stands in for your fixture, on which one probe may be worn out.
fn check_contact(probe: AffectedProbe, worn: Str) fails Fault {
  if probe.name == worn { fail :poor_contact(900) }
}

fn main() {
  revision_a = Revision([Pad { name: "VCC", x: 0, y: 0 }, Pad { name: "GND", x: 2540, y: 0 }])
  revision_b = Revision([Pad { name: "VCC", x: 0, y: 200 }, Pad { name: "GND", x: 2540, y: 200 }])

  var fixture = Fixture(revision_a)
  fixture.add_probe("P1", ["VCC"])
  fixture.add_probe("P2", ["GND"])

  // Run, and save.
  recheck.session(() => {
    retry = Retry { max_attempts: 1 }
    var queue = Queue(fixture, revision_b, 50, probe => () => check_contact(probe, "P2"), retry)
    queue.run()
    Console.print("{queue.report()[1].outcome.name}")  // failed
    io.save("recheck.txt", queue.save())
  })

  // P2 has been replaced. This could be another program, on another day.
  record = io.read_text("recheck.txt")
  recheck.session(() => {
    var queue =
      Queue.resume(record, fixture, revision_b, probe => () => check_contact(probe, ""), ["P2"])
    Console.print("{queue.report()[0]}")  // P1: passed after 1 attempt
    Console.print("{queue.report()[1]}")  // P2: pending after 0 attempts
    queue.request_first("P2")  // Otherwise it would come after any probes that were still due.
    queue.run()
    Console.print("{queue.report()[1]}")  // P2: passed after 1 attempt
    io.save("recheck.txt", queue.save())
  })
}
```

A resumed queue has the saved tolerance and retry settings, and the probes that a new queue would have. The record's other probes are dropped. A probe keeps its line of the report unless its pads have changed or you name it as repaired, and "Which lines are carried over" below gives the exact rule.

`resume` fails with a `ResumeError`. That's `:not_a_record`, `:damaged` for a record that was cut short or changed, or `:not_queued(name)` for the first repaired probe that isn't queued.

- **Keep a record for each physical fixture.** A record can't tell identical ones apart, so on a twin it reports passes for probes that were never pressed.
- **Save after each run, and keep only the latest record.** An old one has probes pressed again, and brings back passes from before a later repair.
- **The wrong revision can look like success.** Resumed with the fixture's own board, a queue is empty and done. Saving it over the old record loses that record's passes.
- `save` works in a task that has been canceled, but `io.save` doesn't. There, store the record inside `as_cleanup`.

## Asking for a probe to go first
Between runs, `queue.request_first("P3")` has P3 tried ahead of the probes that are waiting their turn. It runs no handler, and doesn't change the report. The latest request goes first, and asking again makes a request the latest. It's good for the probe's next attempt, however that ends, and adds no other.

**A request doesn't shorten a wait.** A probe that's waiting for a retry goes first once its delay has passed, and the others carry on meanwhile. One that was interrupted also stays behind the probes that were already due then, so that a stuck probe can't hold them up. To press a repaired probe at once, resume with it as repaired and then ask, as the example above does.

A request for a probe that isn't pending changes nothing, and fails with a `RequestError`. That's `:not_queued(name)`, `:already_passed(name)` or `:already_failed(name)`.

## Stopping a run
To work in slices, give `run` a time limit, as in `queue.run(5s)`, and call it again to carry on. A time limit never interrupts a handler.

To stop a run outright, cancel its task with a deadline, `tasks.cancel_when`, `tasks.race`, or `sockets.until_signal` for Ctrl-C. No further probe is then pressed, and none loses an attempt, within the limits under "How soon a stop is noticed" below. A loop around `run` should end once `tasks.is_canceled()`, or it spins.

A stop interrupts a handler that's in a wait, and that attempt isn't counted. Its probe waits `first_delay` (or `max_delay`, if that's less), and the probes that were already due go ahead of it. A handler that blocks, as a hardware driver does, can't be cut short, so the run ends when it does. Its pass counts, and its fault doesn't.

## Other calls
`Revision(pads)` takes whole micrometers, and fails if a name is listed twice. `add_probe` fails if the name is taken, or a pad isn't on the board. To see what changed without queueing anything, `a.compare(b, tolerance)` names the pads that were `moved`, `removed` and `added`, and `fixture.affected_by(revised, tolerance)` lists the probes.

A queue only lives inside `session`, which returns its closure's result. To keep a report, return `copy queue.report()`. A queue itself can be moved but not copied, so pass it with `edit` to a function that runs it.

## Fine points
### Running under a watchdog
A handler that's slower than the watchdog's deadline doesn't hold up the others. But its probe stays pending, and is pressed again after each wait, with no limit.

A deadline also interrupts a good handler that starts just before it. If runs follow each other at once, that can happen to the same probe every time. So don't use `tasks.within` to work in slices, and under a watchdog, give `run` a time limit that leaves room for your slowest handler. For one that takes 2 s, write `tasks.within(10s, () => queue.run(7s))`.

### How soon a stop is noticed
Until a stop is noticed, probes are still pressed and their faults count.
- **Any stop can take about 2 ms to be noticed,** since timers and signals are only checked every millisecond. That's enough for thousands of handlers that fail at once. So if your stop also makes the fixture refuse, have a handler that's refused sleep for a few milliseconds before it fails.
- **The task that raises a stop can't run while a handler blocks.** So have it wait for one thing, such as a timer or a key, and then end. If it waits again first, more probes may be pressed meanwhile. The same goes for a stop that's passed along a long chain of tasks, though races that are nested three deep are fine.
- **A stop that comes while another task is blocking can be noticed late,** if other tasks block without a rest. That's so of many queues that run at once, though four are fine.

### Which lines are carried over
On resuming, a probe keeps its line of the report if all of these are true, and otherwise starts afresh:
- The record has a probe of that name on the same pads, in any order, and those are at exactly the same places on the fixture's own board.
- None of those pads has moved, gone or come back since the revision on which the probe passed or failed, however many resumes ago. For a pending probe, that's the revision of the queue that was saved.
- Each of those pads that now counts as moved from the fixture's own board also did on that revision. So a pass never covers a moved pad that its handler wasn't told of.
- It isn't named in `repaired`.

For a pending probe that keeps its line, no time passes between saving and resuming. It waits out the rest of its wait, and if it was already due, it keeps its place.

### Records and requests
- A record's checksum catches accidents, but not someone who sets out to forge one. White space at the end of a record is ignored.
- Requests are saved. One stands after resuming if its probe is still queued, even if that starts afresh.
- A record from before there were requests doesn't say which probes were interrupted. So until its next attempt, each of its pending probes that may have been is treated as if it was. A release from that time refuses today's records as damaged.
- A request and its attempt each take a pass over the queue. To set the order of a whole large queue, add the probes in that order.

### Printing a line
A line of the report always prints as one line. In its name and fault, a line feed is shown as `\n`, a carriage return as `\r` and a tab as `\t`. Any other control character or line separator is shown by its number, as in `\u{1b}`, and other text prints as it is, even a backslash. The line's `probe` and `last_fault` stay exact, so they aren't escaped if you print them yourself.

### Sharing a revision among handlers
Handlers share what they use from outside the nearest `session`. Each gets its own copy of anything else, with no warning, and for a `Revision` and 5,000 probes that takes 3.6 GB. So a function that makes and runs a queue should call `session` itself, even if its caller is already inside one:

```stet
fn recheck_all(fixture: Fixture, revised: Revision) -> List<Recheck> {
  recheck.session(() => {
    var queue = Queue(fixture, revised, 50, probe => () => check_pads(probe, revised))
    queue.run()
    copy queue.report()
  })
}
```

That advice stops in three places:
- It doesn't cover a value that's made inside the session, or an item that's picked from a list there, such as `revisions[0]`. Give it a name before you call `session`.
- It doesn't cover a value that's passed on to another function that writes the handlers. Beginning that function with `from revised` only helps if it returns the queue or a handler, and is given a value that would have been shared where it's called. It does nothing in a function that makes and runs the queue.
- A queue can't leave its session, so it doesn't suit a function that returns one.

In any of those, use a `Frozen`, which is shared wherever it's made and however it's passed. Make one with `Frozen.of(revised)`.

```stet
fn queue_for(fixture: Fixture, revised: Frozen<Revision>) -> Queue {
  Queue(fixture, revised, 50, probe => () => check_pads(probe, revised))
}
```

## What's proved
Each of these has the limits that are listed under "Where the proofs stop".

- **Moved pads.** A pad counts as moved exactly when it's in both revisions, and its x or y differs by more than the tolerance. The other direction finds the same moved pads, and swaps the removed and the added.
- **Queueing.** A probe is queued, once, exactly when one of its pads moved or was removed, and its `AffectedProbe` lists just those. Every pad of a probe is on the board, and a refused `add_probe` changes nothing.
- **Outcomes.** No probe joins or leaves the report. One has passed only if its last attempt gave no fault, and failed only after `max_attempts` attempts. After either, the queue never tries it again or changes its line.
- **Attempts.** A pending probe has exactly one attempt coming, which calls its stored handler once. None starts before it's due, and requests aside, the one that's due first goes first.
- **Retries.** The delay doubles from `first_delay` up to `max_delay`, and counts from the end of the failed attempt.
- **Ending a run.** `run` starts no attempt after its time limit or once it has noticed a stop, and leaves a probe pending for no other reason. It never asks to sleep past the next attempt or its time limit.
- **Stops.** A pass always counts, once, and so does a fault unless the task was canceled. Then the report stays as it was, and just that probe is put off, as "Stopping a run" says, even if it's requested.
- **Requests.** One is accepted exactly when that probe is pending, and otherwise gives the right reason and changes nothing. It never panics, runs no handler, changes no line and adds no attempt. Each attempt goes to the latest request that may start, and uses up only that one.
- **Saving.** A record holds the settings, and each probe's line, pads, remaining wait, request and whether it was interrupted. Its JSON reads back exactly. With nothing changed or repaired, resuming keeps all of those, and the order of requests.
- **Resuming.** Once a record has been read, resuming fails exactly when a repaired probe isn't queued. It runs no handler, and queues the probes that a new queue would. A probe keeps its line exactly as "Which lines are carried over" says, and is otherwise pending after 0 attempts, and due at once.
- **Printing.** A printed line has no control character or line separator in it.

### Where the proofs stop
- The proofs about queues are checked with the handlers in demo/, bench/ and test/, some of which wait, and not with yours. They assume that neither a handler nor `handler_for` makes or runs a queue.
- It's only tested that `handler_for` is called once with each `AffectedProbe`, and that the handler it returns is the one that's stored and called.
- The function that `request_first` calls is proved to make the request the latest, keep the others in order and change no wait. That `request_first` keeps its result, and changes no turn or request itself, is only tested.
- The functions in timing.stet that sleep, give way to other tasks and check for a cancel are only tested.
- The proofs cover what goes into a record, and how a queue is made from one. It's only tested that `save` and `resume` carry that through the record's text, and that `resume` uses the other arguments that you gave it.
- The proofs say what's true when `run` returns, and not that it ever does.
- Those about an interrupted or a saved wait leave out one that runs to the end of the clock's range, some 18,000 years away.

## What's only tested
- `run` comes to an end, and each attempt starts as soon as it may. tests/timeline.tests compares every start with a plain model.
- Over several interrupted runs, each probe is tried once before any is tried again. The proofs are about one run at a time.
- A stop gets through between handlers that block. The proofs start once it has reached the run's task, and test/stops.stet tries each kind on the real clock.
- Every probe settles with a meter that loses calls and replies, and a handler's panic reaches the caller.
- A record is refused, with the right error, if it's cut short or any one character is changed. The first release's records still open.
- Chains of saves and resumes agree with a plain model, in tests/resume_chains.tests.
- The examples above work, a `with` around `run` is ignored, and both ways to share a revision take less than 50 MB for 5,000 probes.
- The defaults, the order of a report and of an `AffectedProbe`'s pads, which are listed once each, and the wording and escapes of reports and errors are only tested too.
- A fixture of 300,000 probes takes about a second, or two or three with saving and resuming. A request and its attempt then take about 7 ms. An unoptimized build, such as `stet run` makes, is far slower: about 1 s for 15,000 probes, and four times that for twice as many.

## What's checked at run time
The ranges of a `Tolerance`, a `Delay` and a `Count` are checked wherever the compiler can't prove them. Resuming checks a record's size and checksum, and that its settings and lines are possible ones.

## Working on the package
Check a change with `stet prove --thorough` and `stet test --thorough --scripts`. NOTES.md has the rules that it must keep.

- recheck.stet has what callers use, and each module's own tests are beside it.
- tests/ has the tests that use the package as a caller does, on a simulated clock. Most of them share the pretend bench in tests/fake_bench.tests.
- test/ has the scripts that build real programs, and run them on the real clock. `stet test --scripts` looks for them under that name.
- bench/ has the very large runs, which test/large.sh builds. They store no record, so ignore their builds' note about saved types.
