# recheck
A Stet package for bed-of-nails test fixtures. It compares two board revisions' pads, queues a stored handler for each probe whose pad moved or was removed, and runs those handlers against the fixture. One that fails is retried after a delay that doubles up to a cap. Each queued probe is reported as passed, failed or pending. A recheck can be saved, and resumed after a repair or on a new revision, and an engineer can ask for a probe to go first.

## Using it
Add it with `stet add DIR fixtures/recheck`, where DIR is this folder. Then put `may use Clock, tasks` below its entry in your package.stet, so that it can wait between attempts.

```stet
import fixtures/recheck { AffectedProbe, Fault, Fixture, Pad, Queue, Revision }

// Drive your fixture here. A handler may use your ports and wait. It passes by returning.
fn check_contact(probe: AffectedProbe) fails Fault {
  milliohms = 18
  if milliohms > 50 { fail :poor_contact(milliohms) }
  Console.print("measured {probe.name}")
}

fn main() {
  revision_a = Revision([Pad { name: "VCC", x: 0, y: 0 }, Pad { name: "GND", x: 2540, y: 0 }])
  revision_b = Revision([Pad { name: "VCC", x: 20, y: 0 }, Pad { name: "GND", x: 2540, y: 200 }])

  var fixture = Fixture(revision_a)
  fixture.add_probe("P1", ["VCC"])
  fixture.add_probe("P2", ["GND"])

  recheck.session(() => {
    var queue = Queue(fixture, revision_b, tolerance: 50, probe => () => check_contact(probe))
    queue.run()
    for line in queue.report() { Console.print("{line}") }  // P2: passed after 1 attempt
  })
}
```

| Call | What it does |
|-|-|
| `Revision(pads)` | Takes one revision's pads, in whole micrometers. It fails if a name is listed twice. |
| `a.compare(b, tolerance)` | Returns the names of the pads that were `moved`, `removed` and `added`. |
| `fixture.add_probe(name, pads)` | Adds a probe. It fails if the name is taken, or a pad isn't on the board. |
| `fixture.affected_by(revised, tolerance)` | Lists the probes that would be queued, and the pads that are the reason. |
| `session(work)` | Runs `work`, and returns its result. Queues and their handlers only live inside it. |
| `Queue(fixture, revised, tolerance, handler_for, retry)` | Stores the handler that `handler_for` returns for each affected probe. |
| `queue.run(time_limit)` | Calls handlers, one at a time, until none is pending, the optional limit has passed or your task is canceled. Call it again to carry on. |
| `queue.request_first(probe)` | Asks, between runs, for the pending probe of that name to go first. |
| `queue.report()` | Gives each queued probe's `outcome`, `attempts` and `last_fault`. |
| `queue.is_done()` | Says whether every probe has passed or failed. |
| `queue.save()` | Returns the queue's progress as a record, which is one line of text for you to store. |
| `Queue.resume(record, fixture, revised, handler_for, repaired)` | Makes a queue that carries on from a record. `repaired` is an optional list of probes' names. |

- A handler fails with `:poor_contact(milliohms)`, `:busy` or `:other(reason)`, and each uses up an attempt. It has to fail if a wait is cut short before it has measured, since returning counts as a pass even after a cancel. One that panics isn't retried, and the panic reaches the caller.
- A line of the report always prints as one line. In its name and fault, a line feed is shown as `\n`, a carriage return as `\r` and a tab as `\t`, and any other control character or line separator by its number, as in `\u{1b}`. Other text prints as it is, even a backslash. The line's `probe` and `last_fault` stay exact, so they aren't escaped if you print them yourself.
- A deadline or a cancel, such as a watchdog's, interrupts a handler that's stuck in a wait. That attempt isn't counted. Its probe waits `first_delay` (or `max_delay`, if that's less), and the probes that were already due go ahead of it. So a handler that's slower than the deadline doesn't hold up the others, but its probe stays pending, and is pressed again after each wait, with no limit.
- To work in slices, use `time_limit`, which never interrupts a handler, and not `tasks.within`. A deadline also interrupts a good handler that starts just before it, and if runs follow each other at once, that probe's wait can end just before a deadline every time. So under a watchdog, give `run` a time limit that leaves room for your slowest handler, as in `tasks.within(10s, () => queue.run(7s))` for one that takes 2 s.
- A loop around `run` should stop once `tasks.is_canceled()`, or it spins.
- `retry` is optional, and defaults to `Retry { first_delay: 1s, max_delay: 30s, max_attempts: 5 }`. `max_delay` caps every delay, even the first.
- A tolerance can't be negative, a delay must be more than zero, and there's at least one attempt. Breaking one of those panics, so check settings from outside with `Tolerance.of`, `Delay.of` and `Count.of`.
- A queue can be moved but not copied, so pass it with `edit` to a function that runs it. To keep a report, write `copy queue.report()`.
- If handlers use a port of yours, put its `with` around `session`, and make the provider a `shared type` if they change it.

demo/main.stet does that with a pretend bench, and shows all three outcomes:

    stet build demo/main.stet -o tmp/demo && tmp/demo

## Sharing a revision among handlers
Handlers share what they use from outside the nearest `session`. Each gets its own copy of anything else, with no warning, and for a `Revision` and 5,000 probes that takes 3.6 GB. So a function that makes and runs a queue should call `session` itself, even if its caller is already inside one:

```stet
fn recheck_all(fixture: Fixture, revised: Revision) -> List<Recheck> {
  recheck.session(() => {
    var queue = Queue(fixture, revised, 50, probe => () => check_pads(probe, revised))
    queue.run()
    copy queue.report()
  })
}
```

That advice stops in three places:
- It doesn't cover a value that's made inside the session, or an item that's picked from a list there, such as `revisions[0]`. Give it a name before you call `session`.
- It doesn't cover a value that's passed on to another function that writes the handlers. Beginning that function with `from revised` only helps if it returns the queue or a handler, and is given a value that would have been shared where it's called. It does nothing in a function that makes and runs the queue.
- A queue can't leave its session, so it doesn't suit a function that returns one.

In any of those, use a `Frozen`, which is shared wherever it's made and however it's passed. Make one with `Frozen.of(revised)`.

```stet
fn queue_for(fixture: Fixture, revised: Frozen<Revision>) -> Queue {
  Queue(fixture, revised, 50, probe => () => check_pads(probe, revised))
}
```

## Stopping a run
To stop a run, cancel its task: with a deadline, `tasks.cancel_when`, `tasks.race`, or `sockets.until_signal` for Ctrl-C. No further probe is then pressed, and none loses an attempt. A handler that blocks, as a hardware driver does, can't be cut short, so the run ends when it does. Its pass counts, and its fault doesn't.

Some stops can't be noticed in time. Until one is, probes are still pressed and their faults count.
- **Any stop can take about 2 ms to be noticed,** since timers and signals are only checked every millisecond. That's enough for thousands of handlers that fail at once. So if your stop also makes the fixture refuse, have a handler that's refused sleep for a few milliseconds before it fails.
- **The task that raises a stop can't run while a handler blocks.** So have it wait for one thing, such as a timer or a key, and then end. If it waits again first, more probes may be pressed meanwhile. The same goes for a stop that's passed along a long chain of tasks, though races that are nested three deep are fine.
- **A stop that comes while another task is blocking can be noticed late,** if other tasks block without a rest. That's so of many queues that run at once, though four are fine.

## Asking for a probe to go first
`queue.request_first("P3")` has P3 tried at the first opportunity, ahead of the probes that are waiting their turn. It runs no handler, and the report keeps its lines and their order.

- A request stands until that probe's next attempt starts, and is good for that one attempt, however it ends. Afterwards the probe takes its turns like any other.
- The latest request goes first, then the one before it, and so on. Asking again for a probe makes its request the latest, and adds no attempt.
- **A request doesn't shorten a wait.** A probe that's waiting for a retry goes first once its delay has passed, and the others carry on meanwhile. One that was interrupted also stays behind the probes that were already due then, so that a stuck probe can't hold them up. To press a repaired probe at once, resume with it in `repaired`, and then ask, as the example below does.
- It fails with a `RequestError`, which holds the name: `:not_queued(name)`, `:already_passed(name)` or `:already_failed(name)`. A refusal changes nothing.
- Requests are saved. One stands after resuming if its probe is still queued, even if that starts afresh.
- A record from before there were requests doesn't say which probes were interrupted. So until its next attempt, each of its pending probes that may have been is treated as if it was.
- A request and its attempt each take a pass over the queue, so to set the order of a whole large queue, add the probes in that order.

## Saving and resuming
This example reads and writes recheck.txt, and doesn't build until it has permission to. Give it that in your package.stet, with this line below `limits src/main.stet`:

    may edit recheck.txt

```stet
import fixtures/recheck { AffectedProbe, Fault, Fixture, Pad, Queue, Retry, Revision }
import io

// This stands in for your fixture, on which one probe may be worn out.
fn check_contact(probe: AffectedProbe, worn: Str) fails Fault {
  if probe.name == worn { fail :poor_contact(900) }
}

fn main() {
  revision_a = Revision([Pad { name: "VCC", x: 0, y: 0 }, Pad { name: "GND", x: 2540, y: 0 }])
  revision_b = Revision([Pad { name: "VCC", x: 0, y: 200 }, Pad { name: "GND", x: 2540, y: 200 }])

  var fixture = Fixture(revision_a)
  fixture.add_probe("P1", ["VCC"])
  fixture.add_probe("P2", ["GND"])

  // Run, and save.
  recheck.session(() => {
    retry = Retry { max_attempts: 1 }
    var queue = Queue(fixture, revision_b, 50, probe => () => check_contact(probe, "P2"), retry)
    queue.run()
    Console.print("{queue.report()[1].outcome.name}")  // failed
    io.save("recheck.txt", queue.save())
  })

  // P2 has been replaced. This could be another program, on another day.
  record = io.read_text("recheck.txt")
  recheck.session(() => {
    var queue =
      Queue.resume(record, fixture, revision_b, probe => () => check_contact(probe, ""), ["P2"])
    Console.print("{queue.report()[0]}")  // P1: passed after 1 attempt
    Console.print("{queue.report()[1]}")  // P2: pending after 0 attempts
    queue.request_first("P2")  // Otherwise it would come after any probes that were still due.
    queue.run()
    Console.print("{queue.report()[1]}")  // P2: passed after 1 attempt
    io.save("recheck.txt", queue.save())
  })
}
```

A resumed queue has the saved tolerance and retry settings, and the probes that a new queue on that fixture and revision would have. The record's other probes are dropped. A probe keeps its line of the report if all of these are true, and otherwise starts afresh:
- The record has a probe of that name on the same pads, in any order, and those are at exactly the same places on the fixture's own board.
- None of those pads has moved, gone or come back since the revision on which the probe passed or failed, however many resumes ago. For a pending probe, that's the revision of the queue that was saved.
- Each of those pads that now counts as moved from the fixture's own board also did on that revision. So a pass never covers a moved pad that its handler wasn't told of.
- It isn't named in `repaired`.

For a pending probe that keeps its line, no time passes between saving and resuming. It waits out the rest of its wait, and if it was already due, it keeps its place.

`resume` fails with a `ResumeError`: `:not_a_record`, `:damaged` for a record that was cut short or changed, or `:not_queued(name)` for the first repaired probe that isn't queued. White space at the end of a record is ignored.

- **A record can't tell two identical fixtures apart.** Resumed on a twin, it reports passes for probes that were never pressed. So keep a record for each physical fixture.
- **A record knows nothing of runs made after it was saved.** Resuming an old one presses those probes again, and brings back passes from before a later repair. So save after each run, and keep only the latest record.
- **Resuming with the wrong revision can look like success.** Given the fixture's own board, for instance, the queue is empty and done. Saving that over the old record loses its passes.
- A release from before there were requests refuses today's records as damaged.
- A record's checksum catches accidents, but not someone who sets out to forge one.
- `save` works in a task that has been canceled, but `io.save` doesn't. There, store the record inside `as_cleanup`.

## What's proved
Each of these has the limits that are listed under "Where the proofs stop".

**Which probes are queued**
- A pad counts as moved exactly when it's in both revisions, and its x or y differs by more than the tolerance.
- Comparing in the other direction finds the same moved pads, and swaps the removed and the added.
- A probe is queued, once, exactly when one of its pads moved or was removed. Its `AffectedProbe` lists just those pads.
- Every pad that a probe is linked to is on the board. If `add_probe` refuses a probe, the fixture stays as it was.

**Running a queue**
- No probe joins or leaves the report, and each has one outcome. It has passed only if its last attempt gave no fault, and failed only after `max_attempts` attempts.
- A pending probe always has exactly one attempt coming. A queue never tries a probe again once it has passed or failed, and never changes its line of the report.
- An attempt calls that probe's stored handler once. Unless it's interrupted, its result is counted once, for that probe.
- The retry delay starts at `first_delay`, doubles with each failure and never exceeds `max_delay`. It counts from the end of the failed attempt, and no other probe's attempt changes it.
- No attempt starts before it's due. Requests aside, the probe that's due first goes first.
- `run` checks its time limit and for a cancel before each attempt, and starts none after either. It leaves a probe pending for no other reason.
- `run` never asks to sleep past the next attempt or its time limit.

**Printing**
- A printed line of the report has no control character or line separator in it. How those are shown, and that other text is left alone, is only tested.

**Cancels**
- A pass always counts, even after a cancel.
- A fault counts unless the task was canceled. Then the attempt is interrupted, and the report stays as it was.
- An interrupted probe waits `first_delay`, or `max_delay` if that's less, from the end of that attempt. It stays behind every probe that was already due, even if it's requested.
- A cancel only changes the turn of the probe that it interrupts, if there is one.

**Asking for a probe to go first**
- A request is accepted exactly when a probe of that name is pending. Otherwise the error names the probe and gives the right reason, and nothing changes.
- Asking never panics, runs no handler, changes no line of the report and adds no attempt.
- Each attempt goes to the probe that was requested last, of those that are due and don't have to stay behind another.
- A probe's next attempt uses up its request, even if it's interrupted, and leaves the other requests in order.
- A request becomes the latest, leaves the others in order and changes no probe's wait. This is proved of the function that `request_first` calls. That `request_first` keeps its result, and changes no turn or request itself, is only tested.

**Saving and resuming**
- A record holds the queue's settings. For each probe, it holds its line of the report, its pads, its remaining wait, any request and whether it was interrupted. The JSON for those reads back exactly.
- A resumed queue has just the probes that a new one with the saved tolerance would have. Resuming runs no handler.
- Once a record has been read, resuming fails exactly when a repaired probe isn't queued.
- A probe keeps its line exactly when the four conditions under "Saving and resuming" above hold. Otherwise it's pending after 0 attempts, and due at once.
- So a resumed probe has passed only if the record says that it passed on the same pads, and none of them has moved, gone or come back. Small shifts add up, since they're measured from where the pads were when it passed or failed.
- A pass is never carried over if a pad now counts as moved that wasn't listed as moved in the `AffectedProbe` that it passed with.
- With nothing changed or repaired, every probe keeps its line and its remaining wait. The same probes count as interrupted, and the same ones are requested, in the same order.

### Where the proofs stop
- The proofs about queues are checked with the handlers in demo/, bench/ and test/, some of which wait, and not with yours. They assume that neither a handler nor `handler_for` makes or runs a queue.
- It's only tested that `handler_for` is called once with each `AffectedProbe`, and that the handler it returns is the one that's stored and called.
- The functions in timing.stet that sleep, give way to other tasks and check for a cancel are only tested.
- The proofs cover what goes into a record, and how a queue is made from one. It's only tested that `save` and `resume` carry that through the record's text, and that `resume` uses the other arguments that you gave it.
- The proofs say what's true when `run` returns, and not that it ever does.
- Those about an interrupted or a saved wait leave out one that runs to the end of the clock's range, some 18,000 years away.

## What's only tested
- That `run` comes to an end, and that each attempt starts as soon as it may. tests/timeline.tests compares every start with a plain model, through generated time limits, cancels and requests.
- That over several interrupted runs, each probe is tried once before any is tried again, whichever of them hang. The proofs are about one run at a time.
- That a stop gets through between handlers that block. The proofs start from the moment that it has reached the run's task. test/stops.stet tries each kind of stop on the real clock, with up to four queues at once.
- That every probe settles with a meter that loses calls and replies, and that a handler's panic reaches the caller.
- That a record is refused if it's cut short or any one character is changed, which error is given, and that a resumed report is in the order of a new one.
- Chains of saves and resumes. tests/resume_chains.tests compares them with a plain model through generated revisions, rewirings and repairs, and tests/timeline.tests shuts the station down between runs.
- That the records of the first release still open.
- That both examples of sharing a revision take less than 50 MB for 5,000 probes (test/sharing.sh).
- The defaults: the three values of `Retry`, and that `run` has no time limit.
- That probes are reported in the order they were added, that an `AffectedProbe` lists each pad once and in order, and the wording of reports and errors.
- A fixture of 300,000 probes (bench/large.stet), which takes about a second, and running, saving and resuming that many (bench/resume.stet), which takes two or three. In a queue that large (bench/requests.stet), a request and its attempt take about 7 ms. An unoptimized build, such as `stet run` makes, is far slower on very large boards, because std's `IdMap` is: about 1 s for 15,000 probes, and four times that for twice as many.

## What's checked at run time
- The ranges of a `Tolerance`, a `Delay` and a `Count`, wherever the compiler can't prove them of your values.
- A record's size and checksum, and that its settings and lines are possible ones, each time that it's resumed.
