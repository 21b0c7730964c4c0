// Resuming a probe with two pads, one of which creeps past the tolerance in small steps.

import recheck { AffectedProbe, Fault, Fixture, Pad, Queue, Retry, Revision }

port Bench {
  press(probe: AffectedProbe)
}

shared type FakeBench { log: List<Text> = [] }

FakeBench is Bench {
  fn press(edit self, probe: AffectedProbe) { @log.push("{probe.name} on {probe.moved.join(" ")}") }
}

with Bench = FakeBench {}

fn check_contact(probe: AffectedProbe, is_good: Bool) fails Fault {
  Bench.press(probe)
  if not is_good { fail :busy }
}

fn revision(a: Int = 200, b: Int) -> Revision {
  Revision([Pad { name: "A", x: a, y: 0 }, Pad { name: "B", x: b, y: 0 }])
}

fn fixture() -> Fixture {
  var built = Fixture(revision(0, 1000))
  built.add_probe("P1", ["A", "B"])
  built.add_probe("P2", ["B"])
  built
}

// Runs a queue for long enough to try each probe once.
fn tried_once(b: Int, is_good: Bool = true, retry: Retry = Retry {}) -> Queue {
  var queue =
    Queue(fixture(), revision(b: b), 50, probe => () => check_contact(probe, is_good), retry)
  queue.run(500ms)
  queue
}

fn resumed(queue: Queue, b: Int) -> Queue {
  Queue.resume(queue.save(), fixture(), revision(b: b), probe => () => check_contact(probe, true))
}

fn lines(queue: Queue) -> List<Text> { queue.report().map(line => "{line}") }

test "a probe starts afresh, whatever its outcome, once its other pad counts as moved" {
  (is_good, max_attempts, line) = each(
    (true, 1, "P1: passed after 1 attempt"),
    (false, 1, "P1: failed after 1 attempt (last fault: the fixture was busy)"),
    (false, 2, "P1: pending after 1 attempt (last fault: the fixture was busy)"),
  )
  recheck.session(() => {
    first = tried_once(1040, is_good, Retry { max_attempts })
    expect lines(first) == [line] and Bench.log == ["P1 on A"]
    expect lines(resumed(first, 1050)) == [line]

    var queue = resumed(first, 1080)
    expect lines(queue) == ["P1: pending after 0 attempts", "P2: pending after 0 attempts"]
    queue.run()
    expect Bench.log == ["P1 on A", "P1 on A B", "P2 on B"]
  })
}

test "a pass is kept while a pad that it covered moves back within the tolerance, and out again" {
  recheck.session(() => {
    back = resumed(tried_once(1080), 1040)
    expect lines(back) == ["P1: passed after 1 attempt"]
    expect lines(resumed(back, 1080))
      == ["P1: passed after 1 attempt", "P2: pending after 0 attempts"]
  })
}

test "a pending line goes by the revision of the queue that was saved" {
  recheck.session(() => {
    back = resumed(tried_once(1080, is_good: false), 1040)
    expect lines(back) == ["P1: pending after 1 attempt (last fault: the fixture was busy)"]
    expect lines(resumed(back, 1080))[0] == "P1: pending after 0 attempts"
  })
}

test "a record from before this rule follows it" {
  record = `recheck-record 267:eba61afe953e944c {"tolerance":50,"first_delay":1,"max_delay":30,"max_attempts":5,"lines":{"P1":{"outcome":"passed","attempts":1,"wait":0,"pads":{"A":{"built":{"x":0,"y":0},"revised":{"x":200,"y":0}},"B":{"built":{"x":1000,"y":0},"revised":{"x":1040,"y":0}}},"was_interrupted":false}}}`
  recheck.session(() => {
    for (b, line) in [
      (1050, "P1: passed after 1 attempt"),
      (1080, "P1: pending after 0 attempts"),
    ] {
      queue =
        Queue.resume(record, fixture(), revision(b: b), probe => () => check_contact(probe, true))
      expect lines(queue)[0] == line
    }
  })
}
