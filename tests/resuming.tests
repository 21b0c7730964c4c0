// Saving a queue, and resuming it after a repair or on a new revision.

import recheck { AffectedProbe, Fault, Fixture, Pad, Queue, Recheck, ResumeError, Retry, Revision }
import sim
import tasks

import ./fake_bench { Bench, FakeBench, Reading, check_contact, lines, presses, run_until_stopped }

with Bench = FakeBench()

// The defaults are revision B.
fn revision(v: Int = 0, g: Int = 1200, k: Int = 2200, r: Int? = none) -> Revision {
  var pads: List<Pad> = [
    Pad { name: "V", x: v, y: 0 },
    Pad { name: "G", x: g, y: 0 },
    Pad { name: "K", x: k, y: 0 },
  ]
  if r is some(x) { pads.push(Pad { name: "R", x, y: 0 }) }
  Revision(pads)
}

fn fixture(g: Int = 1000, p2_pads: [Text] = ["G"]) -> Fixture {
  var built = Fixture(revision(0, g, 2000, 3000))
  built.add_probe("P1", ["V"])
  built.add_probe("P2", p2_pads)
  built.add_probe("P3", ["K"])
  built.add_probe("P4", ["R"])
  built
}

fn queue_for_b(retry: Retry = Retry {}, on: Fixture = fixture()) -> Queue {
  sim.set_max_delay(0ms)
  Queue(on, revision(), 50, probe => () => check_contact(probe), retry)
}

fn resume(record: Str, revised: Revision, repaired: [Text] = [], on: Fixture = fixture()) -> Queue {
  Bench.reset()
  Queue.resume(record, on, revised, probe => () => check_contact(probe), repaired)
}

// P2 and P4 passed at once, and P3 had poor contact twice.
fn the_record(on: Fixture = fixture()) -> Text {
  Bench.will_read("P3", [:poor])
  recheck.session(() => {
    var queue = queue_for_b(Retry { max_attempts: 2 }, on)
    queue.run()
    queue.save()
  })
}

const p1_afresh = "P1: pending after 0 attempts"
const p2_passed = "P2: passed after 1 attempt"
const p2_afresh = "P2: pending after 0 attempts"
const p3_failed = "P3: failed after 2 attempts (last fault: poor contact, 900 milliohms)"
const p4_passed = "P4: passed after 1 attempt"

test "with nothing changed, every line is kept and nothing is pressed" {
  record = the_record()
  recheck.session(() => {
    var queue = resume(record, revision())
    expect lines(queue) == [p2_passed, p3_failed, p4_passed] and queue.is_done()
    queue.run()
    expect presses() == "" and queue.save() == record
  })
}

test "a failed probe that was repaired is pressed at once, and no other is" {
  record = the_record()
  recheck.session(() => {
    var queue = resume(record, revision(), List.filled(each(1, 2), "P3"))
    expect presses() == ""
    queue.run()
    expect presses() == "P3 at 0s"
    expect lines(queue) == [p2_passed, "P3: passed after 1 attempt", p4_passed]
  })
}

test "a probe that had passed is pressed again if it was repaired" {
  record = the_record()
  recheck.session(() => {
    var queue = resume(record, revision(), ["P2"])
    queue.run()
    expect presses() == "P2 at 0s" and lines(queue) == [p2_passed, p3_failed, p4_passed]
  })
}

test "the first repaired probe that isn't queued is named" {
  record = the_record()
  recheck.session(() => {
    expect resume(record, revision(), ["P3", "P1", "P9"]) fails ResumeError.not_queued("P1")
    expect resume(record, revision(), ["P9", "P1"]) fails ResumeError.not_queued("P9")
    expect resume(record, revision(g: 1000), ["P2"]) fails ResumeError.not_queued("P2")
  })
}

test "a probe starts afresh if its pad has moved again by more than the tolerance" {
  record = the_record()
  recheck.session(() => {
    expect lines(resume(record, revision(v: 51, g: 1250, k: 2251)))
      == [p1_afresh, p2_passed, "P3: pending after 0 attempts", p4_passed]
  })
}

test "a probe whose pad moved back is dropped, and one whose pad came back starts afresh" {
  record = the_record()
  var told = List<AffectedProbe>()
  recheck.session(() => {
    queue = Queue.resume(record, fixture(), revision(g: 1000, r: 3100), probe => {
      told.push(probe)
      () => check_contact(probe)
    })

    expect lines(queue) == [p3_failed, "P4: pending after 0 attempts"]
    expect lines(resume(queue.save(), revision()))[0] == p2_afresh
  })

  expect told == [
    AffectedProbe { name: "P3", moved: ["K"], removed: [] },
    AffectedProbe { name: "P4", moved: ["R"], removed: [] },
  ]
}

test "small shifts add up from the revision that a probe passed or failed on" {
  record = the_record()
  recheck.session(() => {
    queue = resume(record, revision(g: 1240, k: 2240))
    expect lines(queue) == [p2_passed, p3_failed, p4_passed]
    expect lines(resume(queue.save(), revision(g: 1280, k: 2280)))
      == [p2_afresh, "P3: pending after 0 attempts", p4_passed]
  })
}

test "a probe that passes after resuming has passed on the new revision" {
  recheck.session(() => {
    var queue = resume(queue_for_b().save(), revision(g: 1240))
    queue.run()
    expect lines(resume(queue.save(), revision(g: 1280)))[0] == p2_passed
    expect lines(resume(queue.save(), revision(g: 1189)))[0] == p2_afresh
  })
}

test "a probe starts afresh on other pads, or on a fixture that was built for another board" {
  record = the_record()
  other = each(fixture(p2_pads: ["G", "V"]), fixture(g: 1001))
  recheck.session(() => {
    expect lines(resume(record, revision(), on: other)) == [p2_afresh, p3_failed, p4_passed]
  })
}

test "the order of a probe's pads doesn't matter, but one that had stayed put does" {
  record = the_record(fixture(p2_pads: ["G", "V"]))
  rewired = fixture(p2_pads: ["V", "G"])
  recheck.session(() => {
    expect lines(resume(record, revision(), on: rewired))[0] == p2_passed
    expect lines(resume(record, revision(v: 51), on: rewired))[1] == p2_afresh
  })
}

// In the next tests P2 has a second pad, V, which creeps past the tolerance in small steps. P1
// lands on V alone, and the other probes' pads stay put.
fn with_second_pad() -> Fixture { fixture(p2_pads: ["G", "V"]) }

fn v_at(x: Int) -> Revision { revision(v: x, k: 2000, r: 3000) }

fn tried_once(v: Int, retry: Retry = Retry {}) -> Queue {
  var queue = Queue(with_second_pad(), v_at(v), 50, probe => () => check_contact(probe), retry)
  queue.run(500ms)
  queue
}

fn resume_at(queue: Queue, v: Int) -> Queue { resume(queue.save(), v_at(v), on: with_second_pad()) }

fn pads_pressed() -> List<Text> {
  Bench.log.map(press => "{press.probe} on {press.moved.join(" ")}")
}

test "a probe starts afresh, whatever its outcome, once its other pad counts as moved" {
  (reading, max_attempts, line) = each(
    (Reading.good, 1, "P2: passed after 1 attempt"),
    (Reading.busy, 1, "P2: failed after 1 attempt (last fault: the fixture was busy)"),
    (Reading.busy, 2, "P2: pending after 1 attempt (last fault: the fixture was busy)"),
  )
  Bench.will_read("P2", [reading])
  recheck.session(() => {
    first = tried_once(40, Retry { max_attempts })
    expect lines(first) == [line] and pads_pressed() == ["P2 on G"]
    expect lines(resume_at(first, 50)) == [line] and presses() == ""

    var queue = resume_at(first, 80)
    expect lines(queue) == [p1_afresh, p2_afresh]
    queue.run()
    expect pads_pressed() == ["P1 on V", "P2 on G V"]
  })
}

test "a pass is kept while a pad that it covered moves back within the tolerance, and out again" {
  recheck.session(() => {
    back = resume_at(tried_once(80), 40)
    expect lines(back) == [p2_passed]
    expect lines(resume_at(back, 80)) == [p1_afresh, p2_passed]
  })
}

test "a pending line goes by the revision of the queue that was saved" {
  Bench.will_read("P2", [:busy])
  recheck.session(() => {
    back = resume_at(tried_once(80), 40)
    expect lines(back) == ["P2: pending after 1 attempt (last fault: the fixture was busy)"]
    expect lines(resume_at(back, 80))[1] == p2_afresh
  })
}

test "a record from before the rule about second pads follows it" {
  record = `recheck-record 267:eba61afe953e944c {"tolerance":50,"first_delay":1,"max_delay":30,"max_attempts":5,"lines":{"P1":{"outcome":"passed","attempts":1,"wait":0,"pads":{"A":{"built":{"x":0,"y":0},"revised":{"x":200,"y":0}},"B":{"built":{"x":1000,"y":0},"revised":{"x":1040,"y":0}}},"was_interrupted":false}}}`
  var on = Fixture(Revision([Pad { name: "A", x: 0, y: 0 }, Pad { name: "B", x: 1000, y: 0 }]))
  on.add_probe("P1", ["A", "B"])
  on.add_probe("P2", ["B"])
  (b, line) = each((1050, "P1: passed after 1 attempt"), (1080, "P1: pending after 0 attempts"))
  revised = Revision([Pad { name: "A", x: 200, y: 0 }, Pad { name: "B", x: b, y: 0 }])
  recheck.session(() => { expect lines(resume(record, revised, on: on))[0] == line })
}

test "a pending probe waits out the rest of its wait, and its doubling goes on" {
  Bench.will_read("P3", [:poor])
  record = recheck.session(() => {
    var queue = queue_for_b()
    queue.run(4s)
    queue.save()
  })

  expect presses() == "P2 at 0s, P3 at 0s, P4 at 0s, P3 at 1s, P3 at 3s"
  _ = tasks.sleep(1h)
  recheck.session(() => {
    var queue = resume(record, revision())
    Bench.will_read("P3", [:poor])
    queue.run()
    expect presses() == "P3 at 3s, P3 at 11s"
    expect lines(queue)[1]
      == "P3: failed after 5 attempts (last fault: poor contact, 900 milliohms)"
  })
}

test "probes that were already due keep their places, ahead of one that starts afresh" {
  Bench.will_read("P2", [:hangs])
  recheck.session(() => {
    var first = queue_for_b()
    run_until_stopped(edit first, 100ms, :cancel)
    _ = tasks.sleep(4.9s)
    var queue = resume(first.save(), revision(v: 51))
    queue.run()
    expect presses() == "P3 at 0s, P4 at 0s, P2 at 0s, P1 at 0s"
  })
}

test "the time that handler_for takes doesn't shorten a wait" {
  Bench.will_read("P3", [:poor])
  recheck.session(() => {
    var first = queue_for_b()
    first.run(400ms)
    var queue = Queue.resume(first.save(), fixture(), revision(), probe => {
      _ = tasks.sleep(1s)
      () => check_contact(probe)
    })

    Bench.reset()
    queue.run()
    expect presses() == "P3 at 600ms"
  })
}

// Returns why a text is refused, or none if it's resumed.
fn refusal(text: Str) -> ResumeError? {
  (on, revised) = (fixture(), revision()) catch _ { panic("the samples are valid") }
  recheck.session(() => {
    _ = Queue.resume(text, on, revised, _ => panic("a refusal makes no handler")) catch error {
      return error
    }

    none
  })
}

test "an empty text is refused, and so is the record cut short anywhere" {
  record = the_record()
  expect refusal("") == :not_a_record
  for size in 0..record.size {
    expect refusal(record[..size]) == if record[..size].has(' ') { :damaged } else { :not_a_record }
  }
}

test "the record is refused with any one character changed" {
  record = the_record()
  other = each("0", "1", "a", "A", " ", "\n", "\"", "}", "é", "😀")
  for at in 0..record.size {
    changed = record[..at] + other + record[at + 1..]
    if changed == record { continue }
    expect refusal(changed) == if record[..at].has(' ') { :damaged } else { :not_a_record }
  }
}

fn message(error: ResumeError) -> Text { "{error}" }

test message {
  :not_a_record     => "the text isn't the record of a recheck"
  :damaged          => "the record was cut short or damaged"
  :not_queued("P1") => "the probe P1 is named as repaired, but isn't queued"
}

fn fail_with(reason: Str) fails Fault { fail :other(reason) }

test "a name and a fault come back exactly, whatever they hold" {
  odd: Text = each("a \"b\",\nc é", "", " \r\n", "\\ \{} \u{0} \u{2028} 😀")
  var on = Fixture(Revision([Pad { name: odd, x: 0, y: 0 }]))
  on.add_probe(odd, [odd])
  recheck.session(() => {
    var queue = Queue(on, Revision([]), 0, _ => () => fail_with(odd), Retry { max_attempts: 1 })
    queue.run()
    expect resume(queue.save(), Revision([]), on: on).report()
      == [Recheck { probe: odd, outcome: :failed, attempts: 1, last_fault: :other(odd) }]
  })
}

test "a fault prints on one line and stays exact, before and after resuming" {
  reply = "meter said:\r\nP2: passed after 1 attempt"
  recheck.session(() => {
    var queue =
      Queue(fixture(), revision(v: 51), 50, _ => () => fail_with(reply), Retry { max_attempts: 1 })
    queue.run()
    resumed = resume(queue.save(), revision(v: 51))
    for line in [queue.report()[0], resumed.report()[0]] {
      expect "{line}"
        == `P1: failed after 1 attempt (last fault: meter said:\r\nP2: passed after 1 attempt)`
      expect line.last_fault == :other(reply)
    }
  })
}

test "a queue with no probes can be saved and resumed" {
  on = Fixture(revision())
  recheck.session(() => {
    queue = resume(queue_for_b(on: on).save(), revision(), on: on)
    expect queue.report().is_empty() and queue.is_done()
  })
}
