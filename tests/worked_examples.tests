// Examples with exact answers, on a board with one pad, A, that P1, P2 and P3 all land on.

import recheck {
  AffectedProbe, Changes, Fault, Fixture, Pad, Queue, RequestError, ResumeError, Retry, Revision,
}
import sim
import tasks

import ./fake_bench { Bench, FakeBench, check_contact, lines, order, presses, run_until_stopped }

with Bench = FakeBench()

fn board(x: Int) -> Revision { Revision([Pad { name: "A", x, y: 0 }]) }

fn fixture(probes: [Text] = ["P1", "P2", "P3"]) -> Fixture {
  var built = Fixture(board(0))
  for probe in probes { built.add_probe(probe, ["A"]) }
  built
}

fn new_queue() -> Queue {
  sim.set_max_delay(0ms)
  Queue(fixture(), board(200), 50, probe => () => check_contact(probe))
}

fn resume(record: Str, repaired: [Text] = [], on: Fixture = fixture(), x: Int = 200) -> Queue {
  sim.set_max_delay(0ms)
  Queue.resume(record, on, board(x), probe => () => check_contact(probe), repaired)
}

fn untried(probes: [Text]) -> List<Text> {
  probes.map(probe => "{probe}: pending after 0 attempts")
}

const stopped_record = `recheck-record 544:1e245f3766aff4ff {"tolerance":50,"first_delay":1,"max_delay":30,"max_attempts":5,"lines":{"P1":{"outcome":"pending","attempts":1,"last_fault":{"poor_contact":900},"wait":0.7,"pads":{"A":{"built":{"x":0,"y":0},"revised":{"x":200,"y":0}}},"was_interrupted":false,"request":0},"P2":{"outcome":"pending","attempts":0,"wait":1,"pads":{"A":{"built":{"x":0,"y":0},"revised":{"x":200,"y":0}}},"was_interrupted":true,"request":1},"P3":{"outcome":"pending","attempts":0,"wait":-0.3,"pads":{"A":{"built":{"x":0,"y":0},"revised":{"x":200,"y":0}}},"was_interrupted":false}}}`

test "a record of a retry, an interruption and two requests has exactly this text" {
  Bench.will_read("P1", [:poor])
  Bench.will_read("P2", [:hangs])
  recheck.session(() => {
    var queue = new_queue()
    run_until_stopped(edit queue, 300ms)
    for probe in ["P1", "P2"] { queue.request_first(probe) }
    expect queue.save() == stopped_record
  })
}

test "run at once, that record's requests wait out their delays" {
  recheck.session(() => {
    var queue = resume(stopped_record)
    queue.run()
    expect presses() == "P3 at 0s, P1 at 700ms, P2 at 1s"
  })
}

test "run later, its retry goes first, and its interrupted probe stays behind" {
  recheck.session(() => {
    var queue = resume(stopped_record)
    _ = tasks.sleep(5s)
    queue.run()
    expect order() == "P1 P3 P2"
  })
}

test "resumed probes are reported and pressed in the new fixture's order" {
  recheck.session(() => {
    var queue = resume(new_queue().save(), on: fixture(["P3", "P1", "P2"]))
    expect lines(queue) == untried(["P3", "P1", "P2"])
    queue.run()
    expect order() == "P3 P1 P2"
  })
}

test "a bad record is refused before a repaired probe that isn't queued" {
  recheck.session(() => {
    record = new_queue().save()
    expect resume(record, ["P9"]) fails ResumeError.not_queued("P9")
    expect resume(record[..record.size - 1], ["P9"]) fails ResumeError.damaged
    expect resume("hello", ["P9"]) fails ResumeError.not_a_record
  })
}

test "a pass on a retry keeps its last fault until the probe is repaired" {
  Bench.will_read("P1", [:poor, :good])
  recheck.session(() => {
    var first = new_queue()
    first.run()
    record = first.save()

    var kept = resume(record)
    expect lines(kept)[0] == "P1: passed after 2 attempts (last fault: poor contact, 900 milliohms)"
    expect kept.request_first("P1") fails RequestError.already_passed("P1")

    var repaired = resume(record, ["P1"])
    expect lines(repaired)[0] == "P1: pending after 0 attempts"
    repaired.run()
    expect lines(repaired)[0] == "P1: passed after 1 attempt"
  })
}

test "resuming on the fixture's own board drops every probe, and their passes" {
  recheck.session(() => {
    var first = new_queue()
    first.run()
    var empty = resume(first.save(), x: 0)
    expect empty.report().is_empty() and empty.is_done()
    expect empty.request_first("P1") fails RequestError.not_queued("P1")
    expect lines(resume(empty.save())) == untried(["P1", "P2", "P3"])
  })
}

test "a pad whose name changes case is removed and added" {
  renamed = Revision([Pad { name: "a", x: 0, y: 0 }])
  expect board(0).compare(renamed, 50)
    == Changes { moved: Set(), removed: Set.of(["A"]), added: Set.of(["a"]) }
  expect fixture().affected_by(renamed, 50)
    == ["P1", "P2", "P3"].map(name => AffectedProbe { name, moved: [], removed: ["A"] })
}

port Meter {
  milliohms() -> Int
}

type SteadyMeter { reading: Int }

SteadyMeter is Meter {
  fn milliohms(self) -> Int { @reading }
}

fn measure() fails Fault {
  milliohms = Meter.milliohms()
  if milliohms > 50 { fail :poor_contact(milliohms) }
}

test "a handler uses the provider around its session, and not one around run" {
  with Meter = SteadyMeter { reading: 18 } {
    recheck.session(() => {
      var queue = Queue(fixture(), board(200), 50, _ => () => measure(), Retry { max_attempts: 1 })
      with Meter = SteadyMeter { reading: 900 } { queue.run() }
      expect lines(queue)[0] == "P1: passed after 1 attempt"
    })
  }
}
