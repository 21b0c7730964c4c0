// Asking for a probe to go first.

import recheck { Fixture, Pad, Queue, RequestError, Retry, Revision }
import sim
import tasks

import ./fake_bench { Bench, FakeBench, check_contact, lines, order, presses, run_until_stopped }

with Bench = FakeBench()

const pad_names: List<Text> = ["V", "G", "K", "R", "S"]

// Returns the board with each pad but S shifted this far.
fn board(shift: Int) -> Revision {
  Revision(List.filled_by(5, n => {
    Pad { name: pad_names[n], x: 1000 * n + if n < 4 { shift } else { 0 }, y: 0 }
  }))
}

fn fixture() -> Fixture {
  var built = Fixture(board(0))
  for n, pad in pad_names { built.add_probe("P{n + 1}", [pad]) }
  built
}

// Queues P1 to P4, whose handlers each take `length`.
fn new_queue(length: Duration = 0s, retry: Retry = Retry {}) -> Queue {
  sim.set_max_delay(0ms)
  Queue(fixture(), board(200), 50, probe => () => check_contact(probe, length), retry)
}

test "a requested probe is pressed first, and keeps its place in the report" {
  recheck.session(() => {
    var queue = new_queue()
    queue.request_first("P3")
    expect presses() == ""
    expect lines(queue) == List.filled_by(4, n => "P{n + 1}: pending after 0 attempts")
    queue.run()
    expect presses() == "P3 at 0s, P1 at 0s, P2 at 0s, P4 at 0s"
    expect lines(queue) == List.filled_by(4, n => "P{n + 1}: passed after 1 attempt")
  })
}

test "the latest request goes first" {
  recheck.session(() => {
    var queue = new_queue()
    for probe in ["P4", "P2"] { queue.request_first(probe) }
    queue.run()
    expect order() == "P2 P4 P1 P3"
  })
}

test "asking again makes a request the latest, and adds no attempt" {
  recheck.session(() => {
    var queue = new_queue()
    for probe in ["P4", "P2", "P4"] { queue.request_first(probe) }
    queue.run()
    expect order() == "P4 P2 P1 P3"
  })
}

test "a request is used up by an attempt that fails, however often it was made" {
  Bench.will_read("P3", [:poor, :good])
  times = each(1, 2)
  recheck.session(() => {
    var queue = new_queue(0.6s)
    for _ in 0..times { queue.request_first("P3") }
    queue.run()
    expect presses() == "P3 at 0s, P1 at 600ms, P2 at 1.2s, P4 at 1.8s, P3 at 2.4s"
    expect lines(queue)[2]
      == "P3: passed after 2 attempts (last fault: poor contact, 900 milliohms)"
  })
}

test "a request is used up by an attempt that's interrupted" {
  Bench.will_read("P3", [:hangs, :good])
  recheck.session(() => {
    var queue = new_queue()
    queue.request_first("P3")
    run_until_stopped(edit queue, 100ms)
    _ = tasks.sleep(5s)
    queue.run()
    expect order() == "P3 P1 P2 P4 P3"
  })
}

test "a request outlasts a run that presses nothing" {
  recheck.session(() => {
    var queue = new_queue()
    queue.request_first("P4")
    if each(true, false) { queue.run(0s) } else { run_until_stopped(edit queue, 0s) }
    expect order() == ""
    queue.run()
    expect order() == "P4 P1 P2 P3"
  })
}

// P1 has failed, P2 has passed, and P3 and P4 haven't been tried.
fn half_run_queue() -> Queue {
  Bench.will_read("P1", [:poor, :good])
  var queue = new_queue(0.6s, Retry { max_attempts: 1 })
  queue.run(1s)
  queue
}

test "a request for a probe that isn't pending is refused, and changes nothing" {
  recheck.session(() => {
    var queue = half_run_queue()
    expect order() == "P1 P2"
    record = queue.save()
    expect queue.request_first("P1") fails RequestError.already_failed("P1")
    expect queue.request_first("P2") fails RequestError.already_passed("P2")
    for probe in ["P5", "P9", "p4", "P4 ", ""] {
      expect queue.request_first(probe) fails RequestError.not_queued(probe)
    }

    expect queue.save() == record
    queue.run()
    expect order() == "P1 P2 P3 P4"
  })
}

fn message(error: RequestError) -> Text { "{error}" }

test message {
  :not_queued("P9")     => "no probe named P9 is queued"
  :already_passed("P2") => "the probe P2 has already passed"
  :already_failed("P1") => "the probe P1 has already failed"
}

fn resume(record: Str, repaired: [Text] = [], length: Duration = 0s) -> Queue {
  Queue.resume(record, fixture(), board(200), probe => () => check_contact(probe, length), repaired)
}

test "a repaired probe goes first if it's requested after resuming, and otherwise last" {
  is_requested = each(true, false)
  recheck.session(() => {
    var queue = resume(half_run_queue().save(), ["P1"])
    if is_requested { queue.request_first("P1") }
    queue.run()
    expect order() == if is_requested { "P1 P2 P1 P3 P4" } else { "P1 P2 P3 P4 P1" }
  })
}

test "a requested retry waits out its delay, holds nothing up, and then goes first" {
  Bench.will_read("P1", [:poor, :good])
  recheck.session(() => {
    var queue = new_queue(0.6s)
    queue.run(1ms)
    for probe in ["P4", "P1"] { queue.request_first(probe) }
    queue.run()
    expect presses() == "P1 at 0s, P4 at 600ms, P2 at 1.2s, P1 at 1.8s, P3 at 2.4s"
  })
}

test "a request doesn't bring a retry forward even when nothing else is pending" {
  Bench.will_read("P1", [:poor, :good])
  recheck.session(() => {
    var queue = new_queue()
    queue.run(1ms)
    queue.request_first("P1")
    queue.run()
    expect presses() == "P1 at 0s, P2 at 0s, P3 at 0s, P4 at 0s, P1 at 1s"
  })
}

test "a stuck probe that's requested before every run doesn't hold up the others" {
  Bench.will_read("P1", [:hangs])
  recheck.session(() => {
    var queue = new_queue(retry: Retry { first_delay: 1ms })
    for _ in 0..3 {
      queue.request_first("P1")
      run_until_stopped(edit queue, 100ms)
      _ = tasks.sleep(1s)
    }

    expect order() == "P1 P2 P3 P4 P1 P1"
  })
}

// P2 is interrupted at 300 ms, when P3 and P4 are due. P1's retry falls due after that, at 1.1 s.
fn interrupted_queue() -> Queue {
  Bench.will_read("P1", [:poor, :good])
  Bench.will_read("P2", [:hangs, :good])
  var queue = new_queue(100ms)
  run_until_stopped(edit queue, 300ms)
  queue
}

test "an interrupted probe that's requested passes just those that weren't already due" {
  recheck.session(() => {
    var queue = interrupted_queue()
    if each(false, true) { queue = resume(queue.save()) }
    _ = tasks.sleep(5s)
    for probe in ["P4", "P2"] { queue.request_first(probe) }
    queue.run()
    expect order() == "P1 P2 P4 P3 P2 P1"
  })
}

test "a probe that fell due just as the attempt was interrupted was already due" {
  Bench.will_read("P1", [:poor, :good])
  Bench.will_read("P4", [:hangs, :good])
  cancel_after = each(999ms, 1s)
  recheck.session(() => {
    var queue = new_queue()
    run_until_stopped(edit queue, cancel_after)
    _ = tasks.sleep(5s)
    queue.request_first("P4")
    queue.run()
    expect order() == if cancel_after < 1s { "P1 P2 P3 P4 P4 P1" } else { "P1 P2 P3 P4 P1 P4" }
  })
}

test "requests keep their order through saving and resuming, and a later one goes ahead" {
  recheck.session(() => {
    var queue = new_queue()
    for probe in ["P2", "P3", "P2"] { queue.request_first(probe) }
    queue = resume(queue.save())
    queue.request_first("P4")
    queue = resume(queue.save())
    queue.run()
    expect order() == "P4 P2 P3 P1"
  })
}

test "a request stands if its probe starts afresh, but not if it's dropped" {
  recheck.session(() => {
    var queue = new_queue()
    queue.request_first("P3")
    is_dropped = each(true, false)
    if is_dropped {
      queue = Queue.resume(queue.save(), fixture(), board(0), _ => () => {})
    }

    queue = resume(queue.save(), ["P3"])
    queue.run()
    expect order() == if is_dropped { "P1 P2 P3 P4" } else { "P3 P1 P2 P4" }
  })
}

test "an interrupted probe that's repaired and requested goes first, at once" {
  recheck.session(() => {
    var queue = resume(interrupted_queue().save(), ["P2"])
    queue.request_first("P2")
    queue.run()
    expect presses() == "P1 at 0s, P2 at 100ms, P2 at 300ms, P3 at 300ms, P4 at 300ms, P1 at 1.1s"
  })
}

test "a resumed retry isn't taken for an interrupted probe" {
  recheck.session(() => {
    var queue = resume(interrupted_queue().save())
    _ = tasks.sleep(5s)
    queue.request_first("P1")
    queue.run()
    expect order() == "P1 P2 P1 P3 P4 P2"
  })
}

// This is `interrupted_queue`, as it was saved before there were requests.
const old_record = `recheck-record 576:3ba00c2443ff7111 {"tolerance":50,"first_delay":1,"max_delay":30,"max_attempts":5,"lines":{"P1":{"outcome":"pending","attempts":1,"last_fault":{"poor_contact":900},"wait":0.8,"pads":{"V":{"built":{"x":0,"y":0},"revised":{"x":200,"y":0}}}},"P2":{"outcome":"pending","attempts":0,"wait":1,"pads":{"G":{"built":{"x":1000,"y":0},"revised":{"x":1200,"y":0}}}},"P3":{"outcome":"pending","attempts":0,"wait":-0.3,"pads":{"K":{"built":{"x":2000,"y":0},"revised":{"x":2200,"y":0}}}},"P4":{"outcome":"pending","attempts":0,"wait":-0.3,"pads":{"R":{"built":{"x":3000,"y":0},"revised":{"x":3200,"y":0}}}}}}`

test "after an old record, a probe that may have been interrupted stays behind those already due" {
  (probe, expected) = each(("P4", "P4 P3 P1 P2"), ("P2", "P3 P4 P2 P1"), ("P1", "P3 P4 P1 P2"))
  recheck.session(() => {
    var queue = resume(old_record)
    _ = tasks.sleep(5s)
    if each(false, true) { queue = resume(queue.save()) }
    queue.request_first(probe)
    queue.run()
    expect order() == expected
  })
}
