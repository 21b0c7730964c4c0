// Has a handler wait in each way that it can. This is a program and not a test, since only a
// program's handlers are held to the queue's claims, and covered by its proofs.

import exec
import recheck { Fault, Fixture, Pad, Queue, Retry, Revision }
import tasks

type Wait = sleep | timer | give_way | deadline | subtasks | provider | program

port Bench {
  settle() within 5s -> settled
}

type SlowBench {}

SlowBench is Bench {
  fn settle(self) -> Bench.settle {
    _ = tasks.sleep(1ms)
    :settled
  }
}

fn check_contact(probe: Str) fails Fault {
  has_waited = match Wait.from_name(probe) else panic("a probe is named for its wait") {
    :sleep => tasks.sleep(1ms) is :woke
    :timer => Timer.sleep(1ms) is :woke
    :give_way => tasks.yield_now()
    :deadline => tasks.limit_waits(1ms, () => tasks.sleep(forever)) is not :woke
    :subtasks => tasks.map_index(2, _ => tasks.sleep(1ms)).all(end => end is :woke)
    :provider => Bench.settle() is :settled
    :program => (exec.output("echo settled") catch _ { fail :busy }) == "settled\n"
  }

  if not has_waited or tasks.is_canceled() { fail :busy }
}

fn main() {
  var fixture = Fixture(Revision([Pad { name: "gone", x: 0, y: 0 }]))
  for wait in Wait.all { fixture.add_probe(wait.name, ["gone"]) }

  with Bench = SlowBench {} {
    recheck.session(() => {
      retry = Retry { max_attempts: 1 }
      var queue = Queue(fixture, Revision([]), 0, probe => () => check_contact(probe.name), retry)
      queue.run()
      for line in queue.report() {
        if line.outcome != :passed { panic("wrong line: {line}") }
      }
    })
  }
}
