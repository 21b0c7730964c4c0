// How a queue tells the time and waits. Its claims name these functions, since a claim can't name
// those of `tasks`, and one that named `Clock.monotonic` would forbid handlers to read the clock.

import tasks

// A stop is raised by another task, and takes a yield for each task that passes it on: two for
// `cancel_when`, three for a race, and more if those are nested. Until then, this one isn't
// canceled.
const yields_for_a_stop = 8

// How many rounds of yields a run tries before it carries on anyway, so that tasks that block
// without a rest can't hold it up forever.
const max_rounds = 8

// How much shorter each round is than the last. Queues that run at once can be a yield out of step,
// so a lead of one isn't enough to put the one that has waited longest ahead.
const head_start = 2

// While tasks are busy, the runtime only checks its timers and signals about this often.
const poll_interval = 1ms

pub fn now() -> MonotonicTime uses Clock {
  claim Clock.monotonic returned result

  Clock.monotonic()
}

// This may end early, so look at the clock again afterward.
pub fn sleep(time: Duration) uses tasks { _ = tasks.sleep(time) }

// Watches for a stop during one run. It remembers when it last gave way to other tasks, so
// that quick handlers don't each pay for that.
pub type Lookout { gave_way_at: MonotonicTime }

pub fn Lookout.new() -> Lookout { Lookout { gave_way_at: MonotonicTime.distant_past() } }

// Whether this task is canceled or past its deadline, once any stop that's on its way has arrived.
pub fn Lookout.is_canceled(edit self) -> Bool uses Clock, tasks {
  @catch_up()
  tasks.is_canceled()
}

// The opposite, for before an attempt. It doesn't call `is_canceled`, whose calls the claims on
// `run` take to be about a fault.
pub fn Lookout.may_carry_on(edit self) -> Bool uses Clock, tasks {
  @catch_up()
  not tasks.is_canceled()
}

fn Lookout.catch_up(edit self) uses Clock, tasks {
  if Clock.monotonic() - @gave_way_at < poll_interval { return }
  give_way()
  @gave_way_at = Clock.monotonic()
}

// Yields to other tasks often enough for them to pass a stop on. `tasks.yield_now` yields once at
// most, and a real sleep would make every attempt late.
fn give_way() uses Clock, tasks {
  // If another task blocks, a stop may come meanwhile, so a new round starts. It's shorter each
  // time, so that among queues that run at once, the one that has waited longest goes next.
  for rounds_left in reverse 0..max_rounds {
    if yield_times(yields_for_a_stop + head_start * rounds_left) == :done { return }
  }
}

type RoundEnd = done | another_blocked

fn yield_times(count: Int) -> RoundEnd uses Clock, tasks {
  for _ in 0..count {
    start = Clock.monotonic()
    if tasks.sleep(0s) is not :woke { break }
    if Clock.monotonic() - start >= poll_interval { return :another_blocked }
  }

  :done
}
