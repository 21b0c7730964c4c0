// How a queue tells the time and waits. Its claims name these functions, since a claim can't name
// those of `tasks`, and one that named `Clock.monotonic` would forbid handlers to read the clock.

import tasks

// A stop is raised by another task, and takes a turn for each task that passes it on: two for
// `cancel_when`, three for a race, and more if those are nested. Until then, this one isn't
// canceled.
const turns_for_a_stop = 8

// While tasks are busy, the runtime only checks its timers and signals about this often.
const poll_interval = 1ms

pub fn now() -> MonotonicTime uses Clock {
  claim Clock.monotonic returned result

  Clock.monotonic()
}

// This may end early, so look at the clock again afterward.
pub fn sleep(time: Duration) uses tasks { _ = tasks.sleep(time) }

// Watches for a stop during one run. It remembers when it last gave other tasks their turns, so
// that quick handlers don't each pay for that.
pub type Lookout { gave_way_at: MonotonicTime }

pub fn Lookout.new() -> Lookout { Lookout { gave_way_at: MonotonicTime.distant_past() } }

// Whether this task is canceled or past its deadline, once any stop that's on its way has arrived.
pub fn Lookout.is_canceled(edit self) -> Bool uses Clock, tasks {
  @catch_up()
  tasks.is_canceled()
}

// The opposite, for before an attempt. It doesn't call `is_canceled`, whose calls the claims on
// `run` take to be about a fault.
pub fn Lookout.may_carry_on(edit self) -> Bool uses Clock, tasks {
  @catch_up()
  not tasks.is_canceled()
}

fn Lookout.catch_up(edit self) uses Clock, tasks {
  if Clock.monotonic() - @gave_way_at < poll_interval { return }
  give_way()
  @gave_way_at = Clock.monotonic()
}

// Gives other tasks enough turns to pass a stop on. `tasks.yield_now` gives them one at most, and
// a real sleep would make every attempt late.
fn give_way() uses Clock, tasks {
  // If another task blocks, a stop may come meanwhile, so the count starts again. It's shorter each
  // time, so that among queues that run at once, the one that has waited longest goes next.
  for restarts_left in reverse 0..turns_for_a_stop {
    if give_turns(turns_for_a_stop + 2 * restarts_left) == :done { return }
  }
}

type TurnsEnd = done | another_blocked

fn give_turns(count: Int) -> TurnsEnd uses Clock, tasks {
  for _ in 0..count {
    start = Clock.monotonic()
    if tasks.sleep(0s) is not :woke { break }
    if Clock.monotonic() - start >= poll_interval { return :another_blocked }
  }

  :done
}
