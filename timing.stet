// How a queue tells the time and waits. Its claims name these functions, since a claim can't name
// those of `tasks`, and one that named `Clock.monotonic` would forbid handlers to read the clock.

import tasks

pub fn now() -> MonotonicTime uses Clock {
  claim Clock.monotonic returned result

  Clock.monotonic()
}

// This may end early, so look at the clock again afterward.
pub fn sleep(time: Duration) uses tasks { _ = tasks.sleep(time) }

// Whether this task has been canceled, or is past its deadline.
pub fn is_canceled() -> Bool uses tasks { tasks.is_canceled() }

// Gives other tasks a turn, and returns false if this one has been canceled.
pub fn may_carry_on() -> Bool uses tasks { tasks.yield_now() }
