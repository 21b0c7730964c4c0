// How often a failed recheck is tried again, and how long it waits first.

pub type Delay = Duration where it > 0s
pub type Count = Int where it >= 1

// max_attempts includes the first attempt. max_delay caps every delay, even the first.
pub data Retry { first_delay: Delay = 1s, max_delay: Delay = 30s, max_attempts: Count = 5 }

// Returns how long a probe waits for its next attempt, once it has failed this many times.
pub fn Retry.delay_after(self, failures: Count) -> Duration {
  claim result.micros() == min(doubled(@first_delay.micros(), failures - 1), @max_delay.micros())
  claim 0s < result <= @max_delay

  var delay: Duration = @first_delay
  for doublings in 0..failures - 1 {
    invariant delay.micros() == min(doubled(@first_delay.micros(), doublings), 1 << 60)

    if delay >= @max_delay { return @max_delay }

    delay = delay * 2
  }

  min(delay, @max_delay)
}

// Returns how long a probe waits after an interrupted attempt, however often it has failed. Neither
// a schedule nor a record keeps when that attempt ended, so they work it out from this. Changing it
// would change what old records mean.
internal fn Retry.interruption_wait(self) -> Duration { min(@first_delay, @max_delay) }

spec fn doubled(start: Int, times: Int) -> Int {
  claim if start > 0 { result > 0 }

  if times <= 0 { start } else { 2 * doubled(start, times - 1) }
}

pub proof fn each_delay_doubles_up_to_the_cap(retry: Retry, failures: Count) {
  require failures < Int.max_value()
  claim retry.delay_after(1) == min(retry.first_delay, retry.max_delay)
  claim retry.delay_after(failures + 1).micros()
    == min(2 * retry.delay_after(failures).micros(), retry.max_delay.micros())
}
