// The terms in the claims on `Queue.run`, in the same order. Most ask about the calls that the run
// has made so far.

part of recheck

spec fn follows_from(before: [Recheck], after: [Recheck]) -> Bool {
  after.size == before.size and every position, was in before {
    after[position].probe == was.probe and (was.outcome == :pending or after[position] == was)
  }
}

// This is the latest request that may start, or else the earliest turn, and it's due. Both were
// looked up since the last attempt was counted.
spec fn is_next_and_due(position: Size) -> Bool {
  last Schedule.next returned some(earliest)
    and last timing.now returned now
    and last Schedule.requested_turn(_, asked_at) returned requested
    and asked_at == now
    and (requested else earliest).position == position
    and (requested else earliest).due <= now
    and (after Schedule.count_attempt returned _ { Schedule.next called })
    and (after Schedule.count_attempt returned _ { Schedule.requested_turn called })
}

spec fn one_attempt_is_uncounted() -> Bool {
  Queue.attempt.calls.size == Schedule.count_attempt.calls.size + 1
}

spec fn last_attempt_gave(position: Size, fault: Fault?) -> Bool {
  last Queue.attempt(_, tried) returned answer and answer == fault and tried == position
}

spec fn last_attempt_ended_at(ended: MonotonicTime) -> Bool {
  last timing.now returned now
    and now == ended
    and after Queue.attempt returned _ { timing.now called }
}

// A run's time limit counts from its first look at the clock.
spec fn end_of(time_limit: Duration) -> MonotonicTime {
  (timing.now.calls.first()?.result else MonotonicTime.distant_past()) + time_limit
}

// This goes by a clock that was read since the last wait.
spec fn has_time_left(time_limit: Duration) -> Bool {
  last timing.now returned now
    and now < end_of(time_limit)
    and (after timing.sleep returned _ { timing.now called })
    and (after Lookout.may_carry_on returned _ { timing.now called })
    and (after Queue.attempt returned _ { timing.now called })
}

spec fn is_until_next_turn_or_limit(time: Duration, time_limit: Duration) -> Bool {
  last Schedule.next returned some(turn)
    and last timing.now returned now
    and time == min(turn.due, end_of(time_limit)) - now
}

// The run has looked for a stop since its last sleep and its last attempt, and found none.
spec fn no_stop_before_attempt() -> Bool {
  last Lookout.may_carry_on returned true
    and (after timing.sleep returned _ { Lookout.may_carry_on called })
    and (after Queue.attempt returned _ { Lookout.may_carry_on called })
}

// It looked once the handler had ended, and found none.
spec fn no_stop_after_attempt() -> Bool {
  last Lookout.is_canceled returned false
    and after Queue.attempt returned _ { Lookout.is_canceled called }
}

// The probe that was tried last is due an interruption's wait after that attempt ended.
spec fn last_attempt_is_put_off(schedule: Schedule) -> Bool {
  last Queue.attempt(_, position) returned _
    and last timing.now returned ended
    and (after Queue.attempt returned _ { timing.now called })
    and schedule.is_due_at(
      position,
      ended + min(schedule.retry.first_delay, schedule.retry.max_delay),
    )
}

// It was this probe's, it gave a fault that hasn't been counted, and a stop had arrived.
spec fn last_attempt_was_interrupted(position: Size) -> Bool {
  last Queue.attempt(_, tried) returned some(_)
    and tried == position
    and one_attempt_is_uncounted()
    and last Lookout.is_canceled returned true
}
