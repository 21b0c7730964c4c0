// Decides which probe is tried next and when, and keeps each one's outcome. It's given the time,
// and runs nothing itself.

import ./outcome { Fault, Recheck }
import ./retry { Retry }

// The next attempt for the recheck at this position, and whether its last one was interrupted.
pub data Turn { position: Size, due: MonotonicTime, was_interrupted: Bool = false }

// A line of the report, with the probe's place in the schedule at some moment. If it's pending,
// `wait` is the time until it's due, which is negative once it's overdue, so that it keeps its
// place. Otherwise `wait` is zero. If it's been asked to go first, `request` is a number that's
// higher for a later request.
pub data ScheduledLine {
  recheck: Recheck,
  wait: Duration,
  was_interrupted: Bool = false,
  request: Int? = none,
}

// Why a probe can't be asked to go first. Each case holds the name that was given.
pub type RequestError = not_queued(Text) | already_passed(Text) | already_failed(Text)

RequestError is Shown {
  fn text(self) -> Text {
    match self {
      :not_queued(probe) => "no probe named {probe} is queued"
      :already_passed(probe) => "the probe {probe} has already passed"
      :already_failed(probe) => "the probe {probe} has already failed"
    }
  }
}

pub type Schedule {
  pub readonly retry: Retry,
  pub readonly rechecks: List<Recheck>,
  turns: Heap<Turn>,
  // Those of the turns that were asked to go first. The latest request is last.
  requests: List<Turn>,
}
  // A pending probe has exactly one turn coming, and a probe that has passed or failed has none.
  claim every turn in @turns.items() { turn.position < @rechecks.size }
  claim every position, recheck in @rechecks {
    @turns.items().count(turn => turn.position == position) == Int(recheck.outcome == :pending)
  }
  claim every recheck in @rechecks { is_within_limit(recheck, @retry) }
  claim is_heap(@turns.items(), comes_first)
  // A request is for a turn that's coming anyway, so it can't add an attempt.
  claim every turn in @requests { @turns.items().has(turn) }
  claim every j in 0..@requests.size {
    every i in 0..j { @requests[i].position != @requests[j].position }
  }
  // Only an attempt changes when a probe is due, so nothing can bring a retry forward. It's either
  // counted or interrupted, and `postpone` has its own claims for that.
  claim every method except [postpone] {
    every turn in @turns.items() {
      (old @turns).items().has(turn)
        or @rechecks[turn.position].attempts > (old @rechecks)[turn.position].attempts
    }
  }

// Returns a schedule in which the probes stand like this now.
pub fn Schedule.new(lines: [ScheduledLine], retry: Retry, now: MonotonicTime) -> Schedule {
  proved require every line in lines { is_within_limit(line.recheck, retry) }

  claim result.retry == retry and result.rechecks.size == lines.size
  claim every position, line in lines { result.rechecks[position] == line.recheck }
  claim every turn in result.turns.items() { turn.due == now + lines[turn.position].wait }
  claim every turn in result.turns.items() {
    turn.was_interrupted == lines[turn.position].was_interrupted
      and result.requests.has(turn) == (lines[turn.position].request is not none)
  }

  claim every j in 0..result.requests.size {
    every i in 0..j {
      lines[result.requests[i].position].request is some(earlier)
        and lines[result.requests[j].position].request is some(later)
        and earlier <= later
    }
  }

  var turns = Heap<Turn>(), numbered = List<(Int, Turn)>()
  for position, line in lines {
    invariant every turn in turns.items() {
      turn.position < position and turn.due == now + lines[turn.position].wait
    }

    invariant every entry in numbered {
      turns.items().has(entry.1) and lines[entry.1.position].request == entry.0
    }

    invariant every turn in turns.items() {
      turn.was_interrupted == lines[turn.position].was_interrupted
        and if lines[turn.position].request is some(number) { numbered.has((number, turn)) }
    }

    invariant every j in 0..numbered.size {
      every i in 0..j { numbered[i].1.position != numbered[j].1.position }
    }

    invariant every done in 0..position {
      turns.items().count(turn => turn.position == done)
        == Int(lines[done].recheck.outcome == :pending)
    }

    if line.recheck.outcome == :pending {
      turn = Turn { position, due: now + line.wait, was_interrupted: line.was_interrupted }
      turns.push(turn, comes_first)
      if line.request is some(number) { numbered.push((number, turn)) }
    }
  }

  numbered.sort_by(((number, _)) => number)
  requests = numbered.map(((_, turn)) => turn)
  Schedule { retry, rechecks: lines.map(line => line.recheck), turns, requests }
}

pub fn untried(probe: Str) -> ScheduledLine {
  ScheduledLine {
    recheck: Recheck { probe, outcome: :pending, attempts: 0, last_fault: none },
    wait: 0s,
  }
}

// Returns each probe's line as it stands now, in the order of `rechecks`.
pub fn Schedule.lines_at(self, now: MonotonicTime) -> List<ScheduledLine> {
  claim result.size == @rechecks.size
  claim every position, line in result { line.recheck == @rechecks[position] }
  claim every turn in @turns.items() { result[turn.position].wait == turn.due - now }
  claim every turn in @turns.items() {
    result[turn.position].was_interrupted == turn.was_interrupted
  }

  claim every number, turn in @requests { result[turn.position].request == number }
  claim every position, line in result {
    line.request is none or @requests.any(turn => turn.position == position)
  }

  var lines = @rechecks.map(recheck => ScheduledLine { recheck, wait: 0s })
  for turn in @turns.unordered() {
    lines[turn.position].wait = turn.due - now
    lines[turn.position].was_interrupted = turn.was_interrupted
  }

  for number, turn in @requests { lines[turn.position].request = number }
  lines
}

// Returns the turn that's due first, which may be in the future.
pub fn Schedule.next(self) -> Turn? {
  claim (result is none) == @rechecks.all(recheck => recheck.outcome != :pending)
  claim if result is some(turn) {
    turn.position < @rechecks.size and @rechecks[turn.position].outcome == :pending
  }

  // It's a turn that was scheduled, and the earliest. A tie goes to the probe that was added first.
  claim if result is some(first) { @turns.items().has(first) }
  claim if result is some(first) {
    every turn in @turns.items() {
      first.due <= turn.due and (first.due < turn.due or first.position <= turn.position)
    }
  }

  first = try @turns.peek()
  prove @rechecks[first.position].outcome == :pending
  first
}

// Returns the latest of the requested turns that may start now. One that was interrupted may not
// while a turn is left that was already due.
pub fn Schedule.requested_turn(self, now: MonotonicTime) -> Turn? {
  claim result == @requests.last_where(turn => @may_start(turn, now))
  claim if result is some(turn) {
    @has_turn(turn)
      and turn.position < @rechecks.size
      and @rechecks[turn.position].outcome == :pending
  }

  earliest = try @next()
  @requests.last_where(turn => {
    turn.due <= now and not (turn.was_interrupted and @was_already_due(earliest, interrupted: turn))
  })
}

// Whether `other` was due when the interrupted attempt ended. `postpone` put the interrupted
// probe's turn one wait after that.
fn Schedule.was_already_due(self, other: Turn, interrupted: Turn) -> Bool {
  interrupted.due - other.due >= @retry.interruption_wait()
}

// Asks for this probe's coming turn to go first. It doesn't change when that's due.
pub fn Schedule.request(edit self, probe: Str) fails RequestError {
  spec named = (old @rechecks).find_where(recheck => recheck.probe == probe)

  claim match named.map(at => @rechecks[at].outcome) {
    none => fails RequestError.not_queued(probe)
    some(:passed) => fails RequestError.already_passed(probe)
    some(:failed) => fails RequestError.already_failed(probe)
    some(:pending) => succeeds
  }

  claim if fails { identical(self, old self) }

  // The report and the turns stay as they were, and the other requests keep their order.
  claim identical(self, Schedule { ..old self, requests: @requests })
  claim if succeeds {
    @requests.last() is some(latest)
      and latest.position == named
      and @requests == (old @requests).filter(turn => turn.position != latest.position) + [latest]
  }

  position = @rechecks.find_where(recheck => recheck.probe == probe) else fail :not_queued(probe)
  match @rechecks[position].outcome {
    :passed => fail :already_passed(probe)
    :failed => fail :already_failed(probe)
    :pending => {}
  }

  requested = @turns.unordered().first_where(turn => turn.position == position)
    else panic("a pending probe has a turn")
  @requests.retain(turn => turn.position != position)
  @requests.push(requested)
}

// Counts the attempt for this turn. It ended at `now`, with a fault if it failed.
pub fn Schedule.count_attempt(edit self, taken: Turn, fault: Fault?, now: MonotonicTime) {
  proved require @has_turn(taken)

  spec position = taken.position
  spec before = (old @rechecks)[position]

  claim @retry == old @retry and @rechecks.size == old @rechecks.size
  claim every other in 0..@rechecks.size {
    other == position or @rechecks[other] == (old @rechecks)[other]
  }

  claim @rechecks[position].probe == before.probe
  claim @rechecks[position].attempts == before.attempts + 1
  claim @total_attempts() == (old self).total_attempts() + 1
  claim (@rechecks[position].outcome == :passed) == (fault is none)
  claim @rechecks[position].last_fault == if fault is none { before.last_fault } else { fault }

  claim @requests == (old @requests).filter(turn => turn != taken)

  // A retry is due after its delay, and every other probe keeps its turn.
  claim every turn in @turns.items() {
    if turn.position == position {
      turn.due == now + @retry.delay_after(before.attempts + 1) and not turn.was_interrupted
    } else {
      (old @turns).items().has(turn)
    }
  }

  prove @turns.items().count(turn => turn.position == position) >= 1
  prove @rechecks[position].outcome == :pending
  remove_turn(edit @turns, edit @requests, taken)
  edit recheck = @rechecks[taken.position]
  recheck.attempts += 1
  if fault is none {
    recheck.outcome = :passed
    return
  }

  recheck.last_fault = fault
  if recheck.attempts == @retry.max_attempts {
    recheck.outcome = :failed
    return
  }

  due = now + @retry.delay_after(recheck.attempts)
  @turns.push(Turn { position: taken.position, due }, comes_first)
}

// Puts off this turn, whose attempt was interrupted and ended at `now`.
pub fn Schedule.postpone(edit self, taken: Turn, now: MonotonicTime) {
  proved require @has_turn(taken)

  spec position = taken.position

  // The report stays as it was, and so does the doubling, which goes by its count of attempts.
  claim @retry == old @retry and @rechecks == old @rechecks

  claim @requests == (old @requests).filter(turn => turn != taken)

  // The probe waits the shortest delay, and every other probe keeps its turn.
  claim @is_due_at(position, now + min(@retry.first_delay, @retry.max_delay))
  claim every turn in @turns.items() { turn.position == position or (old @turns).items().has(turn) }

  // It can't hold up a probe that was already due, unless the clock has run out.
  claim if now < MonotonicTime.distant_future() {
    every postponed in @turns.items() {
      every other in @turns.items() {
        if postponed.position == position and other.due <= now { other.due < postponed.due }
      }
    }
  }

  // A request can take it past just the probes that weren't already due.
  claim if now + min(@retry.first_delay, @retry.max_delay) < MonotonicTime.distant_future() {
    every postponed in @turns.items() {
      every other in @turns.items() {
        if postponed.position == position { @stays_behind(postponed, other) == (other.due <= now) }
      }
    }
  }

  prove @turns.items().count(turn => turn.position == position) >= 1
  prove @rechecks[position].outcome == :pending
  remove_turn(edit @turns, edit @requests, taken)
  due = now + @retry.interruption_wait()
  @turns.push(Turn { position: taken.position, due, was_interrupted: true }, comes_first)
}

// Removes a turn, and uses up any request for it. The earliest turn is quick to remove, and any
// other takes a pass over them all.
fn remove_turn(edit turns: Heap<Turn>, edit requests: List<Turn>, taken: Turn) {
  proved require is_heap(turns.items(), comes_first) and turns.items().has(taken)
  proved require turns.items().count(turn => turn.position == taken.position) == 1

  claim is_heap(turns.items(), comes_first)
  claim is_permutation(turns.items() + [taken], (old turns).items())
  claim every turn in turns.items() { turn.position != taken.position }
  claim requests == (old requests).filter(turn => turn != taken)

  requests.retain(turn => turn != taken)
  if turns.peek() == taken {
    turns.pop(comes_first)
  } else {
    turns.retain(turn => turn != taken, comes_first)
  }
}

fn comes_first(a: Turn, b: Turn) -> Bool {
  a.due < b.due or (a.due == b.due and a.position < b.position)
}

pub spec fn Schedule.has_turn(self, turn: Turn) -> Bool { @turns.items().has(turn) }

// A request neither shortens a wait, nor takes an interrupted probe past one that was already due.
spec fn Schedule.may_start(self, turn: Turn, now: MonotonicTime) -> Bool {
  turn.due <= now and every other in @turns.items() { not @stays_behind(turn, other) }
}

spec fn Schedule.stays_behind(self, turn: Turn, other: Turn) -> Bool {
  turn.was_interrupted and turn.due - other.due >= min(@retry.first_delay, @retry.max_delay)
}

pub spec fn Schedule.is_due_at(self, position: Int, time: MonotonicTime) -> Bool {
  every turn in @turns.items() { turn.position != position or turn.due == time }
}

// If this probe has a turn coming, that has just these two marks.
pub spec fn Schedule.is_marked(
  self,
  position: Int,
  was_interrupted: Bool,
  is_requested: Bool,
) -> Bool {
  every turn in @turns.items() {
    turn.position != position
      or (turn.was_interrupted == was_interrupted and @requests.has(turn) == is_requested)
  }
}

// The requested turns, with the latest last.
pub spec fn Schedule.requested(self) -> [Turn] { @requests }

pub spec fn Schedule.total_attempts(self) -> Int { @rechecks.sum(recheck => recheck.attempts) }

// A probe is only given up on once it has had every attempt, and it never gets more.
pub spec fn is_within_limit(recheck: Recheck, retry: Retry) -> Bool {
  match recheck.outcome {
    :pending => 0 <= recheck.attempts < retry.max_attempts
    :passed => 1 <= recheck.attempts <= retry.max_attempts
    :failed => recheck.attempts == retry.max_attempts and recheck.last_fault is not none
  }
}

// However long a station is shut down, no wait is shortened and no probe overtakes another, unless
// the clock would run out.
pub proof fn resuming_keeps_every_turn(
  schedule: Schedule,
  saved_at: MonotonicTime,
  resumed_at: MonotonicTime,
) {
  spec resumed = Schedule(schedule.lines_at(saved_at), schedule.retry, resumed_at)

  claim resumed.rechecks == schedule.rechecks
  claim every was in schedule.turns.items() {
    every turn in resumed.turns.items() {
      if turn.position == was.position
          and MonotonicTime.distant_past() < turn.due < MonotonicTime.distant_future() {
        turn.due - resumed_at == was.due - saved_at
      }
    }
  }

  // The same probes were interrupted, the same ones are requested, and in the same order.
  claim every was in schedule.turns.items() {
    every turn in resumed.turns.items() {
      if turn.position == was.position {
        turn.was_interrupted == was.was_interrupted
          and resumed.requests.has(turn) == schedule.requests.has(was)
      }
    }
  }

  claim every j, later in resumed.requests {
    every earlier in resumed.requests[..j] {
      every a, was_earlier in schedule.requests {
        every b, was_later in schedule.requests {
          if was_earlier.position == earlier.position and was_later.position == later.position {
            a < b
          }
        }
      }
    }
  }
}
