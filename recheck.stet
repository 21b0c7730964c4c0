// Rechecks the probes of a bed-of-nails fixture whose pads moved in a board revision.

pub module

must only panic explicitly

part run_terms

import runs
import tasks

import ./fixture
import ./footprint { Footprint }
import ./handler { StoredHandler }
import ./outcome
import ./record { Record, SavedLine }
import ./retry
import ./revision
import ./schedule { Schedule, ScheduledLine }
import ./timing { Lookout }

pub type Pad = revision.Pad
pub type Tolerance = revision.Tolerance
pub type Revision = revision.Revision
pub type Changes = revision.Changes
pub type DuplicatePad = revision.DuplicatePad

pub type Fixture = fixture.Fixture
pub type ProbeError = fixture.ProbeError
pub type AffectedProbe = fixture.AffectedProbe

pub type Retry = retry.Retry
pub type Delay = retry.Delay
pub type Count = retry.Count

pub type Fault = outcome.Fault
pub type Outcome = outcome.Outcome
pub type Recheck = outcome.Recheck

pub type RequestError = schedule.RequestError
pub type ResumeError = record.ResumeError

// Rechecks one probe, and returns if it passed. It may use its writer's ports, and wait.
pub type Handler = handler.Handler

// A stored handler for each affected probe. It can only be used inside `session`. It's unique,
// since a copy would run probes that the original had already settled.
pub unique type Queue {
  schedule: Schedule,
  handlers: List<StoredHandler>,
  tolerance: Tolerance,
  // Each probe's pads on the revision that it passed or failed on, or on this one if it's pending.
  footprints: List<Footprint>,
}
  claim @handlers.size == @schedule.rechecks.size and @footprints.size == @handlers.size
  claim every position, stored in @handlers {
    stored.made_for.name == @schedule.rechecks[position].probe
  }
  // No probe is queued twice.
  claim every j in 0..@handlers.size {
    every i in 0..j { @handlers[i].made_for.name != @handlers[j].made_for.name }
  }
  // A pending probe's footprint shows as moved just the pads that its handler is told of, and the
  // probe keeps it once it passes or fails. So no line stands for a moved pad that was left out.
  claim every position, stored in @handlers {
    footprint.shows_every_moved_pad(@footprints[position], stored.made_for, @tolerance)
      and if @schedule.rechecks[position].outcome == :pending {
        footprint.shows_no_other_pad(@footprints[position], stored.made_for, @tolerance)
      }
  }

// Runs `work`, which may make and run queues. Their handlers last until it returns, and use the
// providers that surround this call.
pub fn session<R: Owned, E>(work: scope fn() -> R fails E) -> R fails E { runs.keeping(work) }

// Queues a handler for each probe with a pad that `revised` moves or removes. `handler_for` is
// called once for each such probe, and no handler is called until `run`.
pub fn Queue.new(
  fixture: Fixture,
  revised: Revision,
  tolerance: Tolerance,
  handler_for: fn(AffectedProbe) -> Handler,
  retry: Retry = Retry {},
) -> Queue uses Clock {
  claim result.has_just_the_affected(fixture, revised, tolerance)
  claim every recheck in result.report() {
    recheck.outcome == :pending and recheck.attempts == 0 and recheck.last_fault is none
  }

  claim result.schedule.retry == retry and result.tolerance == tolerance
  claim every position, recheck in result.report() {
    footprint.describes(result.footprints[position], fixture, recheck.probe, revised)
  }

  claim result.is_for(fixture, revised)

  // The first attempts are due at once, and none is requested or counts as interrupted.
  claim last timing.now returned now and every position in 0..result.report().size {
    result.schedule.is_due_at(position, now)
      and result.schedule.is_marked(position, was_interrupted: false, is_requested: false)
  }

  // One handler is stored for each probe, whose pads are listed truly, and none is called yet.
  claim before StoredHandler.new(probe, _) {
    fixture.lists_its_changed_pads(probe, revised, tolerance)
  }

  claim StoredHandler.new.calls.size == result.report().size
  claim StoredHandler.call never called

  probes = fixture.affected_by(revised, tolerance)
  scheduled = probes.map(probe => schedule.untried(probe.name))
  footprints = probes.map(probe => footprint.of(fixture, probe.name, revised))
  Queue.assemble(fixture, revised, tolerance, retry, probes, scheduled, footprints, handler_for)
}

// Makes the queue that `new` would, with the record's tolerance and retry settings. A probe keeps
// its line from the record unless its pads have changed since then, or it's named in `repaired`.
pub fn Queue.resume(
  record: Str,
  fixture: Fixture,
  revised: Revision,
  handler_for: fn(AffectedProbe) -> Handler,
  repaired: [Text] = [],
) -> Queue fails ResumeError uses Clock {
  // A text that's refused never becomes a queue.
  claim before Queue.from_record(saved, _, _, _, _) {
    last Record.decode returned decoded and identical(decoded, saved)
  }

  Queue.from_record(Record.decode(record), fixture, revised, handler_for, repaired)
}

fn Queue.from_record(
  saved: Record,
  fixture: Fixture,
  revised: Revision,
  handler_for: fn(AffectedProbe) -> Handler,
  repaired: [Text],
) -> Queue fails ResumeError uses Clock {
  spec tolerance = saved.tolerance

  claim fails == repaired.any(name => not fixture.is_affected(name, revised, tolerance))
  claim if succeeds {
    result.tolerance == tolerance and result.schedule.retry == saved.retry()
  }

  // The record has no say in which probes are queued.
  claim if succeeds { result.has_just_the_affected(fixture, revised, tolerance) }
  claim StoredHandler.new.calls.size == if succeeds { result.report().size } else { 0 }
  claim StoredHandler.call never called

  // Each line is carried over or starts afresh, by the rule, and its wait counts from now.
  claim if succeeds {
    last timing.now returned now and every position, recheck in result.report() {
      any line: SavedLine {
        saved.resumes_as(line, recheck.probe, fixture, revised, repaired.has(recheck.probe))
          and result.stands_as(position, line, now)
      }
    }
  }

  claim if succeeds { result.has_requests_in_the_order_of(saved) }

  // A probe only counts as passed or failed if it did so on these pads, and they haven't changed.
  claim if succeeds {
    every recheck in result.report() {
      recheck.outcome == :pending
        or (saved.lines.get(recheck.probe) is some(line)
          and line.outcome == recheck.outcome
          and not repaired.has(recheck.probe)
          and footprint.still_fits(line.pads, fixture, recheck.probe, revised, tolerance))
    }
  }

  claim if succeeds { result.is_for(fixture, revised) }

  probes = fixture.affected_by(revised, saved.tolerance)
  check_repairs(repaired, probes)

  lines = saved.resumed_lines(probes, fixture, revised, repaired)
  retry = saved.retry()
  scheduled = List.filled_by(probes.size, at => lines[at].to_scheduled(probes[at].name, retry))
  footprints = lines.map(line => line.pads)
  Queue.assemble(
    fixture, revised, saved.tolerance, retry, probes, scheduled, footprints, handler_for,
  )
}

// Refuses the first of the repaired probes that isn't queued.
fn check_repairs(repaired: [Text], probes: [AffectedProbe]) fails ResumeError {
  queued = Set.of(probes.map(probe => probe.name))
  if repaired.first_where(name => not queued.has(name)) is some(name) { fail :not_queued(name) }
}

// Makes a queue of these probes, given each one's line and footprint in the same order. Only the
// proof looks at `fixture` and `revised`.
fn Queue.assemble(
  fixture: Fixture,
  revised: Revision,
  tolerance: Tolerance,
  retry: Retry,
  probes: [AffectedProbe],
  scheduled: [ScheduledLine],
  take footprints: List<Footprint>,
  handler_for: fn(AffectedProbe) -> Handler,
) -> Queue uses Clock {
  proved require scheduled.size == probes.size and footprints.size == probes.size
  proved require every j in 0..probes.size {
    every i in 0..j { probes[i].name != probes[j].name }
  }

  proved require every at, probe in probes {
    fixture.lists_its_changed_pads(probe, revised, tolerance)
      and scheduled[at].recheck.probe == probe.name
      and schedule.is_within_limit(scheduled[at].recheck, retry)
      and footprint.still_fits(footprints[at], fixture, probe.name, revised, tolerance)
      and if scheduled[at].recheck.outcome == :pending {
        footprint.describes(footprints[at], fixture, probe.name, revised)
      }
  }

  prove every at, probe in probes {
    footprint.shows_every_moved_pad(footprints[at], probe, tolerance)
      and if scheduled[at].recheck.outcome == :pending {
        footprint.shows_no_other_pad(footprints[at], probe, tolerance)
      }
  } by {
    footprint.agrees_with_the_handler(footprints[at], probe, fixture, revised, tolerance)
  }

  // The clock is read last, so that the time that all this takes doesn't come out of a wait.
  handlers = probes.map(probe => StoredHandler(probe, handler_for))
  Queue { schedule: Schedule(scheduled, retry, timing.now()), handlers, tolerance, footprints }
}

// Returns the queue's progress as one line of text, for `resume` to carry on from.
pub fn Queue.save(self) -> Text uses Clock {
  claim before Queue.record_at(_, now) { timing.now returned now }

  @record_at(timing.now()).encode()
}

fn Queue.record_at(self, now: MonotonicTime) -> Record {
  claim result.tolerance == @tolerance and result.retry() == @schedule.retry
  claim every name, _ in result.lines { @report().any(recheck => recheck.probe == name) }
  claim every position, recheck in @report() {
    result.lines.get(recheck.probe) is some(line)
      and line.was_interrupted is not none
      and @stands_as(position, line, now)
  }

  claim every number, turn in @schedule.requested() {
    result.lines.get(@report()[turn.position].probe)?.request == number
  }

  var lines = Map<Text, SavedLine>()
  for position, scheduled in @schedule.lines_at(now) {
    lines[scheduled.recheck.probe] = SavedLine(scheduled, @footprints[position])
  }

  Record(@tolerance, @schedule.retry, lines)
}

// Returns how each queued probe stands, in the order that they were added to the fixture.
pub fn Queue.report(self) -> [Recheck] { @schedule.rechecks }

// Whether every probe has passed or failed.
pub fn Queue.is_done(self) -> Bool {
  claim result == @report().all(recheck => recheck.outcome != :pending)

  @schedule.next() is none
}

// Asks for a pending probe's next attempt to go ahead of the others, even those that were asked for
// earlier. It doesn't shorten a wait, and it runs no handler.
pub fn Queue.request_first(edit self, probe: Str) fails RequestError {
  claim succeeds == @report().any(line => line.probe == probe and line.outcome == :pending)
  claim if fails { identical(self, old self) }
  claim @report() == (old self).report()
  claim identical(self, Queue { ..old self, schedule: @schedule })
  claim StoredHandler.call never called
  claim never panics

  // It makes this one request, and gives the schedule's own reason for a refusal.
  claim Schedule.request.calls.size == 1
  claim before Schedule.request(_, asked) { asked == probe }
  claim every Schedule.request(_, _) failed refusal { fails refusal }

  @schedule.request(probe)
}

// Calls the handlers one at a time, and sleeps when none is due. It returns once no probe is
// pending, the time limit has passed or its task is canceled, and a later call carries on from
// there. The time limit doesn't interrupt a handler, which may be in the middle of moving the
// fixture.
pub fn Queue.run(edit self, time_limit: Duration = forever) uses Clock, tasks {
  // What a run leaves alone
  // -----------------------
  // No probe joins or leaves the report, and one that has passed or failed stays as it was.
  claim follows_from(old @schedule.rechecks, @schedule.rechecks)
  claim @schedule.retry == old @schedule.retry
  claim @tolerance == old @tolerance and identical(@footprints, old @footprints)

  // A new schedule would forget each probe's wait, and a new request would bring back a used one.
  claim never uses Schedule.new except [StoredHandler.call]
  claim never uses Schedule.request except [StoredHandler.call]

  // Attempts
  // --------
  // Only `attempt` calls a handler, so the claims about its calls cover them all.
  claim never uses StoredHandler.call except [Queue.attempt]
  claim before Queue.attempt(_, position) { is_next_and_due(position) }

  // Each is counted once, for its own probe, before the next starts. Any delay runs from its end.
  claim before Queue.attempt(_, _) {
    Queue.attempt.calls.size == Schedule.count_attempt.calls.size
  }

  claim before Schedule.count_attempt(_, turn, fault, ended) {
    one_attempt_is_uncounted()
      and last_attempt_gave(turn.position, fault)
      and last_attempt_ended_at(ended)
  }

  claim @schedule.total_attempts()
    == (old @schedule).total_attempts() + Schedule.count_attempt.calls.size

  // The time limit
  // --------------
  // It has no other waits of its own, so the claims about the time limit and stops cover them all.
  // `self` lets off the handlers that the queue holds.
  claim never uses tasks except [timing.sleep, Lookout.may_carry_on, Lookout.is_canceled, self]
  claim before Queue.attempt(_, _) { has_time_left(time_limit) }
  claim before timing.sleep(time) { is_until_next_turn_or_limit(time, time_limit) }

  // It only leaves a probe pending at the time limit, or after a stop.
  claim @is_done()
    or (last timing.now returned now and now >= end_of(time_limit))
    or Lookout.may_carry_on returned false
    or Lookout.is_canceled returned true

  // Stops
  // -----
  claim before Queue.attempt(_, _) { no_stop_before_attempt() }

  // A pass is always counted, and a fault is unless a stop had arrived when its handler ended.
  claim after Queue.attempt returned none { Schedule.count_attempt called }
  claim after Queue.attempt returned some(_) {
    Schedule.count_attempt called or Lookout.is_canceled returned true
  }

  claim before Schedule.count_attempt(_, _, fault, _) { fault is none or no_stop_after_attempt() }

  // An interrupted probe is put off, once, so that it doesn't hold up the next run too. No other
  // is, so a stop that comes between attempts, or during a wait for one, changes no probe's turn.
  claim not Lookout.is_canceled returned true or last_attempt_is_put_off(@schedule)
  claim before Schedule.postpone(_, turn, _) {
    last_attempt_was_interrupted(turn.position) and Schedule.postpone never called
  }

  deadline = timing.now() + time_limit
  var lookout = Lookout()
  while @schedule.next() is some(earliest) and lookout.may_carry_on() {
    now = timing.now()
    if now >= deadline { return }
    if now < earliest.due {
      timing.sleep(min(earliest.due, deadline) - now)
      continue
    }

    turn = @schedule.requested_turn(now) else earliest
    fault = @attempt(turn.position)
    ended = timing.now()

    // A cancel breaks the handler's waits, so this fault may say nothing about the probe.
    if fault is not none and lookout.is_canceled() {
      @schedule.postpone(turn, ended)
      return
    }

    @schedule.count_attempt(turn, fault, ended)
  }
}

// This is the only call of a handler, so a probe that has passed or failed is never run again.
fn Queue.attempt(self, position: Size) -> Fault? {
  proved require position < @handlers.size and @report()[position].outcome == :pending

  // The caller has just checked its time limit and for a cancel, and a wait would make that stale.
  // `self` lets off the handlers that the queue holds, which may wait once they've started.
  claim never uses tasks except [self]

  // It calls this probe's own handler once, and returns what that gave.
  claim before StoredHandler.call(_, probe) { probe == @report()[position].probe }
  claim StoredHandler.call.calls.size == 1
  claim (result is none) == (StoredHandler.call returned _)
  claim every StoredHandler.call(_, _) failed fault { result == fault }

  @handlers[position].call(proof_only(@report()[position].probe)) catch fault { return fault }
  none
}

// It has just the probes that the revision affects, and each handler was told just its changed
// pads.
spec fn Queue.has_just_the_affected(
  self,
  fixture: Fixture,
  revised: Revision,
  tolerance: Int,
) -> Bool {
  (every name: Text {
    @report().any(recheck => recheck.probe == name) == fixture.is_affected(name, revised, tolerance)
  })
    and every stored in @handlers {
      fixture.lists_its_changed_pads(stored.made_for, revised, tolerance)
    }
}

// At this time, the probe at this position has just what the saved line says.
spec fn Queue.stands_as(self, position: Size, line: SavedLine, now: MonotonicTime) -> Bool {
  require position < @report().size

  line.shows(@report()[position])
    and identical(line.pads, @footprints[position])
    and @schedule.is_due_at(position, now + line.wait)
    and @schedule.is_marked(
      position,
      was_interrupted: line.may_have_been_interrupted(@schedule.retry),
      is_requested: line.request is not none,
    )
}

// Requests are in the order of their numbers in the record.
spec fn Queue.has_requests_in_the_order_of(self, saved: Record) -> Bool {
  every j, later in @schedule.requested() {
    every earlier in @schedule.requested()[..j] {
      saved.lines.get(@report()[earlier.position].probe)?.request is some(a)
        and saved.lines.get(@report()[later.position].probe)?.request is some(b)
        and a <= b
    }
  }
}

// Every line's pads still fit this fixture and revision, by the rule for carrying a line over.
spec fn Queue.is_for(self, fixture: Fixture, revised: Revision) -> Bool {
  every position, recheck in @report() {
    footprint.still_fits(@footprints[position], fixture, recheck.probe, revised, @tolerance)
  }
}

// No work is lost by saving and resuming, if nothing was changed or repaired.
internal proof fn an_unchanged_queue_keeps_its_lines(
  queue: Queue,
  fixture: Fixture,
  revised: Revision,
  now: MonotonicTime,
  position: Size,
  line: SavedLine,
) {
  require queue.is_for(fixture, revised) and position < queue.report().size

  spec recheck = queue.report()[position]

  claim if queue.record_at(now).resumes_as(line, recheck.probe, fixture, revised, false) {
    line.shows(recheck) and queue.schedule.is_due_at(position, now + line.wait)
  }
}
