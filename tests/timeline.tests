// Runs a queue beside a plain model of NOTES.md's rules, and compares when each attempt starts.

import recheck { Fault, Fixture, Pad, Queue, Recheck, RequestError, Retry, Revision }
import sim
import tasks

// Times are a few ticks, so that attempts, retries and limits often fall at the same moment.
const tick = 20ms

type Ticks = Int where 0 <= it <= 6
type DelayTicks = Int where 1 <= it <= 6
type MaxAttempts = Int where 1 <= it <= 4
type Reading = good | poor | busy | silent

// How long one call of a handler takes, what it finds, and how long it needs to lift the probe if
// its wait is cut short.
data Visit { length: Ticks, reading: Reading, lift: Ticks = 0 }
type Script = List<Visit> where it.size <= 5
type Scripts = List<Script> where it.size <= 4

// Whether each probe is repaired while the station is shut down.
type Repairs = [Bool; 4]

// There may be fewer probes than this, so some requests are for one that isn't queued.
type Number = Int where 0 <= it < 4

type Step =
  | request_first(Number)
  | run_for(Ticks)
  | run_until_canceled(Ticks)
  | idle(Ticks)
  | shut_down(Ticks, Repairs)
  | run_to_end

type Steps = List<Step> where it.size <= 12

data Start { probe: Int, at: Duration }

table fault_of(reading: Reading) -> Fault? {
  :good   => none
  :poor   => :poor_contact(900)
  :busy   => :busy
  :silent => :other("no answer")
}

// A probe passes once its script runs out.
fn next_visit(scripts: Scripts, starts: [Start], probe: Int) -> Visit {
  scripts[probe].get(starts.count(start => start.probe == probe))
    else Visit { length: 1, reading: :good }
}

// This isn't fake_bench.tests' bench, since the model needs each visit to have its own length.
port Bench {
  begin(probe: Int) -> Visit
}

shared type FakeBench { scripts: Scripts, opened: MonotonicTime, starts: List<Start> = [] }

FakeBench is Bench {
  fn begin(edit self, probe: Int) -> Visit {
    visit = next_visit(@scripts, @starts, probe)
    @starts.push(Start { probe, at: Clock.monotonic() - @opened })
    visit
  }
}

fn check_contact(probe: Str) fails Fault {
  visit = Bench.begin(probe.to_int() else panic("a probe is named by its number"))
  if tasks.sleep(visit.length * tick) is not :woke {
    as_cleanup(() => _ = tasks.sleep(visit.lift * tick))
  }

  if fault_of(visit.reading) is some(fault) { fail fault }
}

// If its last attempt was interrupted, `behind` has the probes that were already due then, and
// haven't had their turn since.
data ModelProbe {
  line: Recheck,
  due: Duration,
  delay: Duration,
  interrupted_at: Duration? = none,
  behind: List<Int> = [],
}

type Model {
  scripts: Scripts,
  retry: Retry,
  probes: List<ModelProbe>,
  now: Duration = 0s,
  starts: List<Start> = [],
  latest_requests: List<Int> = [],
}

fn Model.new(scripts: Scripts, retry: Retry) -> Model {
  Model { scripts, retry, probes: List.filled_by(scripts.size, n => fresh_probe(n, retry, 0s)) }
}

fn fresh_probe(n: Int, retry: Retry, due: Duration) -> ModelProbe {
  line = Recheck { probe: "{n}", outcome: :pending, attempts: 0, last_fault: none }
  ModelProbe { line, due, delay: retry.first_delay }
}

// No time passes for a probe that's carried over.
fn Model.shut_down(edit self, time: Duration, repairs: Repairs) {
  @now += time
  for n, edit probe in @probes {
    if repairs[n] { probe = fresh_probe(n, @retry, @now) } else { probe.due += time }
    probe.interrupted_at = probe.interrupted_at.map(at => at + time)
  }

  // A repaired probe falls due now, so it was only already due if no time has passed.
  for n in 0..@probes.size {
    if not repairs[n] { continue }
    for edit probe in @probes {
      probe.behind.retain(other => other != n)
      if probe.interrupted_at == @now { probe.behind.push(n) }
    }
  }
}

fn Model.request_first(edit self, n: Int) -> RequestError? {
  probe = @probes.get(n) else return :not_queued("{n}")
  if probe.line.outcome == :passed { return :already_passed("{n}") }
  if probe.line.outcome == :failed { return :already_failed("{n}") }
  @latest_requests.insert(0, n)
  none
}

fn Model.pending(self) -> List<Int> {
  List.filled_by(@probes.size, n => n).filter(n => @probes[n].line.outcome == :pending)
}

fn Model.run(edit self, time_limit: Duration = forever, cancel_after: Duration = forever) {
  canceled_at = @now + cancel_after
  stop_at = min(@now + time_limit, canceled_at)
  while @now < stop_at {
    earliest = @pending().min_by(n => (@probes[n].due, n)) else return
    first = @latest_requests.first_where(n => @probes[n].due <= @now and @probes[n].behind == [])
      else earliest
    if @probes[first].due > @now {
      @now = min(@probes[first].due, stop_at)
    } else {
      @attempt(first, canceled_at)
    }
  }
}

fn Model.attempt(edit self, n: Int, canceled_at: Duration) {
  visit = next_visit(@scripts, @starts, n)
  @starts.push(Start { probe: n, at: @now })
  @latest_requests.retain(other => other != n)
  for edit probe in @probes { probe.behind.retain(other => other != n) }
  @now += visit.length * tick
  is_cut_short = @now > canceled_at
  if is_cut_short { @now = canceled_at + visit.lift * tick }

  already_due = @pending().filter(other => other != n and @probes[other].due <= @now)
  edit probe = @probes[n]
  probe.interrupted_at = none
  if is_cut_short and visit.reading != :good {
    probe.interrupted_at = @now
    probe.behind = already_due
    probe.due = @now + min(@retry.first_delay, @retry.max_delay)
    return
  }

  probe.line.attempts += 1
  if visit.reading == :good {
    probe.line.outcome = :passed
    return
  }

  probe.line.last_fault = fault_of(visit.reading)
  if probe.line.attempts == @retry.max_attempts { probe.line.outcome = :failed }
  probe.due = @now + min(probe.delay, @retry.max_delay)
  probe.delay = probe.delay * 2
}

fn refusal(edit queue: Queue, probe: Str) -> RequestError? {
  queue.request_first(probe) catch error { return error }
  none
}

test "every attempt starts just when a plain model says" (
  scripts: Scripts,
  steps: Steps,
  first_delay: DelayTicks,
  max_delay: DelayTicks,
  max_attempts: MaxAttempts,
) with Bench = FakeBench { scripts, opened: Clock.monotonic() } {
  sim.set_max_delay(0ms)
  retry = Retry { first_delay: first_delay * tick, max_delay: max_delay * tick, max_attempts }
  var fixture = Fixture(Revision([Pad { name: "gone", x: 0, y: 0 }]))
  for n in 0..scripts.size { fixture.add_probe("{n}", ["gone"]) }
  var model = Model(scripts, retry)

  recheck.session(() => {
    var queue = Queue(fixture, Revision([]), 0, probe => () => check_contact(probe.name), retry)
    for at, step in steps + [Step.run_to_end] {
      match step {
        :request_first(n) => expect refusal(edit queue, "{n}") == model.request_first(n)
        :run_for(ticks) => {
          queue.run(ticks * tick)
          model.run(time_limit: ticks * tick)
        }
        :run_until_canceled(ticks) => {
          // Each cancel comes later in its tick than anything before it, so that it never races.
          cancel_after = ticks * tick + (at + 1) * 1ms - model.now % tick
          _ = tasks.within(cancel_after, () => queue.run())
          model.run(cancel_after: cancel_after)
        }
        :idle(ticks) => {
          _ = tasks.sleep(ticks * tick)
          model.now += ticks * tick
        }
        :shut_down(ticks, repairs) => {
          record = queue.save()
          _ = tasks.sleep(ticks * tick)
          repaired = List.filled_by(scripts.size, n => n).filter(n => repairs[n]).map(n => "{n}")
          queue = Queue.resume(
            record,
            fixture,
            Revision([]),
            probe => () => check_contact(probe.name),
            repaired,
          )
          model.shut_down(ticks * tick, repairs)
        }
        :run_to_end => {
          queue.run()
          model.run()
        }
      }

      _ = queue.save()  // This changes nothing.
      expect Bench.starts == model.starts
      expect queue.report() == model.probes.map(probe => probe.line)
      expect Clock.monotonic() - Bench.opened == model.now
    }

    expect queue.is_done()
  })
}
