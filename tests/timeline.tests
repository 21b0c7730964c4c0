// Runs a queue beside a plain model of NOTES.md's rules, and compares when each attempt starts.

import recheck { Fault, Fixture, Pad, Queue, Recheck, Retry, Revision }
import sim
import tasks

// Times are a few ticks, so that attempts, retries and limits often fall at the same moment.
const tick = 10ms

type Ticks = Int where 0 <= it <= 6
type DelayTicks = Int where 1 <= it <= 6
type MaxAttempts = Int where 1 <= it <= 4
type Reading = good | poor | busy | silent

// How long one call of a handler takes, what it finds, and how long it needs to lift the probe if
// its wait is cut short.
data Visit { length: Ticks, reading: Reading, lift: Ticks = 0 }
type Script = List<Visit> where it.size <= 5
type Scripts = List<Script> where it.size <= 4

// Whether each probe is repaired while the station is shut down.
type Repairs = [Bool; 4]

type Step =
  | run_for(Ticks)
  | run_until_canceled(Ticks)
  | idle(Ticks)
  | shut_down(Ticks, Repairs)
  | run_to_end

type Steps = List<Step> where it.size <= 8

data Start { probe: Int, at: Duration }

table fault_of(reading: Reading) -> Fault? {
  :good   => none
  :poor   => :poor_contact(900)
  :busy   => :busy
  :silent => :other("no answer")
}

// A probe passes once its script runs out.
fn next_visit(scripts: Scripts, starts: [Start], probe: Int) -> Visit {
  scripts[probe].get(starts.count(start => start.probe == probe))
    else Visit { length: 1, reading: :good }
}

port Bench {
  begin(probe: Int) -> Visit
}

shared type FakeBench { scripts: Scripts, opened: MonotonicTime, starts: List<Start> = [] }

FakeBench is Bench {
  fn begin(edit self, probe: Int) -> Visit {
    visit = next_visit(@scripts, @starts, probe)
    @starts.push(Start { probe, at: Clock.monotonic() - @opened })
    visit
  }
}

fn check_contact(probe: Str) fails Fault {
  visit = Bench.begin(probe.to_int() else panic("a probe is named by its number"))
  if tasks.sleep(visit.length * tick) is not :woke {
    as_cleanup(() => _ = tasks.sleep(visit.lift * tick))
  }

  if fault_of(visit.reading) is some(fault) { fail fault }
}

data ModelProbe { line: Recheck, due: Duration, delay: Duration }

type Model {
  scripts: Scripts,
  retry: Retry,
  probes: List<ModelProbe>,
  now: Duration = 0s,
  starts: List<Start> = [],
}

fn Model.new(scripts: Scripts, retry: Retry) -> Model {
  Model { scripts, retry, probes: List.filled_by(scripts.size, n => fresh_probe(n, retry, 0s)) }
}

fn fresh_probe(n: Int, retry: Retry, due: Duration) -> ModelProbe {
  line = Recheck { probe: "{n}", outcome: :pending, attempts: 0, last_fault: none }
  ModelProbe { line, due, delay: retry.first_delay }
}

// No time passes for a probe that's carried over.
fn Model.shut_down(edit self, time: Duration, repairs: Repairs) {
  @now += time
  for n in 0..@probes.size {
    if repairs[n] { @probes[n] = fresh_probe(n, @retry, @now) } else { @probes[n].due += time }
  }
}

fn Model.run(edit self, time_limit: Duration = forever, cancel_after: Duration = forever) {
  canceled_at = @now + cancel_after
  stop_at = min(@now + time_limit, canceled_at)
  while @now < stop_at {
    pending = List.filled_by(@probes.size, n => n).filter(n => @probes[n].line.outcome == :pending)
    first = pending.min_by(n => (@probes[n].due, n)) else return
    if @probes[first].due > @now {
      @now = min(@probes[first].due, stop_at)
    } else {
      @attempt(first, canceled_at)
    }
  }
}

fn Model.attempt(edit self, n: Int, canceled_at: Duration) {
  visit = next_visit(@scripts, @starts, n)
  @starts.push(Start { probe: n, at: @now })
  @now += visit.length * tick
  is_cut_short = @now > canceled_at
  if is_cut_short { @now = canceled_at + visit.lift * tick }

  edit probe = @probes[n]
  if is_cut_short and visit.reading != :good {
    probe.due = @now + min(@retry.first_delay, @retry.max_delay)
    return
  }

  probe.line.attempts += 1
  if visit.reading == :good {
    probe.line.outcome = :passed
    return
  }

  probe.line.last_fault = fault_of(visit.reading)
  if probe.line.attempts == @retry.max_attempts { probe.line.outcome = :failed }
  probe.due = @now + min(probe.delay, @retry.max_delay)
  probe.delay = probe.delay * 2
}

test "every attempt starts just when a plain model says" (
  scripts: Scripts,
  steps: Steps,
  first_delay: DelayTicks,
  max_delay: DelayTicks,
  max_attempts: MaxAttempts,
) with Bench = FakeBench { scripts, opened: Clock.monotonic() } {
  sim.set_max_delay(0ms)
  retry = Retry { first_delay: first_delay * tick, max_delay: max_delay * tick, max_attempts }
  var fixture = Fixture(Revision([Pad { name: "gone", x: 0, y: 0 }]))
  for n in 0..scripts.size { fixture.add_probe("{n}", ["gone"]) }
  var model = Model(scripts, retry)

  recheck.session(() => {
    var queue = Queue(fixture, Revision([]), 0, probe => () => check_contact(probe.name), retry)
    for at, step in steps + [Step.run_to_end] {
      match step {
        :run_for(ticks) => {
          queue.run(ticks * tick)
          model.run(time_limit: ticks * tick)
        }
        :run_until_canceled(ticks) => {
          // Each cancel comes later in its tick than anything before it, so that it never races.
          cancel_after = ticks * tick + (at + 1) * 1ms - model.now % tick
          _ = tasks.within(cancel_after, () => queue.run())
          model.run(cancel_after: cancel_after)
        }
        :idle(ticks) => {
          _ = tasks.sleep(ticks * tick)
          model.now += ticks * tick
        }
        :shut_down(ticks, repairs) => {
          record = queue.save()
          _ = tasks.sleep(ticks * tick)
          repaired = List.filled_by(scripts.size, n => n).filter(n => repairs[n]).map(n => "{n}")
          queue = Queue.resume(
            record,
            fixture,
            Revision([]),
            probe => () => check_contact(probe.name),
            repaired,
          )
          model.shut_down(ticks * tick, repairs)
        }
        :run_to_end => {
          queue.run()
          model.run()
        }
      }

      _ = queue.save()  // This changes nothing.
      expect Bench.starts == model.starts
      expect queue.report() == model.probes.map(probe => probe.line)
      expect Clock.monotonic() - Bench.opened == model.now
    }

    expect queue.is_done()
  })
}
