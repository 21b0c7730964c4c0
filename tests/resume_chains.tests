// Resumes a queue over and over, beside a plain model that keeps whole fixtures and revisions.

import recheck { AffectedProbe, Fault, Fixture, Pad, Queue, Recheck, Retry, Revision }

// Each pad is built near 0, so that the places in a revision are often just inside or outside the
// tolerance, both from there and from each other.
const tolerance = 1

type Number = Int where 0 <= it < 3
type Coordinate = Int where 0 <= it <= 4
type Pads = List<Number> where it.size <= 3

// One thing that happens to the station. The queue is saved before each, and resumed after it.
type Event =
  | shift(Number, Coordinate, Coordinate)
  | nudge(Number)
  | remove(Number)
  | rebuild(Number)
  | rewire(Number, Pads)
  | unplug(Number)
  | repair(Number)
  | press(Bool)

// The x that each pad was built at, each probe's pads in the order added, and the revision.
data Station { built: [Int; 3], probes: List<(Text, Pads)>, revised: [(Int, Int)?; 3] }

fn Station.apply(edit self, event: Event) {
  match event {
    :shift(pad, x, y) => @revised[pad] = (x, y)
    :nudge(pad) => @revised[pad] = @revised[pad].map(((x, y)) => (x + 1, y))
    :remove(pad) => @revised[pad] = none
    :rebuild(pad) => @built[pad] = 1 - @built[pad]
    :rewire(probe, pads) => {
      @probes.retain(((name, _)) => name != "P{probe}")
      @probes.push(("P{probe}", pads))
    }
    :unplug(probe) => @probes.retain(((name, _)) => name != "P{probe}")
    :repair(_) | :press(_) => {}
  }
}

fn Station.fixture(self) -> Fixture {
  var fixture = Fixture(Revision(List.filled_by(3, n => Pad { name: "{n}", x: @built[n], y: 0 })))
  for (name, pads) in @probes { fixture.add_probe(name, pads.map(pad => "{pad}")) }
  fixture
}

fn Station.revision(self) -> Revision {
  var pads = List<Pad>()
  for n, place in @revised {
    if place is some((x, y)) { pads.push(Pad { name: "{n}", x, y }) }
  }

  Revision(pads)
}

fn Station.pads_of(self, probe: Str) -> Set<Int> {
  (_, pads) = @probes.first_where(((name, _)) => name == probe) else panic("no such probe")
  Set.of(pads.map(pad => Int(pad)))
}

// `station` is as it was on the line's revision.
data ModelLine { line: Recheck, station: Station }

fn ModelLine.still_stands(self, now: Station) -> Bool {
  pads = now.pads_of(@line.probe)
  pads == @station.pads_of(@line.probe)
    and pads.all(
      pad => @station.built[pad] == now.built[pad]
        and is_near(@station.revised[pad], now.revised[pad])
        and (@station.counts_as_moved(pad) or not now.counts_as_moved(pad))
    )
}

fn Station.counts_as_moved(self, pad: Int) -> Bool {
  @revised[pad] is not none and not is_near((@built[pad], 0), @revised[pad])
}

fn is_near(a: (Int, Int)?, b: (Int, Int)?) -> Bool {
  (ax, ay) = a else return b is none
  (bx, by) = b else return false
  max((ax - bx).abs(), (ay - by).abs()) <= tolerance
}

fn resumed(
  saved: [ModelLine],
  queued: [AffectedProbe],
  station: Station,
  repaired: [Text],
) -> List<ModelLine> {
  queued.map(probe => {
    if saved.first_where(was => was.line.probe == probe.name) is some(was)
        and was.still_stands(station)
        and not repaired.has(probe.name) {
      return if was.line.outcome == :pending { ModelLine { ..was, station } } else { was }
    }

    ModelLine {
      line: Recheck { probe: probe.name, outcome: :pending, attempts: 0, last_fault: none },
      station,
    }
  })
}

fn answer(is_good: Bool) fails Fault {
  if not is_good { fail :busy }
}

test "lines are carried over just when a plain model says" (events: List<Event>, attempts: Number) {
  // A run is shorter than the delay, so it may leave a probe pending after an attempt.
  retry = Retry { first_delay: 1500ms, max_attempts: 1 + attempts }
  var station = Station {
    built: [0, 0, 0],
    probes: [("P0", [0]), ("P1", [0, 1]), ("P2", [2, 1])],
    revised: [(2, 0), (0, 0), none],
  }

  var record = recheck.session(
    () => Queue(station.fixture(), station.revision(), tolerance, _ => () => answer(true), retry)
      .save()
  )
  var model = resumed([], station.fixture().affected_by(station.revision(), tolerance), station, [])

  // What each probe's handler was told, in the last queue in which the probe was pending.
  var last_told = Map<Text, AffectedProbe>()

  for event in events {
    station.apply(event)
    (fixture, revised) = (station.fixture(), station.revision())
    queued = fixture.affected_by(revised, tolerance)
    repaired =
      queued.map(probe => probe.name).filter(name => event is :repair(n) and name == "P{n}")
    model = resumed(model, queued, station, repaired)
    is_good = event == :press(true)

    recheck.session(() => {
      var told = List<AffectedProbe>()
      var queue = Queue.resume(record, fixture, revised, probe => {
        told.push(probe)
        () => answer(is_good)
      }, repaired)

      // Whatever the model says, a pass covers every pad that now counts as moved or removed.
      for position, probe in told {
        outcome = queue.report()[position].outcome
        if outcome == :pending { last_told[probe.name] = probe }
        if outcome == :passed {
          checked = last_told.get(probe.name) else panic("a probe is pending before it passes")
          expect probe.moved.all(pad => checked.moved.has(pad))
          expect probe.removed.all(pad => checked.removed.has(pad))
        }
      }

      expect told == queued and queue.report() == model.map(entry => entry.line)

      // tests/timeline.tests checks what a run does, so here the model just takes its lines.
      if event is :press(_) { queue.run(1s) }
      for position, line in queue.report() { model[position].line = line }
      record = queue.save()
    })
  }
}
