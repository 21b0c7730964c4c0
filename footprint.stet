// Where a probe's pads were when it was checked, and whether that check still stands.

import ./fixture { Fixture }
import ./revision { Place, Revision, Tolerance, has_moved }

// One pad's place on the fixture's own board, and its place in a revision that still has it.
pub data Site { built: Place, revised: Place? }

// The site of each pad that a probe lands on, by the pad's name.
pub type Footprint = Map<Text, Site>

pub fn of(fixture: Fixture, probe: Str, revised: Revision) -> Footprint {
  require fixture.has_probe(probe)

  Map.of(
    fixture.pads_of(probe),
    pad => (pad.name, Site { built: pad.place(), revised: revised.pad(pad.name)?.place() }),
  )
}

// Whether both have the same pads, built at the same places, and none has moved, gone or come back.
pub fn is_unchanged(before: Footprint, after: Footprint, tolerance: Tolerance) -> Bool {
  after.all((pad, _) => before.has(pad))
    and before.all((pad, was) => after.get(pad) is some(now) and stayed_put(was, now, tolerance))
}

fn stayed_put(before: Site, after: Site, tolerance: Tolerance) -> Bool {
  before.built == after.built and match (before.revised, after.revised) {
    (some(was), some(now)) => not has_moved(was, now, tolerance)
    (none, none) => true
    (some(_), none) | (none, some(_)) => false
  }
}
