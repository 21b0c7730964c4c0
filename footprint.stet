// Where a probe's pads were when it was checked, and whether that check still stands.

import ./fixture { AffectedProbe, Fixture }
import ./revision { Pad, Place, Revision, Tolerance, has_moved, was_moved }

// One pad's place on the fixture's own board, and its place in a revision that still has it.
pub data Site { built: Place, revised: Place? }

// The site of each pad that a probe lands on, by the pad's name.
pub type Footprint = Map<Text, Site>

pub fn of(fixture: Fixture, probe: Str, revised: Revision) -> Footprint {
  proved require fixture.has_probe(probe)

  claim describes(result, fixture, probe, revised)

  Map.of(
    fixture.pads_of(probe),
    pad => (pad.name, Site { built: pad.place(), revised: revised.pad(pad.name)?.place() }),
  )
}

// Whether a check that was made on `before` still covers `after`. Both have to have the same pads,
// built at the same places. None may have moved, gone or come back since, or have come to count as
// moved from where it was built, which even the smallest shift can do.
pub fn still_covers(before: Footprint, after: Footprint, tolerance: Tolerance) -> Bool {
  claim result == every pad: Text {
    before.has(pad) == after.has(pad)
      and if before.get(pad) is some(was) and after.get(pad) is some(now) {
        was.built == now.built and was.stands_for(now.revised, tolerance)
      }
  }

  after.all((pad, _) => before.has(pad))
    and before.all(
      (pad, was) => after.get(pad) is some(now) and site_still_covers(was, now, tolerance)
    )
}

fn site_still_covers(before: Site, after: Site, tolerance: Tolerance) -> Bool {
  before.built == after.built and match (before.revised, after.revised) {
    (some(was), some(now)) => {
      // A handler is only told of the pads that count as moved, so it may not have checked others.
      is_newly_moved =
        has_moved(after.built, now, tolerance) and not has_moved(before.built, was, tolerance)
      not has_moved(was, now, tolerance) and not is_newly_moved
    }
    (none, none) => true
    (some(_), none) | (none, some(_)) => false
  }
}

// It has just the pads that the probe lands on, at their true places on the board and in `revised`.
pub spec fn describes(pads: Footprint, fixture: Fixture, probe: Str, revised: Revision) -> Bool {
  still_fits(pads, fixture, probe, revised, 0)
}

// The same, except that each pad may since have shifted as `stands_for` allows.
pub spec fn still_fits(
  pads: Footprint,
  fixture: Fixture,
  probe: Str,
  revised: Revision,
  tolerance: Int,
) -> Bool {
  every pad: Text {
    pads.has(pad) == fixture.lands_on(probe, pad)
      and if pads.get(pad) is some(site) {
        place_of(pad, fixture.board) == site.built
          and site.stands_for(place_of(pad, revised), tolerance)
      }
  }
}

// The pad is within the tolerance of where it was, and only counts as moved now if it did then.
spec fn Site.stands_for(self, now: Place?, tolerance: Int) -> Bool {
  is_near(@revised, now, tolerance)
    and (is_near(@built, now, tolerance) or not is_near(@built, @revised, tolerance))
}

// Each pad that this probe's handler is told has moved is one that the footprint shows as moved.
pub spec fn shows_every_moved_pad(pads: Footprint, told: AffectedProbe, tolerance: Int) -> Bool {
  opaque

  every pad in told.moved { shows_as_moved(pads, pad, tolerance) }
}

// The converse: the handler is told of each pad that the footprint shows as moved.
pub spec fn shows_no_other_pad(pads: Footprint, told: AffectedProbe, tolerance: Int) -> Bool {
  opaque

  every pad: Text {
    if shows_as_moved(pads, pad, tolerance) { told.moved.has(pad) }
  }
}

// Whether this pad counted as moved from the fixture's own board when the footprint was taken.
spec fn shows_as_moved(pads: Footprint, pad: Str, tolerance: Int) -> Bool {
  pads.get(pad) is some(site)
    and site.revised is not none
    and not is_near(site.built, site.revised, tolerance)
}

spec fn place_of(name: Str, revision: Revision) -> Place? {
  if revision.pad(name) is some(pad) { Place { x: pad.x, y: pad.y } } else { none }
}

spec fn is_near(before: Place?, after: Place?, tolerance: Int) -> Bool {
  if before is some(a) and after is some(b) {
    -tolerance <= a.x - b.x <= tolerance and -tolerance <= a.y - b.y <= tolerance
  } else {
    before is none and after is none
  }
}

// A footprint that was taken on one fixture and revision stands in for them, by the rule for
// carrying a line over.
pub proof fn a_footprint_fits_only_unchanged_pads(
  pads: Footprint,
  probe: Text,
  fixture: Fixture,
  revised: Revision,
  later_fixture: Fixture,
  later_revised: Revision,
  tolerance: Tolerance,
) {
  require describes(pads, fixture, probe, revised)
  claim still_fits(pads, later_fixture, probe, later_revised, tolerance) == every pad: Text {
    fixture.lands_on(probe, pad) == later_fixture.lands_on(probe, pad)
      and if fixture.lands_on(probe, pad) {
        fixture.board.pad(pad) == later_fixture.board.pad(pad)
          and revised.has(pad) == later_revised.has(pad)
          and not was_moved(pad, revised, later_revised, tolerance)
          and if was_moved(pad, later_fixture.board, later_revised, tolerance) {
            was_moved(pad, fixture.board, revised, tolerance)
          }
      }
  }
}

// A footprint that still fits leaves out no pad that a handler would now be told has moved.
pub proof fn agrees_with_the_handler(
  pads: Footprint,
  told: AffectedProbe,
  fixture: Fixture,
  revised: Revision,
  tolerance: Tolerance,
) {
  require fixture.lists_its_changed_pads(told, revised, tolerance)
  require still_fits(pads, fixture, told.name, revised, tolerance)
  claim shows_every_moved_pad(pads, told, tolerance)
  claim if describes(pads, fixture, told.name, revised) {
    shows_no_other_pad(pads, told, tolerance)
  }
}
