import ./revision { Pad }

// Returns a revision with pad A at these coordinates, if any, and with pad B.
fn revision_with(a: (Int, Int)?) -> Revision {
  var pads: List<Pad> = [Pad { name: "B", x: 1000, y: 0 }]
  if a is some((x, y)) { pads.push(Pad { name: "A", x, y }) }
  Revision(pads)
}

fn footprint_on(
  pads: [Text],
  built: (Int, Int) = (0, 0),
  revised: (Int, Int)? = none,
) -> Footprint {
  var fixture = Fixture(revision_with(built))
  fixture.add_probe("P1", pads)

  // `stet test` prints a MAY PANIC note here, from trying a name that the fixture doesn't have.
  // It's harmless: callers can't reach `of`, and each of our own calls is proved to pass a real
  // probe.
  of(fixture, "P1", revision_with(revised))
}

fn survives_revision(before: (Int, Int)?, after: (Int, Int)?) -> Bool {
  still_covers(
    footprint_on(["A", "B"], revised: before),
    footprint_on(["A", "B"], revised: after),
    50,
  )
}

test survives_revision {
  (200, 0), (250, -50)                       => true
  (200, 0), (251, 0)                         => false
  (200, 0), (200, -51)                       => false
  (Int.min_value(), 0), (Int.max_value(), 0) => false
  (40, 0), (50, -50)                         => true
  (40, 0), (51, 0)                           => false
  (0, -50), (0, -51)                         => false
  (80, 0), (40, 0)                           => true
  (51, 40), (40, 51)                         => true
  (0, 0), none                               => false
  none, (0, 0)                               => false
  none, none                                 => true
}

fn survives_rewiring(before: List<Text>, after: List<Text>) -> Bool {
  still_covers(footprint_on(before), footprint_on(after), 50)
}

test survives_rewiring {
  ["A", "B"], ["B", "A"] => true
  ["A"], ["A", "A"]      => true
  ["A"], ["A", "B"]      => false
  ["A", "B"], ["A"]      => false
  ["A"], ["B"]           => false
}

test "the tolerance doesn't apply to the fixture's own board" {
  rebuilt = footprint_on(["A"], built: each((1, 0), (0, -1)))
  expect not still_covers(footprint_on(["A"]), rebuilt, 50)
}
