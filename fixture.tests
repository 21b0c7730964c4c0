fn board() -> Revision {
  Revision([
    Pad { name: "A", x: 0, y: 0 },
    Pad { name: "B", x: 1000, y: 0 },
    Pad { name: "C", x: 2000, y: 0 },
  ])
}

test "a probe may have several pads, and a pad several probes" {
  var fixture = Fixture(board())
  fixture.add_probe("P1", ["A", "B"])
  fixture.add_probe("P2", ["B"])
  expect fixture.lands_on("P1", "A") and fixture.lands_on("P1", "B") and fixture.lands_on("P2", "B")
  expect not fixture.lands_on("P2", "A") and not fixture.lands_on("P3", "A")
}

test "a probe with an unknown pad is refused whole" {
  var fixture = Fixture(board())
  expect fixture.add_probe("P1", ["A", "a"]) fails :unknown_pad("a")
  expect not fixture.has_probe("P1")
  expect "{ProbeError.unknown_pad("a")}" == "the board has no pad named a"
}

test "a probe's name can't be used twice" {
  var fixture = Fixture(board())
  fixture.add_probe("P1", ["A"])
  expect fixture.add_probe("P1", ["B"]) fails :duplicate_probe("P1")
  expect fixture.lands_on("P1", "A") and not fixture.lands_on("P1", "B")
  expect "{ProbeError.duplicate_probe("P1")}" == "the fixture already has a probe named P1"
}

test "only the probes on moved or removed pads are affected" {
  var fixture = Fixture(board())
  fixture.add_probe("on all", ["A", "B", "C"])
  fixture.add_probe("on A", ["A"])
  fixture.add_probe("on B twice", ["B", "B"])
  fixture.add_probe("spare", [])
  fixture.add_probe("on C", ["C"])
  revised = Revision([
    Pad { name: "A", x: 50, y: -50 },
    Pad { name: "B", x: 1000, y: 51 },
    Pad { name: "D", x: 2000, y: 0 },
  ])

  expect fixture.affected_by(revised, 50) == [
    AffectedProbe { name: "on all", moved: ["B"], removed: ["C"] },
    AffectedProbe { name: "on B twice", moved: ["B"], removed: [] },
    AffectedProbe { name: "on C", moved: [], removed: ["C"] },
  ]
  expect fixture.affected_by(board(), 0).is_empty()
}

// With so few pads and such small shifts, probes often share pads and meet the tolerance exactly.
type PadNumber = Int where 0 <= it < 3
type Shift = Int where -3 <= it <= 3
type Fate = shifted(Shift, Shift) | removed

test "the affected probes match a plain search" (
  fates: [Fate; 3],
  probes: List<List<PadNumber>>,
  allowed: Shift,
) {
  tolerance = allowed.abs()
  var before = List<Pad>(), after = List<Pad>()
  for n, fate in fates {
    before.push(Pad { name: "{n}", x: 10 * n, y: -n })
    if fate is :shifted(dx, dy) {
      after.insert(0, Pad { name: "{n}", x: 10 * n + dx, y: dy - n })
    }
  }

  var fixture = Fixture(Revision(before)), expected = List<AffectedProbe>()
  for n, pads in probes {
    fixture.add_probe("P{n}", pads.map(pad => "{pad}"))
    var probe = AffectedProbe { name: "P{n}", moved: [], removed: [] }
    for pad in pads {
      match fates[pad] {
        :removed => _ = probe.removed.push_unique("{pad}")
        :shifted(dx, dy) => if max(dx.abs(), dy.abs()) > tolerance {
          _ = probe.moved.push_unique("{pad}")
        }
      }
    }

    if probe.moved.size + probe.removed.size > 0 { expected.push(probe) }
  }

  expect fixture.affected_by(Revision(after), tolerance) == expected
}
