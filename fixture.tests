fn board() -> Revision {
  Revision([
    Pad { name: "A", x: 0, y: 0 },
    Pad { name: "B", x: 1000, y: 0 },
    Pad { name: "C", x: 2000, y: 0 },
  ])
}

test "a probe may have several pads, and a pad several probes" {
  var fixture = Fixture(board())
  fixture.add_probe("P1", ["A", "B"])
  fixture.add_probe("P2", ["B"])
  expect fixture.lands_on("P1", "A") and fixture.lands_on("P1", "B") and fixture.lands_on("P2", "B")
  expect not fixture.lands_on("P2", "A") and not fixture.lands_on("P3", "A")
}

test "a probe with an unknown pad is refused whole" {
  var fixture = Fixture(board())
  expect fixture.add_probe("P1", ["A", "a"]) fails :unknown_pad("a")
  expect not fixture.has_probe("P1")
  expect "{ProbeError.unknown_pad("a")}" == "the board has no pad named a"
}

test "a probe's name can't be used twice" {
  var fixture = Fixture(board())
  fixture.add_probe("P1", ["A"])
  expect fixture.add_probe("P1", ["B"]) fails :duplicate_probe("P1")
  expect fixture.lands_on("P1", "A") and not fixture.lands_on("P1", "B")
  expect "{ProbeError.duplicate_probe("P1")}" == "the fixture already has a probe named P1"
}
