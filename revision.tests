// Whether a pad at the origin counts as moved when it goes to (x, y).
fn moves_to(x: Int, y: Int, tolerance: Tolerance) -> Bool {
  before = Revision([Pad { name: "TP1", x: 0, y: 0 }])
  after = Revision([Pad { name: "TP1", x, y }])
  before.compare(after, tolerance).moved.has("TP1")
}

test moves_to {
  0, 0, 0     => false
  1, 0, 0     => true
  50, 0, 50   => false
  51, 0, 50   => true
  -51, 0, 50  => true
  0, 51, 50   => true
  0, -51, 50  => true
  50, -50, 50 => false
}

test "the farthest coordinates are compared without overflow" {
  left = Revision([Pad { name: "TP1", x: Int.min_value(), y: 0 }])
  right = Revision([Pad { name: "TP1", x: Int.max_value(), y: 0 }])
  expect left.compare(right, Int.max_value()).moved.has("TP1")
  expect right.compare(left, Int.max_value()).moved.has("TP1")
}

test "pads are matched by name, in whatever order they're listed" {
  a = Revision([
    Pad { name: "kept", x: 0, y: 0 },
    Pad { name: "shifted", x: 100, y: 0 },
    Pad { name: "old name", x: 200, y: 0 },
  ])
  b = Revision([
    Pad { name: "new name", x: 200, y: 0 },
    Pad { name: "shifted", x: 100, y: 90 },
    Pad { name: "kept", x: 0, y: 0 },
  ])

  forward = a.compare(b, 50)
  expect forward.moved.keys() == ["shifted"]
  expect forward.removed.keys() == ["old name"] and forward.added.keys() == ["new name"]
  expect b.compare(a, 50) == Changes { ..forward, removed: forward.added, added: forward.removed }
}

test "a revision may have no pads" {
  changes = Revision([Pad { name: "TP1", x: 0, y: 0 }]).compare(Revision([]), 0)
  expect changes == Changes { moved: Set(), removed: Set.of(["TP1"]), added: Set() }
}

test "a name that's listed twice is refused" {
  pads = [Pad { name: "TP1", x: 0, y: 0 }, Pad { name: "TP1", x: 9, y: 9 }]
  expect Revision(pads) fails DuplicatePad { pad: "TP1" }
  expect "{DuplicatePad { pad: "TP1" }}" == "the pad TP1 is listed twice"
}
