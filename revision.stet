// A board revision's pads, and what changed between two revisions.

import idmap { Id, NamedIdMap }

// A pad is known by its name from one revision to the next. x and y are in whole micrometers.
pub data Pad { name: Text, x: Int, y: Int }

pub data Place { x: Int, y: Int }

internal fn Pad.place(self) -> Place { Place { x: @x, y: @y } }

// How far a pad may shift along each axis, in micrometers, without counting as moved.
pub type Tolerance = Int where it >= 0

pub data DuplicatePad { pad: Text }

DuplicatePad is Shown {
  fn text(self) -> Text { "the pad {@pad} is listed twice" }
}

// The pads of one revision of a board.
pub type Revision { internal readonly pads: NamedIdMap<Text, Pad> }
  claim is_filed_by_name(@pads)

// The names of the pads that differ between two revisions.
pub data Changes { moved: Set<Text>, removed: Set<Text>, added: Set<Text> }

// Refuses a name that's listed twice, since there'd be no telling which of the two had moved.
pub fn Revision.new(pads: [Pad]) -> Revision fails DuplicatePad {
  claim succeeds == every j in 0..pads.size {
    every i in 0..j { pads[i].name != pads[j].name }
  }

  claim if succeeds {
    every pad in pads { result.pad(pad.name) == pad }
  }

  claim if succeeds {
    every name: Text { result.has(name) == pads.any(pad => pad.name == name) }
  }

  var named = NamedIdMap<Text, Pad>.new()
  for at, pad in pads {
    invariant is_filed_by_name(named)
    invariant every done in pads[..at] {
      named.find(done.name) is some(id) and named.at(id) == done
    }

    invariant every name: Text {
      if named.find(name) is not none {
        any i in 0..at { pads[i].name == name }
      }
    }

    if named.add(pad.name, pad) is none { fail DuplicatePad { pad: pad.name } }
  }

  Revision { pads: named }
}

pub fn Revision.pad(self, name: Str) -> read Pad? { @pads.at(try @pads.find(name)) }

pub fn Revision.has(self, name: Str) -> Bool { @pads.find(name) is not none }

// Says which pads `revised` moves, removes and adds.
pub fn Revision.compare(self, revised: Revision, tolerance: Tolerance) -> Changes {
  claim every name: Text {
    result.moved.has(name) == was_moved(name, self, revised, tolerance)
  }

  claim every name: Text {
    result.removed.has(name) == (@has(name) and not revised.has(name))
  }

  claim every name: Text {
    result.added.has(name) == (revised.has(name) and not @has(name))
  }

  Changes {
    moved: @names_where(
      pad => revised.pad(pad.name) is some(now) and has_moved(pad.place(), now.place(), tolerance)
    ),
    removed: @names_where(pad => not revised.has(pad.name)),
    added: revised.names_where(pad => not @has(pad.name)),
  }
}

fn Revision.names_where(self, matches: pure fn(Pad) -> Bool) -> Set<Text> {
  claim every name: Text {
    result.has(name) == (@pad(name) is some(pad) and matches(pad))
  }

  var names = Set<Text>()
  ids = @pads.by_id.ids()
  for at, id in ids {
    invariant every name: Text {
      names.has(name)
        == (@pads.find(name) is some(found) and ids[..at].has(found) and matches(@pads.at(found)))
    }

    pad = @pads.at(id)
    if matches(pad) { names.add(pad.name) }
  }

  names
}

pub fn has_moved(before: Place, after: Place, tolerance: Tolerance) -> Bool {
  distance(before.x, after.x) > tolerance or distance(before.y, after.y) > tolerance
}

// The distance between two Ints may not fit in one.
fn distance(a: Int, b: Int) -> i128 { i128(max(a, b)) - i128(min(a, b)) }

// The spec's rule for a moved pad.
pub spec fn was_moved(name: Str, before: Revision, after: Revision, tolerance: Int) -> Bool {
  before.pad(name) is some(a)
    and after.pad(name) is some(b)
    and not (-tolerance <= a.x - b.x <= tolerance and -tolerance <= a.y - b.y <= tolerance)
}

// Each pad is found by its own name, and by no other.
spec fn is_filed_by_name(pads: NamedIdMap<Text, Pad>) -> Bool {
  (every id: Id<Pad> {
    if pads.get(id) is some(pad) { pads.find(pad.name) == id }
  })
    and every name: Text {
      if pads.find(name) is some(id) { pads.at(id).name == name }
    }
}

pub proof fn direction_does_not_matter(a: Revision, b: Revision, tolerance: Tolerance) {
  claim a.compare(b, tolerance).moved == b.compare(a, tolerance).moved
  claim a.compare(b, tolerance).removed == b.compare(a, tolerance).added
}

// Nobody is sent to recheck a board that didn't change.
pub proof fn a_revision_matches_itself(board: Revision, tolerance: Tolerance) {
  spec changes = board.compare(board, tolerance)

  claim changes.moved.is_empty() and changes.removed.is_empty() and changes.added.is_empty()
}
