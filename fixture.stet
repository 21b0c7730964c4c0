// A fixture's probes, and the pads that they land on.

import idmap { ManyToMany, NamedIdMap }

import ./revision { Pad, Revision }

pub type ProbeError = duplicate_probe(Text) | unknown_pad(Text)

ProbeError is Shown {
  fn text(self) -> Text {
    match self {
      :duplicate_probe(probe) => "the fixture already has a probe named {probe}"
      :unknown_pad(pad) => "the board has no pad named {pad}"
    }
  }
}

type Probe { name: Text }

// The probes that were built for one revision of a board. A probe may land on several pads, and
// several probes may share a pad, as in a four-wire measurement.
pub type Fixture {
  pub readonly board: Revision,
  probes: NamedIdMap<Text, Probe>,
  contacts: ManyToMany<Probe, Pad, ()>,
}
  claim @contacts.joins(@probes.by_id, @board.pads.by_id)

// Returns a fixture for this board, with no probes yet.
pub fn Fixture.new(take board: Revision) -> Fixture {
  claim identical(result.board, board)
  claim every probe: Text { not result.has_probe(probe) }

  Fixture { board, probes: NamedIdMap.new(), contacts: ManyToMany.new() }
}

pub fn Fixture.has_probe(self, probe: Str) -> Bool { @probes.find(probe) is not none }

pub fn Fixture.lands_on(self, probe: Str, pad: Str) -> Bool {
  @probes.find(probe) is some(probe_id)
    and @board.pads.find(pad) is some(pad_id)
    and @contacts.has(probe_id, pad_id)
}

// Adds a probe that lands on the named pads. A pad that isn't on the board is refused, since a
// misspelled one would never be seen to move.
pub fn Fixture.add_probe(edit self, probe: Str, pads: [Text]) fails ProbeError {
  claim fails == ((old self).has_probe(probe) or pads.any(pad => not (old @board).has(pad)))
  claim if fails { identical(self, old self) }
  claim identical(@board, old @board)
  claim if succeeds { @has_probe(probe) }
  claim if succeeds {
    every pad: Text { @lands_on(probe, pad) == pads.has(pad) }
  }

  claim every other: Text {
    every pad: Text {
      other == probe or @lands_on(other, pad) == (old self).lands_on(other, pad)
    }
  }

  pad_ids = pads.map(pad => @board.pads.find(pad) else fail ProbeError.unknown_pad(pad))
  id = @probes.add(probe, Probe { name: probe }) else fail ProbeError.duplicate_probe(probe)
  for pad_id in pad_ids { _ = @contacts.add(id, pad_id, ()) }
}
