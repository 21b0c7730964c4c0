// A fixture's probes, the pads that they land on, and which of them a revision affects.

import idmap { Id, ManyToMany, NamedIdMap }

import ./revision { Pad, Revision, Tolerance, was_moved }

pub type ProbeError = duplicate_probe(Text) | unknown_pad(Text)

ProbeError is Shown {
  fn text(self) -> Text {
    match self {
      :duplicate_probe(probe) => "the fixture already has a probe named {probe}"
      :unknown_pad(pad) => "the board has no pad named {pad}"
    }
  }
}

type Probe { name: Text }

// A probe that has to be rechecked, with those of its pads that are the reason.
pub data AffectedProbe { name: Text, moved: List<Text>, removed: List<Text> }

// The probes that were built for one revision of a board. A probe may land on several pads, and
// several probes may share a pad, as in a four-wire measurement.
pub type Fixture {
  pub readonly board: Revision,
  probes: NamedIdMap<Text, Probe>,
  contacts: ManyToMany<Probe, Pad, ()>,
}
  claim @contacts.joins(@probes.by_id, @board.pads.by_id)
  claim every id: Id<Probe> {
    if @probes.get(id) is some(probe) { @probes.find(probe.name) == id }
  }
  claim every name: Text {
    if @probes.find(name) is some(id) { @probes.at(id).name == name }
  }

// Returns a fixture for this board, with no probes yet.
pub fn Fixture.new(take board: Revision) -> Fixture {
  claim identical(result.board, board)
  claim every probe: Text { not result.has_probe(probe) }

  Fixture { board, probes: NamedIdMap.new(), contacts: ManyToMany.new() }
}

pub fn Fixture.has_probe(self, probe: Str) -> Bool { @probes.find(probe) is not none }

pub fn Fixture.lands_on(self, probe: Str, pad: Str) -> Bool {
  @probes.find(probe) is some(probe_id)
    and @board.pads.find(pad) is some(pad_id)
    and @contacts.has(probe_id, pad_id)
}

// Returns the pads that a probe lands on, as they are on the fixture's own board.
internal fn Fixture.pads_of(self, probe: Str) -> List<Pad> {
  proved require @has_probe(probe)

  claim every pad in result { @lands_on(probe, pad.name) and @board.pad(pad.name) == pad }
  claim every name: Text {
    if @lands_on(probe, name) { result.any(pad => pad.name == name) }
  }

  id = @probes.find(probe) else panic("the fixture has this probe")
  @contacts.rights_of(id).map(pad_id => @board.pads.at(pad_id))
}

// Adds a probe that lands on the named pads. A pad that isn't on the board is refused, since a
// misspelled one would never be seen to move.
pub fn Fixture.add_probe(edit self, probe: Str, pads: [Text]) fails ProbeError {
  claim fails == ((old self).has_probe(probe) or pads.any(pad => not (old @board).has(pad)))
  claim if fails { identical(self, old self) }
  claim identical(@board, old @board)
  claim if succeeds { @has_probe(probe) }
  claim every other: Text {
    other == probe or @has_probe(other) == (old self).has_probe(other)
  }

  claim if succeeds {
    every pad: Text { @lands_on(probe, pad) == pads.has(pad) }
  }

  claim every other: Text {
    every pad: Text {
      other == probe or @lands_on(other, pad) == (old self).lands_on(other, pad)
    }
  }

  pad_ids = pads.map(pad => @board.pads.find(pad) else fail ProbeError.unknown_pad(pad))
  id = @probes.add(probe, Probe { name: probe }) else fail ProbeError.duplicate_probe(probe)
  for pad_id in pad_ids { _ = @contacts.add(id, pad_id, ()) }
}

// Returns the probes with a pad that `revised` moves or removes, in the order they were added.
pub fn Fixture.affected_by(self, revised: Revision, tolerance: Tolerance) -> List<AffectedProbe> {
  claim every name: Text {
    result.any(probe => probe.name == name) == @is_affected(name, revised, tolerance)
  }

  claim every j in 0..result.size {
    every i in 0..j { result[i].name != result[j].name }
  }

  claim every probe in result { @lists_its_changed_pads(probe, revised, tolerance) }
  claim every probe in result { @has_probe(probe.name) }

  changes = @board.compare(revised, tolerance)
  var affected = List<AffectedProbe>()
  ids = @probes.by_id.ids()
  for at, id in ids {
    invariant every probe in affected {
      @probes.find(probe.name) is some(found) and ids[..at].has(found)
    }

    invariant every probe in affected { @is_affected(probe.name, revised, tolerance) }
    invariant every probe in affected { @lists_its_changed_pads(probe, revised, tolerance) }
    invariant every done in ids[..at] {
      if @is_affected(@probes.at(done).name, revised, tolerance) {
        affected.any(probe => probe.name == @probes.at(done).name)
      }
    }

    invariant every j in 0..affected.size {
      every i in 0..j { affected[i].name != affected[j].name }
    }

    name = @probes.at(id).name
    moved = @pads_among(id, changes.moved)
    removed = @pads_among(id, changes.removed)
    prove @is_affected(name, revised, tolerance) == (moved.size > 0 or removed.size > 0)
    if moved.size > 0 or removed.size > 0 { affected.push(AffectedProbe { name, moved, removed }) }
  }

  affected
}

// Returns those of a probe's pads whose names are in `names`.
fn Fixture.pads_among(self, probe: Id<Probe>, names: Set<Text>) -> List<Text> {
  require @probes.has(probe)
  claim every pad in result { names.has(pad) and @lands_on(@probes.at(probe).name, pad) }
  claim every pad: Text {
    if names.has(pad) and @lands_on(@probes.at(probe).name, pad) { result.has(pad) }
  }

  @contacts.rights_of(probe).map(id => @board.pads.at(id).name).filter(pad => names.has(pad))
}

// The spec's rule for queueing a probe: one of its pads moved or was removed.
pub spec fn Fixture.is_affected(self, probe: Str, revised: Revision, tolerance: Int) -> Bool {
  any pad: Text {
    @lands_on(probe, pad) and (not revised.has(pad) or was_moved(pad, @board, revised, tolerance))
  }
}

// Of the pads that the probe lands on, it lists just those that moved, and just those that are
// gone.
pub spec fn Fixture.lists_its_changed_pads(
  self,
  probe: AffectedProbe,
  revised: Revision,
  tolerance: Int,
) -> Bool {
  every pad: Text {
    probe.moved.has(pad)
        == (@lands_on(probe.name, pad) and was_moved(pad, @board, revised, tolerance))
      and probe.removed.has(pad) == (@lands_on(probe.name, pad) and not revised.has(pad))
  }
}
