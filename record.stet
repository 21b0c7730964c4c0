// The text that a queue's progress is saved as. It's one line: a marker, a seal and then JSON.

import crc
import json { Json }
import time { Seconds }

import ./fixture { AffectedProbe, Fixture }
import ./footprint { Footprint }
import ./outcome { Fault, Outcome, Recheck }
import ./retry { Count, Retry }
import ./revision { Revision, Tolerance }
import ./schedule { ScheduledLine }

const marker = "recheck-record "

// not_queued holds the name of a probe that was said to be repaired.
pub type ResumeError = not_a_record | damaged | not_queued(Text)

ResumeError is Shown {
  fn text(self) -> Text {
    match self {
      :not_a_record => "the text isn't the record of a recheck"
      :damaged => "the record was cut short or damaged"
      :not_queued(probe) => "the probe {probe} is named as repaired, but isn't queued"
    }
  }
}

// A ScheduledLine as a record holds it: filed under the probe's name, and with its pads on the
// line's own revision. A record from before there were requests has neither of the last two fields.
pub data SavedLine {
  outcome: Outcome,
  attempts: Int,
  last_fault: Fault?,
  wait: Seconds,
  pads: Footprint,
  was_interrupted: Bool? = none,
  request: Int? = none,
}

// Anyone can work out a seal, so the reader also tests what's inside one against these claims.
pub type Record {
  pub readonly tolerance: Tolerance,
  first_delay: Seconds,
  max_delay: Seconds,
  max_attempts: Count,
  pub readonly lines: Map<Text, SavedLine>,
}
  claim @first_delay > 0s and @max_delay > 0s
  claim every _, line in @lines { line.is_possible(@max_attempts) }

Record is Json { is_saved = true }

pub fn SavedLine.new(scheduled: ScheduledLine, pads: Footprint) -> SavedLine {
  Recheck { outcome, attempts, last_fault, .. } = scheduled.recheck
  ScheduledLine { wait, was_interrupted, request, .. } = scheduled
  SavedLine { outcome, attempts, last_fault, wait, pads, was_interrupted, request }
}

pub fn SavedLine.to_scheduled(self, probe: Str, retry: Retry) -> ScheduledLine {
  recheck = Recheck { probe, outcome: @outcome, attempts: @attempts, last_fault: @last_fault }

  // Where the record doesn't say, a probe counts as interrupted unless its wait rules that out.
  was_interrupted = @was_interrupted else (@wait <= retry.interruption_wait())
  ScheduledLine { recheck, wait: @wait, was_interrupted, request: @request }
}

pub fn SavedLine.is_possible(self, max_attempts: Int) -> Bool {
  match @outcome {
    :pending => 0 <= @attempts < max_attempts
    :passed => 1 <= @attempts <= max_attempts
    :failed => @attempts == max_attempts and @last_fault is not none
  }
}

pub fn Record.new(tolerance: Tolerance, retry: Retry, take lines: Map<Text, SavedLine>) -> Record {
  proved require every _, line in lines { line.is_possible(retry.max_attempts) }

  Retry { first_delay, max_delay, max_attempts } = retry
  Record { tolerance, first_delay, max_delay, max_attempts, lines }
}

pub fn Record.retry(self) -> Retry {
  Retry { first_delay: @first_delay, max_delay: @max_delay, max_attempts: @max_attempts }
}

// Returns the line that each queued probe resumes with.
pub fn Record.resumed_lines(
  self,
  probes: [AffectedProbe],
  fixture: Fixture,
  revised: Revision,
  repaired: [Text],
) -> List<SavedLine> {
  proved require every probe in probes { fixture.has_probe(probe.name) }

  claim result.size == probes.size
  claim every at, probe in probes {
    @resumes_as(result[at], probe.name, fixture, revised, repaired.has(probe.name))
      and result[at].is_possible(@retry().max_attempts)
  }

  repairs = Set.of(repaired)
  probes.map(probe => @resumed_line(probe.name, fixture, revised, repairs.has(probe.name)))
}

fn Record.resumed_line(
  self,
  probe: Str,
  fixture: Fixture,
  revised: Revision,
  is_repaired: Bool,
) -> SavedLine {
  proved require fixture.has_probe(probe)

  claim @resumes_as(result, probe, fixture, revised, is_repaired)
  claim result.is_possible(@retry().max_attempts)

  pads = footprint.of(fixture, probe, revised)
  if not is_repaired
      and @lines.get(probe) is some(line)
      and footprint.still_covers(line.pads, pads, @tolerance) {
    // A line keeps the revision that it passed or failed on, so that small shifts add up.
    return if line.outcome == :pending { SavedLine { ..line, pads } } else { line }
  }

  // A request stands until the probe's next attempt, even if that's now a first one.
  SavedLine { ..SavedLine(schedule.untried(probe), pads), request: @lines.get(probe)?.request }
}

pub fn Record.encode(self) -> Text { sealed(json.encode(self)) }

pub fn Record.decode(text: Str) -> Record fails ResumeError {
  json.decode_saved<Record>(unsealed(text)) catch json.Error(_) { fail :damaged }
}

fn sealed(body: Str) -> Text { "{marker}{seal_of(body)} {body}" }

fn unsealed(text: Str) -> Str fails ResumeError {
  (seal, rest) = (text.strip_prefix(marker) else fail :not_a_record).cut(' ')
  body = (rest else fail :damaged).trim_end()
  if seal != seal_of(body) { fail :damaged }
  body
}

// The size shows any cut, and the checksum shows any changed character that leaves the size alone.
fn seal_of(body: Str) -> Text { "{body.size}:{crc.crc64(0, body).hex(16)}" }

pub spec fn SavedLine.shows(self, recheck: Recheck) -> Bool {
  @outcome == recheck.outcome
    and @attempts == recheck.attempts
    and @last_fault == recheck.last_fault
}

// A record from before there were requests doesn't say which probes were interrupted. One that was
// must stay behind those that were already due, so any that could have been is treated that way. It
// can't have been if it has longer to wait than an interruption gives.
pub spec fn SavedLine.may_have_been_interrupted(self, retry: Retry) -> Bool {
  @was_interrupted else (@wait <= min(retry.first_delay, retry.max_delay))
}

// The rule for resuming: a probe's line is carried over exactly, or else it starts afresh.
pub spec fn Record.resumes_as(
  self,
  line: SavedLine,
  probe: Str,
  fixture: Fixture,
  revised: Revision,
  is_repaired: Bool,
) -> Bool {
  is_on_this_revision = footprint.describes(line.pads, fixture, probe, revised)
  line.request == @lines.get(probe)?.request
    and if not is_repaired
        and @lines.get(probe) is some(saved)
        and footprint.still_fits(saved.pads, fixture, probe, revised, @tolerance) {
          line.outcome == saved.outcome
            and line.attempts == saved.attempts
            and line.last_fault == saved.last_fault
            and line.wait == saved.wait
            and line.was_interrupted == saved.was_interrupted
            and if saved.outcome == :pending {
              is_on_this_revision
            } else {
              identical(line.pads, saved.pads)
            }
        } else {
          line.outcome == :pending
            and line.attempts == 0
            and line.last_fault is none
            and line.wait == 0s
            and line.was_interrupted == false
            and is_on_this_revision
        }
}

// The JSON loses nothing, whatever a name or a fault holds. The seal around it is only tested.
pub fn the_json_reads_back(record: Record) -> Bool {
  claim succeeds and result

  json.decode_saved<Record>(json.encode(record)) == record
}
