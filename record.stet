// The text that a queue's progress is saved as. It's one line: a marker, a seal and then JSON.

import crc
import json { Json }
import time { Seconds }

import ./footprint { Footprint }
import ./outcome { Fault, Outcome }
import ./retry { Count, Retry }
import ./revision { Tolerance }

const marker = "recheck-record "

pub type ResumeError = not_a_record | damaged

ResumeError is Shown {
  fn text(self) -> Text {
    match self {
      :not_a_record => "the text isn't the record of a recheck"
      :damaged => "the record was cut short or damaged"
    }
  }
}

// One queued probe. `wait` is as in a Standing, and `pads` is for the line's own revision.
pub data Line {
  outcome: Outcome,
  attempts: Int,
  last_fault: Fault?,
  wait: Seconds,
  pads: Footprint,
}

pub data Record {
  tolerance: Tolerance,
  first_delay: Seconds,
  max_delay: Seconds,
  max_attempts: Count,
  lines: Map<Text, Line>,
}
  where first_delay > 0s
    and max_delay > 0s
    and lines.all((_, line) => line.is_possible(max_attempts))

Record is Json { is_saved = true }

// Anyone can work out a seal, so what's inside one still has to be checked.
fn Line.is_possible(self, max_attempts: Int) -> Bool {
  match @outcome {
    :pending => 0 <= @attempts < max_attempts
    :passed => 1 <= @attempts <= max_attempts
    :failed => @attempts == max_attempts and @last_fault is not none
  }
}

pub fn Record.retry(self) -> Retry {
  Retry { first_delay: @first_delay, max_delay: @max_delay, max_attempts: @max_attempts }
}

pub fn Record.encode(self) -> Text { sealed(json.encode(self)) }

pub fn Record.decode(text: Str) -> Record fails ResumeError {
  json.decode_saved<Record>(unsealed(text)) catch json.Error(_) { fail :damaged }
}

fn sealed(body: Str) -> Text { "{marker}{seal_of(body)} {body}" }

fn unsealed(text: Str) -> Str fails ResumeError {
  (seal, rest) = (text.strip_prefix(marker) else fail :not_a_record).cut(' ')
  body = (rest else fail :damaged).trim_end()
  if seal != seal_of(body) { fail :damaged }
  body
}

// The size shows any cut, and the checksum shows any changed character that leaves the size alone.
fn seal_of(body: Str) -> Text { "{body.size}:{crc.crc64(0, body).hex(16)}" }
