// Why an attempt fails, and how a probe's recheck stands.

import json { Json }

// What a handler fails with. poor_contact holds the resistance that was measured, in milliohms, and
// other is for anything else, such as a meter that didn't answer. Each uses up an attempt.
pub type Fault = poor_contact(Int) | busy | other(Text)

// A record holds a fault's parts, since its text wouldn't tell `busy` from an `other`.
Fault is Json

Fault is Shown {
  fn text(self) -> Text {
    match self {
      :poor_contact(milliohms) => "poor contact, {milliohms} milliohms"
      :busy => "the fixture was busy"
      :other(reason) => reason
    }
  }
}

pub type Outcome = passed | failed | pending

// One line of a report, as callers see it. Inside the package, a ScheduledLine adds the probe's
// next turn, and a SavedLine adds its pads too. A probe that passed on a retry keeps its
// last_fault, since a contact that only works sometimes is worth a look.
pub data Recheck { probe: Text, outcome: Outcome, attempts: Int, last_fault: Fault? }

Recheck is Shown {
  fn text(self) -> Text {
    claim is_one_line(result)

    line = "{@probe}: {@outcome.name} after {@attempts.with_noun("attempt", "attempts")}"
    on_one_line(if @last_fault is some(fault) { "{line} (last fault: {fault})" } else { line })
  }
}

// Escapes control characters and line separators, so that text from a meter can't pass for another
// probe's line. A backslash is left alone, so this can't be undone.
fn on_one_line(text: Str) -> Text {
  claim is_one_line(result)

  // Most lines need no escapes, and this is quicker than the loop.
  if text.char_list().all(c => c is ' '..='~') { return text }

  var shown = ""
  for c in text.chars { shown.add(visible_form(c)) }
  shown
}

fn visible_form(c: Char) -> Text {
  claim is_one_line(result)

  match c {
    '\n' => `\n`
    '\r' => `\r`
    '\t' => `\t`
    '\u{0}'..='\u{1f}' | '\u{7f}'..='\u{9f}' | '\u{2028}' | '\u{2029}' => "\\u\{{Int(c).hex(1)}}"
    else => "{c}"
  }
}

// It has no control character, line separator or paragraph separator.
spec fn is_one_line(text: Str) -> Bool {
  every code in utf8_chars(text) {
    code > 0x1f and not (0x7f <= code <= 0x9f) and code != 0x2028 and code != 0x2029
  }
}
