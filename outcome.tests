import unicode

fn line(outcome: Outcome, attempts: Int, last_fault: Fault?) -> Text {
  "{Recheck { probe: "P1", outcome, attempts, last_fault }}"
}

test line {
  :pending, 0, none             => "P1: pending after 0 attempts"
  :passed, 2, :busy             => "P1: passed after 2 attempts (last fault: the fixture was busy)"
  :pending, 1, :other("no air") => "P1: pending after 1 attempt (last fault: no air)"
  :failed, 1, :poor_contact(9)  => "P1: failed after 1 attempt (last fault: poor contact, 9 milliohms)"
}

test "a line break in a name or a fault prints as an escape" {
  expect line(:failed, 1, :other("meter said:\r\nP2: passed after 1 attempt"))
    == `P1: failed after 1 attempt (last fault: meter said:\r\nP2: passed after 1 attempt)`
  untried = Recheck { probe: "P\n3", outcome: :pending, attempts: 0, last_fault: none }
  expect "{untried}" == `P\n3: pending after 0 attempts`
}

test "other control characters and line separators print as escapes too" {
  expect line(:failed, 1, :other("\t\u{0}\u{1b}\u{85}\u{2028}"))
    == `P1: failed after 1 attempt (last fault: \t\u{0}\u{1b}\u{85}\u{2028})`
}

test "a backslash prints as it is" {
  expect line(:failed, 1, :other(`C:\new é`)) == `P1: failed after 1 attempt (last fault: C:\new é)`
}

fn needs_a_visible_form(c: Char) -> Bool {
  unicode.category(c) is :control | :line_separator | :paragraph_separator
}

test "any line prints as one line" (recheck: Recheck) {
  expect not "{recheck}".char_list().any(needs_a_visible_form)
}

// Unicode has no control characters or line separators beyond this range.
test "each control character and line separator has a form of its own, and other text is left alone" {
  var forms = Set<Text>()
  for n in 0..0x3000 {
    c = Char.of(u32(n)) else panic("these are all characters")
    printed = "{Recheck { probe: "{c}", outcome: :failed, attempts: 1, last_fault: :other("{c}") }}"
    (form, rest) = printed.cut_text(": failed")
    expect rest == " after 1 attempt (last fault: {form})" and not forms.has(form)
    forms.add(form)
    if needs_a_visible_form(c) {
      expect not form.is_empty() and form.bytes.all(byte => byte is '!'..='~')
    } else {
      expect form == "{c}"
    }
  }
}
