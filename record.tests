import ./footprint { Site }
import ./revision { Place }

fn sample() -> Record {
  pads: Footprint = Map.of_pairs([
    ("G", Site { built: Place { x: 1000, y: 0 }, revised: Place { x: 1200, y: -3 } }),
    ("R", Site { built: Place { x: 3000, y: 0 }, revised: none }),
  ])
  lines: Map<Text, SavedLine> = Map.of_pairs([
    ("P1", SavedLine { outcome: :passed, attempts: 1, last_fault: none, wait: 0s, pads }),
    (
      "P2",
      SavedLine {
        outcome: :failed,
        attempts: 2,
        last_fault: :poor_contact(900),
        wait: 0s,
        pads: Map(),
      },
    ),
    (
      "P3",
      SavedLine {
        outcome: :pending,
        attempts: 1,
        last_fault: :other("é \"\n"),
        wait: -1.5s,
        pads: Map(),
      },
    ),
    ("P4", SavedLine { outcome: :pending, attempts: 1, last_fault: :busy, wait: 1us, pads: Map() }),
  ])

  Record { tolerance: 50, first_delay: 1s, max_delay: 30s, max_attempts: 2, lines }
}

test "a record reads back, with or without white space at its end" {
  expect Record.decode(sample().encode() + each("", "\n", "\r\n", " \t ")) == sample()
}

test "names, faults, waits, places and requests come back exactly" (
  name: Text,
  last_fault: Fault?,
  wait: Duration,
  pads: Footprint,
  was_interrupted: Bool?,
  request: Int?,
) {
  line = SavedLine {
    outcome: :pending,
    attempts: 1,
    last_fault,
    wait,
    pads,
    was_interrupted,
    request,
  }

  record = Record { ..sample(), lines: Map.of_pairs([(name, line)]) }
  expect Record.decode(record.encode()) == record
  expect not record.encode().contains("\n")
}

test "the shortest and longest delays come back exactly" {
  record = Record { ..sample(), first_delay: each(1us, forever - 1us), max_delay: forever }
  expect Record.decode(record.encode()) == record
}

test "other texts aren't taken for records" {
  text = each("", " \n", "P2: passed after 1 attempt", `{"lines":{}}`)
  expect Record.decode(text) fails :not_a_record
}

test "anything else after a record is damage" {
  text = sample().encode()
  expect Record.decode(text + each("}", "\n.", text[..])) fails :damaged
}

test "a good seal doesn't get an impossible record in" {
  (good, bad) = each(
    (`"tolerance":50`, `"tolerance":-1`),
    (`"first_delay":1`, `"first_delay":0`),
    (`"max_delay":30`, `"max_delay":-30`),
    (`"max_attempts":2`, `"max_attempts":0`),
    (`"passed","attempts":1`, `"passed","attempts":0`),
    (`"passed","attempts":1`, `"passed","attempts":3`),
    (`"pending","attempts":1`, `"pending","attempts":-1`),
    (`"pending","attempts":1`, `"pending","attempts":2`),
    (`"failed","attempts":2`, `"failed","attempts":1`),
    (`"last_fault":{"poor_contact":900},`, ""),
    (`"wait":-1.5`, `"wait":1e99`),
    (`"P2"`, `"P1"`),
    (`"R"`, `"G"`),
    (`"revised"`, `"revized"`),
  )
  body = json.encode(sample())
  expect body.contains(good)
  expect Record.decode(sealed(body.replace(good, bad))) fails :damaged
}

// saved/ keeps track of the JSON, but not of the marker or the seal.
test "a record that the first release wrote still opens" {
  text = `recheck-record 494:e974120fb802512c {"tolerance":50,"first_delay":1,"max_delay":30,"max_attempts":2,"lines":{"P1":{"outcome":"passed","attempts":1,"wait":0,"pads":{"G":{"built":{"x":1000,"y":0},"revised":{"x":1200,"y":-3}},"R":{"built":{"x":3000,"y":0}}}},"P2":{"outcome":"failed","attempts":2,"last_fault":{"poor_contact":900},"wait":0,"pads":{}},"P3":{"outcome":"pending","attempts":1,"last_fault":{"other":"é \"\n"},"wait":-1.5,"pads":{}},"P4":{"outcome":"pending","attempts":1,"last_fault":"busy","wait":0.000001,"pads":{}}}}`
  expect Record.decode(text) == sample()
}

fn counts_as_interrupted(was_interrupted: Bool?, wait: Duration) -> Bool {
  line = SavedLine {
    outcome: :pending,
    attempts: 1,
    last_fault: :busy,
    wait,
    pads: Map(),
    was_interrupted,
  }

  line.to_scheduled("P1", Retry { first_delay: 1s }).was_interrupted
}

test counts_as_interrupted {
  true, 1s       => true
  false, 1s      => false
  none, -1h      => true
  none, 1s       => true
  none, 1s + 1us => false
}
