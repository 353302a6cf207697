// Which messages `--values` refuses as repeats, where faulty ones come among them.
import random
import ./helpers { check, field, message_lines, usual_header, valued_body, valued_message }
import ./maker { Maker }
import ./model

const a = valued_message("A")
const b = valued_message("B")
const unclosed_a = "MSG+A'{valued_body}"
const a_with_extra = a.replace("MSG+A", "MSG+A+X")

// Each of these is properly closed.
const faulty_as: List<Text> = [
  a.replace("20270107", "20271345"),
  a.replace("POL", "XYZ"),
  a.replace("DAT", "FIN+1'CMF!^|~'DAT"),
  a.replace("END+8", "END+9"),
  a.replace("8+A", "8+B"),
  a_with_extra,
]

// So is each of these, but none has a reference to compare.
const nameless: List<Text> = [
  a.replace("MSG", "MSX"),
  a.replace("MSG+A", "MSG+A:"),
  a.replace("MSG+A", "MSG+?A"),
  a.replace("MSG+A", "MSG+A\0"),
]

const repeat = "repeated-reference"

// A message's problem, or else "accepted".
fn outcome_in(line: Text) -> Text { field(line, "problem") else "accepted" }

fn outcomes(messages: Str) -> List<Text> {
  message_lines(usual_header + messages, values: true).map(outcome_in)
}

test "a corrected message is accepted after its faulty, properly closed copy, but only once" {
  faulty = each(faulty_as + nameless)
  [own] = outcomes(faulty) else panic("one message gets one line")
  expect own != "accepted"
  expect outcomes("{faulty}{faulty}{a}{a}") == [own, own, "accepted", repeat]
}

test "a faulty copy doesn't let a third one through" {
  faulty = each(faulty_as)
  expect outcomes("{a}{faulty}{a}")
    == ["accepted", if faulty == a_with_extra { "extra-value" } else { repeat }, repeat]
}

test "a fault in the message between doesn't stop a reference from coming back" {
  between = each(faulty_as.map(faulty => faulty.replace("MSG+A", "MSG+C")) + nameless)
  expect outcomes("{a}{between}{a}")[2..] == ["accepted"]
}

test "a message that never got its END only makes the next a repeat if it was one itself" {
  unclosed = unclosed_a + each("", "FIN+1'")
  expect outcomes("{unclosed}{a}{a}{b}") == ["missing-segment", "accepted", repeat, "accepted"]
  expect outcomes("{a}{unclosed}{a}") == ["accepted", repeat, repeat]
  expect outcomes("MSG+A+X'{a}") == ["extra-value", "accepted"]
}

test "a header in a message forgets the reference only if it starts a batch" {
  expect outcomes("{a}MSG+A'{usual_header}\n{a}") == ["accepted", repeat, "accepted"]
  expect outcomes("{a}MSG+A'{usual_header}\n'END'{a}") == ["accepted", repeat, repeat]
}

// Rule 12 in NOTES.md, without the model.
fn expect_repeats_are_booked(lines: [Text]) {
  var booked = Set<Text>()
  for line in lines {
    if field(line, "batch") is not none { booked.clear() }
    reference = field(line, "ref") else ""
    if line.starts_with("accepted") { _ = booked.add(reference) }
    if field(line, "problem") == repeat { expect booked.has(reference) }
  }
}

test "however copies are damaged, none is a repeat until one has been accepted" (seed: u32) {
  var maker = Maker(seed)
  for _ in 0..10 {
    input = concat([usual_header, maker.damaged(a), maker.damaged(a), a, maker.damaged(b), b])
    expect_repeats_are_booked(check(input, values: true))
  }
}

// Each of these is an empty segment or an END.
const strays: List<Text> = ["'", "\r\n'", "END'", "END+8+A'", "END+?'+\0+x'"]

// The outcomes of all but the messages that lack their MSG.
fn named_outcomes(messages: Str) -> List<Text> {
  message_lines(usual_header + messages, values: true)
    .filter(line => field(line, "expected") != "MSG")
    .map(outcome_in)
}

// Rule 10 in NOTES.md, without the model.
test "no run of terminators and ENDs between messages changes what's booked" (seed: u32) {
  var rng = random.new(seed), plain = "", padded = ""
  for _ in 0..6 {
    message = [a, a, a, b, faulty_as[0], a_with_extra][rng.below(6)]
    plain += message
    padded += message
    for _ in 0..rng.below(5) { padded += strays[rng.below(strays.size)] }
  }

  expect named_outcomes(padded) == named_outcomes(plain)
}

test "a segment between copies that isn't empty or an END lets their reference come back" {
  other =
    each("DAT'", "NTE+x'", "XYZ'", "x'", "+'", "?''", "\0'", "END:'", "{usual_header}'", "'FIN+1'")
  for before in ["", "'", "''", "END'"] {
    for after in ["", "'", "END'", "'END''"] {
      expect named_outcomes("{a}{before}{other}{after}{a}{a}") == ["accepted", "accepted", repeat]
    }
  }
}

const parts =
  [a, b, unclosed_a, "MSG+B'", "END'", "'", "FIN+1'{usual_header}"] + faulty_as + nameless

test "any three messages are judged as the model does, and none is accepted twice in a row" {
  set_time_limit(120s)
  start = each(parts) + each(parts)
  for last in parts {
    input = "{usual_header}{start}{last}{a}"
    lines = check(input, values: true)
    expect lines == model.expected_lines(input, values: true)

    // These don't rely on the model.
    expect_repeats_are_booked(lines)
    for at in 1..lines.size {
      if lines[at - 1].starts_with("accepted") and lines[at].starts_with("accepted") {
        expect field(lines[at - 1], "ref") != field(lines[at], "ref")
      }
    }
  }
}

// Rule 3 in NOTES.md, without the model.
test "what follows a faulty copy is judged as if it weren't there" {
  set_time_limit(120s)
  before = each("", a, unclosed_a + a, faulty_as[0])
  faulty = each(faulty_as)
  for next in parts {
    after = "{next}{a}"
    rest = outcomes("{before}{faulty}{after}")[outcomes(before).size + 1..]
    expect outcomes("{before}{after}") == outcomes(before) + rest
  }
}
