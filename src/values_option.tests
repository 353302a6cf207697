// What `--values` changes and what it leaves alone, on whole inputs.
import ./helpers { check, check_in_pieces, field, usual_header, verdicts }
import ./maker { Maker }
import ./model

// A sound message whose values are each one slip from being refused.
const borderline = "MSG+A'DAT+20280229'VSL+9321483'POL+MACAS'POD+MACA2'CON+CSQU3054383'"
  + "GDS'WGT+1.5:T'WGT+1500:KG'END+10+A'"

test "values are judged as the model does, in pieces of any size" (seed: u32, piece_size: u8) {
  var maker = Maker(seed, has_values: true)
  whole = maker.batches()
  for input in [whole, maker.damaged(whole)] {
    expected = model.expected_lines(input, values: true)
    expect check(input, values: true) == expected
    expect check_in_pieces(input, Int(piece_size) + 1, values: true) == expected
    expect check(input) == model.expected_lines(input)
  }
}

test "a message with one byte added, changed or dropped is judged as the model does" {
  set_time_limit(120s)
  at = each(0..borderline.size)
  rest = borderline[at + each(0, 1)..]
  for stray in ["", "\0"] + "/ 0 1 2 9 : @ A J S Z [ a . + ' ? ?: ?+".words().list() {
    input = "{usual_header}{borderline[..at]}{stray}{rest}{borderline}FIN+2'"
    expect check(input, values: true) == model.expected_lines(input, values: true)
  }
}

test "a message that breaks off anywhere is judged as the model does, whatever comes next" {
  start = usual_header + borderline[..each(0..borderline.size)]
  for next in [
    "",
    borderline,
    "FIN+1'",
    "{usual_header} \n{borderline}",
    "{usual_header} \nEND'",
    "CON+MSCU1234566'",
  ] {
    expect check(start + next, values: true) == model.expected_lines(start + next, values: true)
  }
}

// The rest don't compare with the model.

const value_problems = "missing-value bad-value extra-value wrong-check-digit same-port "
  + "weight-out-of-range gross-under-net repeated-reference"

fn count_in(line: Str, name: Str) -> Int { field(line, name)?.to_int() else panic("no {name}") }

test "--values only adds refusals for values, and moves no message or batch" (seed: u32) {
  var maker = Maker(seed, has_values: true)
  input = maker.damaged(maker.batches())
  (plain, strict) = (check(input), check(input, values: true))
  expect plain.size == strict.size

  var accepted = 0, refused = 0
  for at, line in strict {
    was = plain[at]
    if field(line, "message") is none {
      // Only a batch's counts may differ, and they're those of the lines before it.
      expect line.words().list()[0] == was.words().list()[0]
      expect line.cut_text(" problem=").1 == was.cut_text(" problem=").1
      if line.starts_with("skipped") { continue }
      expect (count_in(line, "accepted"), count_in(line, "refused")) == (accepted, refused)
      (accepted, refused) = (0, 0)
      continue
    }

    if line.starts_with("accepted") { accepted += 1 } else { refused += 1 }
    if line.cut_text(" con=").0 == was { continue }
    expect field(line, "message") == field(was, "message")
      and field(line, "ref") == field(was, "ref")
    expect field(line, "element") == "1"
    expect value_problems.words().has(field(line, "problem") else "")
    expect was.starts_with("accepted") or count_in(line, "segment") < count_in(was, "segment")
  }
}

fn last_verdict(input: [u8]) -> Text {
  verdicts(input, values: true).last() else panic("there's no message")
}

test "no port, weight or container is carried into the next message or batch" (seed: u32) {
  var maker = Maker(seed, has_values: true)
  start = maker.header()
  first = maker.message()
  next = maker.message()
  before = last_verdict(concat([start, first]))
  after = last_verdict(concat([start, first, next]))
  alone = last_verdict(concat([start, " ".repeat(first.size), next]))
  if before.starts_with("accepted") and field(before, "ref") == field(alone, "ref") {
    expect field(after, "problem") == "repeated-reference"
  } else {
    expect after == alone
  }

  broken = maker.broken_batch()
  batch = concat([maker.header(), maker.message()])
  expect last_verdict(concat([broken, batch]))
    == last_verdict(concat([" ".repeat(broken.size), batch]))
}

// The tests above would pass if the maker's messages were all refused for their dates.
test "the generated messages get every kind of verdict from --values" {
  var lines = List<Text>()
  for seed in 0..150 {
    var maker = Maker(u32(seed), has_values: true)
    lines.append(check_in_pieces(maker.batches(), 4096, values: true))
  }

  expect lines.any(line => line.starts_with("accepted") and field(line, "goods") != "0")
  problems = lines.filter_map(line => field(line, "problem"))
  for problem in value_problems.words() { expect problems.has(problem) }
}
