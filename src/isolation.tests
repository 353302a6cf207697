// Rule 3 in NOTES.md: a fault inside one properly closed message never causes the next to be
// refused. These tests use neither the model nor the checker to say where a message stops, and
// every input has to give an exact answer, whether or not the rule covers it.
import ./helpers { bare_a, bare_message, check, other_batch, usual_header, verdicts }
import ./maker { Maker }
import ./model { mark }

const blanks = ascii_set(" \t\r\n")
const accepted_a = "accepted ref=A vessels=1 containers=1 goods=0"

// A sound message that can be told from `bare_a`, and a batch of it with other separators.
const bare_z = bare_message("Z")
const other_batch_z = other_batch("Z", escape: "\\")
const accepted_z = "accepted ref=Z vessels=1 containers=1 goods=0"

// Where a message stops, as an offset in its own bytes.
type Ending =
  | closed(Int)      // just after its END
  | next_batch(Int)  // at a header that has an MSG after it, or at its mark
  | still_open(Int)  // the bytes ran out, and this is where the last whole segment ended

fn ending_of(message: [u8], header: [u8]) -> Ending {
  var at = 0
  loop {
    start = message.skip(at, blanks)
    if is_header_and_opening(message[start..]) { return :next_batch(start) }

    var end = start
    while end < message.size and message[end] != header[6] {
      end += if message[end] == header[3] { 2 } else { 1 }
    }

    if end >= message.size { return :still_open(at) }
    at = end + 1
    has_tag = end >= start + 3 and header[5..].has(message[start + 3])
    if has_tag and message[start..].starts_with("END") { return :closed(at) }
  }
}

fn is_header(bytes: [u8]) -> Bool {
  declared = bytes.slice(3, 7) else return false
  bytes.starts_with("CMF")
    and Set.of(declared).size == 4
    and declared.all(b => b < 128 and b != ' ' and not b.is_letter() and not b.is_digit())
}

fn is_header_and_opening(start: [u8]) -> Bool {
  bytes = start.strip_prefix(mark) else start
  if not is_header(bytes) { return false }
  after = bytes[bytes.skip(7, blanks)..]
  after.size > 3 and after.starts_with("MSG") and bytes[5..7].has(after[3])
}

// `damaged` starts with a whole MSG, and `sound` is a message with no fault.
fn expect_isolated(header: [u8], damaged: [u8], sound: [u8]) {
  [alone] = verdicts(concat([header, sound])) else panic("one message gets one line")
  expect alone.starts_with("accepted ")

  both = concat([damaged, sound])
  (end, is_same_batch) = match ending_of(both, header) {
    :closed(end) | :still_open(end) => (end, true)
    :next_batch(end) => (end, false)
  }

  // Blanks stand in for the first message, so that the positions after it stay the same.
  first = verdicts(concat([header, both[..end]]))
  rest = verdicts(concat([header, " ".repeat(end), both[end..]]))
  expect verdicts(concat([header, both])) == first + rest
  if is_same_batch {
    expect verdicts(concat([header, both[..end], sound])) == first + [alone]
  }
}

test "whatever a message holds, what follows it is judged as if it weren't there" (seed: u32) {
  var maker = Maker(seed)
  header = maker.header()
  opening = concat(["MSG", header[5..6], "B", header[6..]])
  closing = concat(["END", header[5..6], "1", header[5..6], "B", header[6..]])
  inside = maker.damaged(maker.body().join(""))
  expect_isolated(header, concat([opening, inside, closing]), maker.message())
  expect_isolated(header, concat([opening, maker.damaged(closing)]), maker.message())
}

const hard_parts: List<Text> = [
  "",
  "FIN+1'",
  "FIN",
  usual_header,
  "CMF+:?'",
  "CMF!^|~",
  "END'",
  "END+",
  "MSG+C'",
  "MSG|",
  "?",
  "'",
  "\n",
  "\0",
  mark,
]

test "no three stray envelope parts, before or in a message's END, affect what follows it" {
  set_time_limit(120s)
  stray = each(hard_parts) + each(hard_parts)
  for last in hard_parts {
    expect_isolated(usual_header, "MSG+B'{stray}{last}END+1+B'", bare_a)
    expect_isolated(usual_header, "MSG+B'END+1+B{stray}{last}'", bare_a)
  }
}

// This asks what a sender would, without NOTES.md's definition of "properly closed".
test "no one byte or stray part gets the next message refused, unless it escapes the terminator" {
  set_time_limit(120s)
  var strays = hard_parts.map(part => copy part.bytes)
  for byte in 0..256 { strays.push([u8(byte)]) }

  // Each goes before any byte, or in place of any but the last.
  at = each(0..bare_a.size)
  rest = bare_a.bytes[at + each(0..=Int(at < bare_a.size - 1))..]
  for stray in strays {
    // Before the first byte, a whole FIN or header isn't inside the message. It's a real one.
    if at == 0 and (stray == "FIN+1'".bytes or is_header(stray)) { continue }

    damaged = concat([bare_a.bytes[..at], stray, rest])
    is_next_accepted = verdicts(concat([usual_header, damaged, bare_z])).last() == accepted_z
    expect is_next_accepted == (not damaged.ends_with("?'"))
    expect verdicts(concat([usual_header, damaged, "FIN+1'", other_batch_z])).last() == accepted_z
  }
}

test "an END whose terminator is escaped takes in the next MSG, and no more" {
  expect check("{usual_header}{bare_a.replace("8+A'", "8+A?'")}{bare_a}{bare_a}FIN+3'") == [
    "refused message=1.1 ref=A problem=extra-value byte=49 segment=8 element=3 component=1",
    "refused message=1.2 problem=missing-segment expected=MSG byte=52 segment=1 element=0 component=1",
    "accepted message=1.3 ref=A vessels=1 containers=1 goods=0",
    "closed batch=1 accepted=1 refused=2",
  ]
}

test "an END that ends in an escaped escape character is properly closed" {
  expect verdicts("{usual_header}{bare_a.replace("8+A'", "8+A??'")}{bare_a}")[1..] == [accepted_a]
}

test "with or without a segment between them, a FIN and a header are only faults" {
  between = each("", "'", "NTE'", "XYZ'", "MSG+C'")
  expect verdicts("{usual_header}MSG+B'FIN+1'{between}CMF+:?'END+4+B'{bare_a}").last() == accepted_a
}

test "a FIN after a stray END is between messages, so it ends the batch" {
  expect check("{usual_header}MSG+B'END+2+B'FIN+1'END+4+B'{bare_a}")[1..]
    == ["closed batch=1 accepted=0 refused=1", "skipped problem=no-header byte=27"]
}

test "a header after a stray END is between messages, so it starts a batch" {
  expect verdicts("{usual_header}MSG+B'END'CMF\\^|~'END+4+B'{bare_a}")[1..]
    == ["refused problem=cut-short byte=71 segment=1 element=0 component=1"]
}
