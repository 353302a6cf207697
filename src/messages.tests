import ./faults { Problem }
import ./helpers { syntax_of, usual_header }

fn message_of(text: Str) -> Message {
  usual = syntax_of(usual_header)
  var message: Message? = none, at = 0
  while at < text.size {
    var segment = Segment(segments.read_tag(text.bytes[at..], usual), at)
    at += segment.scan(text.bytes[at..], usual)
    if edit message is some(open) { open.add(segment) } else { message = Message(segment, false) }
  }

  message else panic("there were no segments")
}

// The problem, its segment, its byte and its loop.
fn summary(message: Message) -> (Problem, Int, Int, Loop)? {
  :refused(finding) = message.verdict() else return none
  (finding.fault.problem, finding.segment, finding.fault.spot.byte, finding.place.innermost)
}

fn fault_of(text: Str) -> (Problem, Int, Int, Loop)? { summary(message_of(text)) }

// Seven segments, in 30 bytes.
const unclosed = "MSG+A'DAT'VSL'POL'POD'CON'WGT'"

test "a complete message is accepted, with its totals" {
  expect message_of("{unclosed}END+8+A'").verdict() == :accepted(1, 1, 0)
  expect message_of("{unclosed}CON'GDS'WGT'WGT'END+0012+A'").verdict() == :accepted(1, 2, 1)
}

test "the closing count has to be the number of segments, in digits" {
  // The last two are 8 more than 2^32 and 2^64.
  count = each("7", "9", "0", "-8", "?+8", " 8", "8x", "4294967304", "18446744073709551624")
  expect fault_of("{unclosed}END+{count}+A'") == (:wrong_count(8), 8, 34, :message)
}

test "the closing segment has to repeat the reference" {
  expect fault_of("{unclosed}END+8+{each("B", "AA", "a")}'") == (:wrong_reference, 8, 36, :message)
}

test "a right count doesn't make up for a missing segment" {
  expect fault_of("MSG+A'DAT'VSL'POL'POD'CON'GDS'WGT'END+9+A'")
    == (:missing_segment(:weight), 9, 34, :container)
}

test "only the first fault is reported" {
  expect fault_of("MSG+A'XYZ'GDS'END+1+B'") == (:unknown_tag, 2, 6, :message)
  expect fault_of("MSG+A'GDS+?x'XYZ'END+1+B'") == (:misplaced_segment(:goods), 2, 6, :message)
  expect fault_of("MSG+A'DAT'VSL+?x'XYZ'END+1+B'") == (:bad_escape, 3, 14, :vessel)
}

test "a message needs an opening segment with a reference" {
  expect fault_of("DAT'END+2+A'") == (:missing_segment(:opening), 1, 0, :message)
  expect fault_of("MSG+'END+2+'") == (:missing_value, 1, 4, :message)
  expect message_of("MSG+{"A".repeat(36)}'").reference is none
}

test "a message that isn't closed is refused" {
  expect fault_of("{unclosed}END+8+A") == (:cut_short, 8, 37, :message)

  var message = message_of(unclosed)
  message.interrupt(30)
  expect summary(message) == (:missing_segment(:closing), 8, 30, :container)
}

// Its claims would hold if it took nothing, and the program would then only be slower.
test "the fast path takes clean segments, and stops at the first that needs the slow path" {
  usual = syntax_of(usual_header)
  run = "DAT+1:2'\n VSL+{"L?'ATLAS??".repeat(9)}'POL'GDS'POD'"
  next = each("END+7+A'", "MSG+B'", "FIN+1'", "XYZ'", "NTE+?x'", "NTE+\0'", "NTE+")
  var message = message_of("MSG+A'")
  expect message.add_run("{run}{next}{" ".repeat(40)}", 6, usual) == run.size
  expect message.segment_count == 6
  expect summary(message) == (:misplaced_segment(:goods), 5, 115, :vessel)
}
