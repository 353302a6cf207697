import ./helpers { bare_a, bare_body, check, check_in_pieces, message_lines, usual_header }
import ./maker { Maker }
import ./model

// A batch with other separators, which has the usual ones in its data.
const clashing_batch = "CMF\\^|~MSG|B'?~DAT~VSL|+:\\~~POL~POD~CON~WGT~END|8|B'?~FIN|1~"

fn accepted(number: Str, reference: Str = "A") -> Text {
  "accepted message={number} ref={reference} vessels=1 containers=1 goods=0"
}

// The problem and position of a segment that's missing.
fn lacks(tag: Str, byte: Int, segment: Int?) -> Text {
  numbered = if segment is some(number) { " segment={number}" } else { "" }
  "problem=missing-segment expected={tag} byte={byte}{numbered} element=0 component=1"
}

test "each batch is read with its own separators" {
  expect check("{usual_header}{bare_a}{bare_a}FIN+2'{clashing_batch}{usual_header}FIN+0'") == [
    accepted("1.1"),
    accepted("1.2"),
    "closed batch=1 accepted=2 refused=0",
    accepted("2.1", "B'?"),
    "closed batch=2 accepted=1 refused=0",
    "closed batch=3 accepted=0 refused=0",
  ]
}

test "blanks between segments are ignored, and a line end can be the terminator" {
  terminator = each("'\r\n \t", "\n", "\r\n", "\n\n")
  expect check("\n{usual_header}{bare_a}FIN+1'".replace("'", terminator))
    == [accepted("1.1"), "closed batch=1 accepted=1 refused=0"]
}

test "a stray part of an envelope doesn't spoil the next message" {
  stray =
    each("FIN+1'", usual_header, "CMF+:?'", "CMF\\^|~", "FIN+1'CMF+1'", "MSG+B'", "END'", "NTE+?'")
  lines = check("{usual_header}MSG+A'{bare_body}{stray}END+9+A'{bare_a}FIN+2'")
  expect lines[0].starts_with("refused message=1.1 ")
  expect lines[lines.size - 2] == accepted("1.{lines.size - 1}")
}

test "a message with no END is refused where the next one opens" {
  expect check("{usual_header}MSG+A'{bare_a}FIN+2'") == [
    "refused message=1.1 ref=A {lacks("END", 13, 2)}",
    accepted("1.2"),
    "closed batch=1 accepted=1 refused=1",
  ]
}

test "a last message with no END doesn't hide the next batch" {
  expect check("{usual_header}MSG+A'FIN+1'\n{clashing_batch}") == [
    "refused message=1.1 ref=A {lacks("END", 13, 2)}",
    "closed batch=1 accepted=0 refused=1",
    accepted("2.1", "B'?"),
    "closed batch=2 accepted=1 refused=0",
  ]
}

test "a message whose MSG is damaged still gets an acknowledgment" {
  expect check("{usual_header}MSX+A'{bare_body}END+8+A'{bare_a}FIN+2'") == [
    "refused message=1.1 {lacks("MSG", 7, 1)}",
    accepted("1.2"),
    "closed batch=1 accepted=1 refused=1",
  ]
}

test "a batch needs its FIN, with the right count" {
  (ending, fault) = each(
    ("", lacks("FIN", 45, none)),
    (clashing_batch, lacks("FIN", 45, none)),
    ("FIN+2'", "problem=wrong-count expected=1 byte=49 element=1 component=1"),
    ("FIN+1", "problem=cut-short byte=50 element=1 component=1"),
    ("FIN'", "problem=missing-value byte=48 element=1 component=1"),
  )
  expect check("{usual_header}{bare_a}{ending}")[..2]
    == [accepted("1.1"), "broken batch=1 accepted=1 refused=0 {fault}"]
}

test "input that's cut short anywhere is reported" {
  input = "{usual_header}{bare_a}FIN+1'"
  size = each(0..input.size)
  lines = check(input.bytes[..size])
  expect lines.has(accepted("1.1")) == (size >= 45)
  expect lines[lines.size - 1].starts_with(if size < 7 { "skipped " } else { "broken " })
}

test "a segment that's cut short is in its own loop, and not in the one before it" {
  (last, place) =
    each(("CON+ab", " in=vessel:1/container:2"), ("VSL+ab", " in=vessel:2"), ("END+81", ""))
  expect check("{usual_header}MSG+A'{bare_body}{last}")[0]
    == "refused message=1.1 ref=A problem=cut-short byte=43 segment=8 element=1 component=1{place}"
}

test "a segment that's cut short outside a message lacks its MSG" {
  expect check("{usual_header}REF+45") == [
    "refused message=1.1 {lacks("MSG", 7, 1)}",
    "broken batch=1 accepted=0 refused=1 {lacks("FIN", 13, none)}",
  ]
}

// This doesn't rely on the model. The tag may be one that can't come next.
test "a segment that's cut short is placed as it would be with a forbidden byte there" (seed: u32) {
  var maker = Maker(seed)
  segments = maker.body()
  tag = each(model.codes.words().filter(code => code != "MSG"))
  input = concat([usual_header, "MSG+A'", segments[..seed % segments.size].join(""), "{tag}+1"])
  whole = check(concat([input, "\0'"]))[0]
  expect check(input)[0] == whole.replace("forbidden-byte", "cut-short")
}

// Nor does this. A segment's place comes before either fault, wherever in a batch it stands.
test "cutting a segment short hides no fault in its place, inside a message or outside one" {
  segments = "{bare_a}{bare_a}".split('\'').map(segment => "{segment}'")
  before = segments[each(0..2)..].first_items(each(0..=9)).join("")
  for tag in model.codes.words() {
    input = "{usual_header}{before}{tag}+1"
    cut = message_lines(input)
    whole = message_lines("{input}\0'")
    expect cut == whole.map(line => line.replace("forbidden-byte", "cut-short"))
  }
}

test "input with no header is skipped as far as the next one" {
  expect check("") == ["skipped problem=no-header byte=0"]
  expect check("CMF?:++{bare_a}{usual_header}FIN+0' {bare_a}") == [
    "skipped problem=no-header byte=0",
    "closed batch=1 accepted=0 refused=0",
    "skipped problem=no-header byte=59",
  ]
}

test "every tag, after every prefix of a full message, is judged as the model does" {
  full = "MSG+A DAT PTY PTY VSL POL POD REF CON SEL GDS WGT DGR REF NTE GDS WGT WGT NTE NTE NTE"
  prefix = full.words().list()[..each(1..=21)].join("'")
  for next in model.codes.words() {
    input = "{usual_header}{prefix}'{next}+1'END+{prefix.count("'") + 3}+A'FIN+1'"
    expect check(input) == model.expected_lines(input)
  }
}

test "batches with no fault are accepted, whatever their separators" (seed: u32) {
  var maker = Maker(seed)
  input = maker.batches()
  lines = check(input)
  expect lines == model.expected_lines(input)
  expect lines.all(line => line.starts_with("accepted ") or line.starts_with("closed "))
}

test "damaged batches are judged as the model does, in pieces of any size" (
  seed: u32,
  piece_size: u8,
) {
  var maker = Maker(seed)
  input = maker.damaged(maker.batches())
  expected = model.expected_lines(input)
  expect check(input) == expected
  expect check_in_pieces(input, Int(piece_size) + 1) == expected
}

// This doesn't rely on the model, which could share a mistake in the rules.
test "nothing inside a closed message gets the next one refused" (seed: u32) {
  var maker = Maker(seed)
  var inside = maker.damaged(maker.body().join(""))

  // After a stray END, a FIN or a header is outside the message, and so it's a real one. A header
  // with an MSG after it is always real. Those end the batch, so they're left to isolation.tests,
  // which rewrites nothing.
  if inside.contains("END") { inside = inside.replace("FIN", "FIX").replace("CMF", "CMX") }
  if inside.contains("MSG") { inside = inside.replace("CMF", "CMX") }

  // The x uses up any escape character that the damage ends with.
  lines = check(concat([usual_header, "MSG+B'", inside, "x'END+1+B'", bare_a, "FIN+2'"]))
  expect lines[lines.size - 2] == accepted("1.{lines.size - 1}")
}
