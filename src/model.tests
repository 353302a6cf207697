// A slow and plain reading of the format in README.md, which shares no code with the checker. It
// holds the whole input, and follows loops by recursive descent.

data Part { tag: Text, is_required: Bool, repeats: Bool, name: Text = "", inner: List<Part> = [] }

fn once(tag: Str) -> Part { Part { tag, is_required: true, repeats: false } }
fn maybe(tag: Str) -> Part { Part { tag, is_required: false, repeats: false } }
fn many(tag: Str) -> Part { Part { tag, is_required: false, repeats: true } }

fn message_parts() -> List<Part> {
  goods = Part {
    ..many("GDS"),
    name: "goods",
    inner: [once("WGT"), many("DGR"), many("REF"), maybe("NTE")],
  }

  container = Part {
    ..many("CON"),
    is_required: true,
    name: "container",
    inner: [many("SEL"), goods, once("WGT"), maybe("NTE")],
  }

  vessel = Part {
    ..many("VSL"),
    is_required: true,
    name: "vessel",
    inner: [once("POL"), once("POD"), many("REF"), container, maybe("NTE")],
  }

  [once("DAT"), many("PTY"), vessel, maybe("NTE"), once("END")]
}

pub const codes = "MSG DAT PTY VSL POL POD REF CON SEL GDS WGT DGR NTE END FIN"

data Flaw { problem: Text, byte: Int, element: Int = 0, component: Int = 1 }

fn Flaw.text(self, segment: Str = "") -> Text {
  " problem={@problem} byte={@byte}{segment} element={@element} component={@component}"
}

// A component's `end` is the separator or terminator after it.
data Component { start: Int, end: Int, text: Text }
data Element { start: Int, value: List<u8> = [], components: List<Component> = [] }
data Segment { tag: Text, elements: List<Element>, end: Int, flaw: Flaw?, is_cut: Bool }

fn Segment.start(self) -> Int { @elements[0].start }

fn read_segment(input: [u8], start: Int, declared: [u8]) -> Segment {
  tag = codes.words().first_where(code => {
    declared[2..].any(separator => input[start..].starts_with(concat([code, [separator]])))
  }) else ""

  kept = if tag == "END" { 2 } else if tag == "MSG" or tag == "FIN" { 1 } else { 0 }

  var elements: List<Element> = [Element { start }], flaws = List<Flaw>(), component = 1, at = start
  var component_start = start, earlier_data = 0
  while at < input.size {
    byte = input[at]
    element = elements.size - 1
    is_kept = 1 <= element <= kept
    here = Flaw { problem: "", byte: at, element, component }
    if declared[1..].has(byte) {
      value = elements[element].value
      ended = Component {
        start: component_start,
        end: at,
        text: value[earlier_data..].utf8_lossy(),
      }

      (component_start, earlier_data) = (at + 1, if byte == declared[1] { value.size } else { 0 })
      elements[element].components.push(ended)
    }

    if byte == declared[1] {
      component += 1
      if kept > 0 {
        flaws.push(Flaw { ..here, problem: "extra-value", component })
      }
    } else if byte == declared[2] or byte == declared[3] {
      if is_kept and elements[element].value.is_empty() {
        flaws.push(Flaw { ..here, problem: "missing-value" })
      }

      next = Flaw { problem: "", byte: at, element: element + 1 }
      if byte == declared[3] {
        if element < kept { flaws.push(Flaw { ..next, problem: "missing-value" }) }
        return Segment { tag, elements, end: at + 1, flaw: flaws.first(), is_cut: false }
      }

      if kept > 0 and element >= kept { flaws.push(Flaw { ..next, problem: "extra-value" }) }
      elements.push(Element { start: at + 1 })
      component = 1
    } else {
      if byte == declared[0] {
        at += 1
        if at == input.size { break }
        if not declared.has(input[at]) { flaws.push(Flaw { ..here, problem: "bad-escape" }) }
      } else if byte < 32 or byte == 127 {
        flaws.push(Flaw { ..here, problem: "forbidden-byte" })
      }

      elements[element].value.push(input[at])
      if is_kept and elements[element].value.size > 35 {
        flaws.push(Flaw { ..here, problem: "long-value", byte: at })
      }
    }

    at += 1
  }

  flaw = Flaw { problem: "cut-short", byte: input.size, element: elements.size - 1, component }
  Segment { tag, elements, end: input.size, flaw, is_cut: true }
}

fn count_flaw(closing: Segment, count: Int) -> Flaw? {
  element = closing.elements[1]
  written = element.value.utf8_lossy()
  if written == count.zero_pad(written.size) { return none }
  Flaw { problem: "wrong-count expected={count}", byte: element.start, element: 1 }
}

pub const digits = "0123456789"
pub const letters = "ABCDEFGHIJKLMNOPQRSTUVWXYZ"

// Whether each byte of the text is one of those allowed in its place.
fn fits(text: Str, allowed: [Str]) -> Bool {
  text.size == allowed.size and every at in 0..text.size { allowed[at].has(text[at]) }
}

fn is_number(text: Str, most: Int) -> Bool {
  1 <= text.size <= most and text.bytes.all(byte => digits.has(byte))
}

fn to_number(text: Str) -> Int { text.to_int() else panic("its form has been checked") }

fn is_real_date(text: Str) -> Bool {
  if text.size != 8 or not is_number(text, 8) or not text.starts_with("2") { return false }
  (year, month, day) = (to_number(text[..4]), to_number(text[4..6]), to_number(text[6..]))
  february = if year % 400 == 0 or (year % 4 == 0 and year % 100 != 0) { 29 } else { 28 }
  days = [31, february, 31, 30, 31, 30, 31, 31, 30, 31, 30, 31].get(month - 1) else return false
  1 <= day <= days
}

fn is_as_described(tag: Str, index: Int, text: Str) -> Bool {
  place: Str = "ABCDEFGHIJKLMNOPQRSTUVWXYZ23456789"
  match tag {
    "DAT" => is_real_date(text)
    "VSL" => text.size == 7 and is_number(text, 7)
    "POL" | "POD" => fits(text, [letters, letters, place, place, place])
    "CON" => fits(text, [
      letters,
      letters,
      letters,
      "UJZ",
      digits,
      digits,
      digits,
      digits,
      digits,
      digits,
      digits,
    ])
    _ if index == 1 => text is "KG" | "T" | "LB"
    else => {
      (whole, fraction) = text.cut('.')
      is_number(whole, 6) and is_number(fraction else "0", 3)
    }
  }
}

// The check digit for the characters that come before it in a VSL or a CON.
pub fn check_digit(front: Str) -> Int {
  var worth = 0, worths = Map<u8, Int>()
  for byte in concat([digits, letters]) {
    if worth is 11 | 22 | 33 { worth += 1 }
    worths[byte] = worth
    worth += 1
  }

  factors: List<Int> = if front.size == 6 {
    [7, 6, 5, 4, 3, 2]
  } else {
    [1, 2, 4, 8, 16, 32, 64, 128, 256, 512]
  }

  var sum = 0
  for at, byte in front.bytes {
    sum += factors[at] * (worths.get(byte) else panic("no worth"))
  }

  if front.size == 6 { sum % 10 } else if sum % 11 == 10 { 0 } else { sum % 11 }
}

fn Segment.text(self, index: Int = 0) -> Str { @elements[1].components[index].text }

// Weights are in 10^-12 KG here.
const kilogram: i128 = 1_000_000_000_000

fn Segment.weight(self) -> i128 {
  unit: i128 = match @text(1) {
    "KG" => kilogram
    "T" => 1000 * kilogram
    else => kilogram * 45_359_237 / 100_000_000
  }

  (whole, fraction) = @text().cut('.')
  places = fraction else ""
  unit * to_number("{whole}{places}") / Int(10).pow(places.size)
}

// The first component of its value that's missing, bad or one too many.
fn Segment.component_flaw(self) -> Flaw? {
  wanted = if @tag == "WGT" { 2 } else { 1 }
  element = @elements.get(1)
    else return Flaw { problem: "missing-value", byte: @end - 1, element: 1 }
  for index in 0..=wanted {
    before = element.components[max(index - 1, 0)]
    here = Flaw { problem: "missing-value", byte: before.end, element: 1, component: index + 1 }
    part = element.components.get(index) else return if index < wanted { here } else { none }
    if index == wanted { return Flaw { ..here, problem: "extra-value" } }
    if part.text == "" { return Flaw { ..here, byte: part.end } }
    if not is_as_described(@tag, index, part.text) {
      return Flaw { ..here, problem: "bad-value", byte: part.start }
    }
  }

  none
}

// What `--values` finds wrong with a segment, after earlier ones that have no fault.
fn value_flaw(earlier: [Segment], segment: Segment, is_in_goods: Bool) -> Flaw? {
  if segment.tag is not "DAT" | "VSL" | "POL" | "POD" | "CON" | "WGT" { return none }
  if segment.component_flaw() is some(flaw) { return flaw }

  problem = try value_problem(earlier, segment, is_in_goods)
  Flaw { problem, byte: segment.elements[1].start, element: 1 }
}

fn value_problem(earlier: [Segment], segment: Segment, is_in_goods: Bool) -> Text? {
  text = segment.text()
  if segment.tag is "VSL" | "CON" {
    right = check_digit(text[..text.size - 1])
    if not text.ends_with("{right}") { return "wrong-check-digit expected={right}" }
  }

  if segment.tag == "POD" and text == from_latest(earlier, "POL")[0].text() { return "same-port" }
  if segment.tag != "WGT" { return none }
  if segment.weight() == 0 or segment.weight() > 100_000 * kilogram { return "weight-out-of-range" }
  if is_in_goods { return none }

  var net: i128 = 0
  for goods in from_latest(earlier, "CON") {
    if goods.tag == "WGT" { net += goods.weight() }
  }

  if segment.weight() < net {
    "gross-under-net net={(net + kilogram - 1) / kilogram}"
  } else {
    none
  }
}

fn from_latest(segments: [Segment], tag: Str) -> [Segment] {
  segments[(segments.find_last_where(segment => segment.tag == tag) else panic("no {tag}"))..]
}

type Refused { text: Text }

// A message's segments, the index of the next one, and where the message stops.
data Descent { segments: List<Segment>, at: Int, end: Int, values: Bool }

fn Descent.refusal(self, flaw: Flaw, path: [Text], is_in_con: Bool = false) -> Refused {
  place = if path.is_empty() { "" } else { " in={path.join("/")}" }
  is_named = @values and place.contains("container") and not is_in_con
  name = if is_named { " con={from_latest(@segments[..@at], "CON")[0].text()}" } else { "" }
  Refused { text: flaw.text(" segment={@at + 1}") + place + name }
}

// Fails unless the next segment has a tag that some open loop still permits.
fn Descent.look(self, permitted: [Part], path: [Text]) {
  unclosed = "missing-segment expected=END"
  segment = @segments.get(@at) else fail @refusal(Flaw { problem: unclosed, byte: @end }, path)
  here = Flaw { problem: unclosed, byte: segment.start() }
  if segment.tag == "FIN" { fail @refusal(here, path) }
  if segment.tag == "" and segment.is_cut and segment.flaw is some(flaw) {
    fail @refusal(flaw, path)
  }

  if segment.tag == "" { fail @refusal(Flaw { ..here, problem: "unknown-tag" }, path) }
  if not permitted.any(part => part.tag == segment.tag) {
    fail @refusal(Flaw { ..here, problem: "misplaced-segment found={segment.tag}" }, path)
  }
}

// Takes all that a loop can. `outer` is what the loops around it would take afterward.
fn Descent.take_loop(edit self, parts: [Part], outer: [Part], path: [Text]) fails Refused {
  for index, part in parts {
    var count = 0
    while (count == 0 or part.repeats) and @segments[@at].tag == part.tag {
      count += 1
      permitted = parts[if part.repeats { index } else { index + 1 }..] + outer
      inner_path = if part.name == "" { copy path } else { path + ["{part.name}:{count}"] }
      var found = @segments[@at].flaw
      if @values and found is none {
        found = value_flaw(@segments[..@at], @segments[@at], is_in_goods: path.size == 3)
      }

      if found is some(flaw) {
        fail @refusal(flaw, inner_path, is_in_con: part.tag == "CON")
      }

      if part.tag == "END" { return }
      @at += 1
      @look(part.inner + permitted, inner_path)
      @take_loop(part.inner, permitted, inner_path)
    }

    if count == 0 and part.is_required {
      flaw = Flaw { problem: "missing-segment expected={part.tag}", byte: @segments[@at].start() }
      fail @refusal(flaw, path)
    }
  }
}

// Returns the totals of a message that's accepted.
fn judge(segments: [Segment], end: Int, values: Bool, repeats: Bool) -> Text {
  var descent = Descent { segments, at: 0, end, values }
  first = segments[0]
  if first.tag != "MSG" and not (first.tag == "" and first.is_cut) {
    fail descent.refusal(Flaw { problem: "missing-segment expected=MSG", byte: first.start() }, [])
  }

  if first.flaw is some(flaw) { fail descent.refusal(flaw, []) }
  if values and repeats {
    repeat = Flaw { problem: "repeated-reference", byte: first.elements[1].start, element: 1 }
    fail descent.refusal(repeat, [])
  }

  descent.at = 1
  descent.look(message_parts(), [])
  descent.take_loop(message_parts(), [], [])

  closing = segments[segments.size - 1]
  if count_flaw(closing, segments.size) is some(flaw) { fail descent.refusal(flaw, []) }
  if closing.elements[2].value != first.elements[1].value {
    fail descent.refusal(
      Flaw { problem: "wrong-reference", byte: closing.elements[2].start, element: 2 },
      [],
    )
  }

  totals = ["VSL", "CON", "GDS"].map(tag => segments.count(segment => segment.tag == tag))
  " vessels={totals[0]} containers={totals[1]} goods={totals[2]}"
}

// A message that has been judged.
data Answered { segments: List<Segment>, line: Text }

// The reference in a message's MSG, unless there's a fault in it or before it.
fn reference_of(segments: [Segment]) -> List<u8>? {
  first = segments[0]
  if first.tag != "MSG" or (first.flaw?.element else 2) < 2 { return none }
  first.elements[1].value
}

// Whether a message holds nothing but terminators that stand alone, and perhaps an END after them.
fn is_passed_over(segments: [Segment]) -> Bool {
  rest = if segments.last()?.tag == "END" { segments[..segments.size - 1] } else { segments }
  rest.all(segment => not segment.is_cut and segment.end == segment.start() + 1)
}

// Whether a message repeats one of those with its reference that come straight before it.
fn is_repeat(earlier: [Answered], segments: [Segment]) -> Bool {
  reference = reference_of(segments) else return false
  for message in reverse earlier {
    if is_passed_over(message.segments) { continue }
    if reference_of(message.segments) != reference { return false }
    if message.line.starts_with("accepted") { return true }
  }

  false
}

fn answer(
  batch: Int,
  earlier: [Answered],
  segments: [Segment],
  end: Int,
  values: Bool,
) -> Answered {
  name = "{batch}.{earlier.size + 1}"
  Answered {
    segments,
    line: message_line(name, segments, end, values, is_repeat(earlier, segments)),
  }
}

fn message_line(name: Str, segments: [Segment], end: Int, values: Bool, repeats: Bool) -> Text {
  var label = "message={name}"
  if segments[0].tag == "MSG" and segments[0].flaw is none {
    label += " ref="
      + segments[0].elements[1].value
        .map(byte => {
          if byte <= 32 or byte >= 127 or "%=".has(byte) {
            "%{byte.hex(2)}"
          } else {
            "{Char(byte)}"
          }
        })
        .join("")
  }

  totals = judge(segments, end, values, repeats) catch refused {
    return "refused {label}{refused.text}"
  }

  "accepted {label}{totals}"
}

fn is_header(bytes: [u8]) -> Bool {
  bytes.size >= 7
    and bytes.starts_with("CMF")
    and Set.of(bytes[3..7]).size == 4
    and bytes[3..7].all(
      byte => byte < 128 and byte != ' ' and not byte.is_letter() and not byte.is_digit()
    )
}

pub const mark = "\u{feff}"  // a byte-order mark

// The input from a header on, if it starts with one, or with a mark that's straight before one.
fn from_header(bytes: [u8]) -> [u8]? {
  unmarked = bytes.strip_prefix(mark) else bytes
  if is_header(unmarked) { unmarked } else { none }
}

fn after_blanks(input: [u8], from: Int) -> Int {
  var at = from
  while at < input.size and " \t\r\n".has(input[at]) { at += 1 }
  at
}

// Reads the batch whose header is at `at`, and moves `at` to its end.
fn batch_lines(input: [u8], edit at: Int, number: Int, values: Bool) -> List<Text> {
  declared = input[at + 3..at + 7]
  var answered = List<Answered>(), open = List<Segment>(), fin: Segment? = none
  at = after_blanks(input, at + 7)
  while at < input.size {
    if from_header(input[at..]) is some(rest) {
      next = read_segment(rest, after_blanks(rest, 7), rest[3..7])
      if open.is_empty() or next.tag == "MSG" { break }
    }

    var segment = read_segment(input, at, declared)
    if segment.tag == "FIN" and open.is_empty() {
      for start in at..segment.end {
        if from_header(input[start..]) is none { continue }
        segment = read_segment(input[..start], at, declared)
        break
      }
    }

    at = after_blanks(input, segment.end)
    fin = if segment.tag == "FIN" { segment } else { none }
    if segment.tag == "FIN" and open.is_empty() { break }

    if segment.tag == "MSG" and not open.is_empty() {
      answered.push(answer(number, answered, open, segment.start(), values))
      open.clear()
    }

    open.push(segment)
    if segment.tag == "END" {
      answered.push(answer(number, answered, open, at, values))
      open.clear()
    }
  }

  if not open.is_empty() { answered.push(answer(number, answered, open, at, values)) }

  lines = answered.map(message => message.line)
  accepted = lines.count(line => line.starts_with("accepted"))
  summary = "batch={number} accepted={accepted} refused={lines.size - accepted}"
  fault = if fin is some(closing) {
    closing.flaw else count_flaw(closing, lines.size)
  } else {
    Flaw { problem: "missing-segment expected=FIN", byte: at }
  }

  lines + [if fault is some(flaw) { "broken {summary}{flaw.text()}" } else { "closed {summary}" }]
}

pub fn expected_lines(input: [u8], values: Bool = false) -> List<Text> {
  var lines = List<Text>(), batches = 0, at = after_blanks(input, 0)
  if at == input.size { lines.push("skipped problem=no-header byte={at}") }
  while at < input.size {
    if is_header(input[at..]) {
      batches += 1
      lines.append(batch_lines(input, edit at, batches, values))
    } else {
      lines.push("skipped problem=no-header byte={at}")
      while at < input.size and not is_header(input[at..]) { at += 1 }
    }
  }

  lines
}
