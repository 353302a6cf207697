import ./helpers { syntax_of, usual_header }

// Scans text that's at offset 100 of the input, in two pieces that may be divided anywhere.
fn scanned(text: Str) -> Segment {
  usual = syntax_of(usual_header)
  cut = each(0..=text.size)
  var segment = Segment(read_tag(text, usual), 100, checks_values: true)
  _ = segment.scan(text.bytes[..cut], usual)
  if not segment.is_complete { _ = segment.scan(text.bytes[cut..], usual) }
  segment
}

fn fault_at(problem: Problem, byte: Int, element: Int, component: Int = 1) -> Fault {
  Fault { problem, spot: Spot { byte, element, component } }
}

test "a segment ends at its first terminator that isn't escaped" {
  segment = scanned("VSL+L?'ETOILE??'POL'")
  expect segment.tag == :vessel and segment.is_complete and segment.byte_fault is none
  expect segment.next.byte == 116
}

test "an escaped terminator leaves a segment open" {
  expect scanned("VSL+A?'").cut_or_byte_fault() == fault_at(:cut_short, 107, 1)
}

test "a tag is all of the first element" {
  expect scanned(each("'", "VS'", "VSLX+1'", "VSL:1+1'", "vsl+1'", "VSL?+'", "XYZ+1'")).tag is none
}

test "every tag is recognized" {
  tag = each(Tag.all)
  expect scanned("{tag.code}'").tag == tag
}

test "an envelope's values are kept, without their escapes" {
  segment = scanned("END+12+A?+B?''")
  expect segment.byte_fault is none
  expect segment.element(1).bytes() == "12".bytes and segment.element(1).start == 104
  expect segment.reference().bytes() == "A+B'".bytes and segment.reference().start == 107
}

test "the first fault is found, with its byte, element and component" {
  (text, fault) = each(
    ("GDS+1+A:B\n?x'", fault_at(:forbidden_byte, 109, 2, 2)),
    ("GDS+A?+B:C:?x\n'", fault_at(:bad_escape, 111, 1, 3)),
    ("MSG'", fault_at(:missing_value, 103, 1)),
    ("MSG+'", fault_at(:missing_value, 104, 1)),
    ("END++A'", fault_at(:missing_value, 104, 1)),
    ("END+5'", fault_at(:missing_value, 105, 2)),
    ("MSG+A+B'", fault_at(:extra_value, 105, 2)),
    ("END+5:6+A'", fault_at(:extra_value, 105, 1, 2)),
  )
  expect scanned(text).byte_fault == fault
}

test "an envelope's value may have 35 bytes" {
  expect scanned("MSG+{"?+".repeat(35)}'").byte_fault is none
}

test "an envelope's value may not have 36 bytes" {
  expect scanned("MSG+{"A".repeat(36)}'").byte_fault == fault_at(:long_value, 139, 1)
}

test "the components of a value are kept, without their escapes or later elements" {
  segment = scanned("WGT+?+1:KG+2:T:3'")
  expect segment.component(1).bytes() == "+1".bytes and segment.component(1).start == 104
  expect segment.component(2).bytes() == "KG".bytes and segment.component(2).start == 108
  expect segment.extra_component_at() is none
}

test "a component that's absent or empty starts at what came in its place" {
  (text, number, start) = each(
    ("WGT'", 1, 103),
    ("WGT+'", 1, 104),
    ("WGT++1'", 1, 104),
    ("WGT+:T'", 1, 104),
    ("WGT+1'", 2, 105),
    ("WGT+1+T'", 2, 105),
    ("WGT+1::T'", 2, 106),
  )
  value = scanned(text).component(number)
  expect value.bytes().is_empty() and value.start == start
}

test "the first component too many is noted, and isn't a fault in the segment's bytes" {
  (text, separator) = each(("DAT+1:'", 105), ("DAT+1:2:3'", 105), ("WGT+1:T::'", 107))
  segment = scanned(text)
  expect segment.extra_component_at() == separator and segment.byte_fault is none
}

test "a component of any length keeps its first 35 bytes" {
  segment = scanned("CON+{"A".repeat(50)}'")
  expect segment.component(1).bytes() == "A".repeat(35).bytes and segment.byte_fault is none
}

test "a segment with no value to check may have any elements and components" {
  expect scanned("NTE++::+{"ميناء طنجة".repeat(5)}+'").byte_fault is none
}
