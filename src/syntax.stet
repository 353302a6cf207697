// The separators that a batch declares, and the table of byte classes that's built from them.
//
// A header is "CMF" and then four bytes: the escape character, the component separator, the element
// separator and the segment terminator. The escape character comes first so that a header in the
// wrong place can't escape its own terminator and swallow the next segment.

must not panic

import masks

const magic = "CMF"
const mark = "\u{feff}"  // a byte-order mark, which may come straight before a header
pub const header_size = 7
pub const marked_header_size = mark.size + header_size
pub const block_size = 32

pub type Class = plain | forbidden | escape | component | element | terminator

// Vector code compares with the four separators directly, and the rest looks bytes up in `classes`.
pub type Syntax { classes: [Class; 256], escape: u8, component: u8, element: u8, terminator: u8 }
  // The two agree.
  claim every byte: u8 {
    (@classes[byte] == :escape) == (byte == @escape)
      and (@classes[byte] == :component) == (byte == @component)
      and (@classes[byte] == :element) == (byte == @element)
      and (@classes[byte] == :terminator) == (byte == @terminator)
      and (@classes[byte] != :plain or (byte >= 32 and byte != 127))
      and (@classes[byte] != :forbidden or byte < 32 or byte == 127)
  }

pub fn Syntax.class_of(self, byte: u8) -> Class { @classes[byte] }

// Whether this is one of the four bytes that the header declared.
pub fn Syntax.is_declared(self, byte: u8) -> Bool {
  claim result == (byte == @escape or byte == @component or byte == @element or byte == @terminator)

  @classes[byte] is not :plain | :forbidden
}

// Returns a bit for each of the `block_size` bytes from `at` that's a terminator, an escape
// character or forbidden.
pub inline fn Syntax.stops(self, bytes: [u8], at: Size) -> u32 {
  require at + block_size <= bytes.size
  claim every lane in 0..block_size {
    has_bit32(result, lane) == (@class_of(bytes[at + lane]) is :terminator | :escape | :forbidden)
  }

  masks.bitmask_x32(lane => {
    byte = bytes[at + lane]
    is_forbidden = ((byte < 32) | (byte == 127)) & (byte != @component) & (byte != @element)
    is_forbidden | (byte == @terminator) | (byte == @escape)
  })
}

// Reads the header that `bytes` starts with. Returns none if it doesn't start with one.
pub fn read_header(bytes: [u8]) -> Syntax? {
  claim (result is not none)
    == (bytes.size >= header_size and bytes.starts_with(magic) and every i in 3..header_size {
      can_declare(bytes[i]) and every j in 3..i { bytes[j] != bytes[i] }
    })

  // The table depends on this header alone, so nothing is left in it from an earlier batch.
  claim if result is some(syntax) {
    every byte: u8 {
      syntax.class_of(byte)
        == if byte == bytes[3] {
          Class.escape
        } else if byte == bytes[4] {
          :component
        } else if byte == bytes[5] {
          :element
        } else if byte == bytes[6] {
          :terminator
        } else if byte < 32 or byte == 127 {
          :forbidden
        } else {
          :plain
        }
    }
  }

  if not bytes.starts_with(magic) { return none }
  [escape, component, element, terminator] = bytes.slice(magic.size, header_size) else return none

  var classes = undeclared_classes
  classes[escape] = :escape
  classes[component] = :component
  classes[element] = :element
  classes[terminator] = :terminator

  are_allowed = can_declare(escape)
    and can_declare(component)
    and can_declare(element)
    and can_declare(terminator)

  // A byte that's declared twice has lost its first class.
  are_distinct =
    classes[escape] == :escape and classes[component] == :component and classes[element] == :element

  if are_allowed and are_distinct {
    Syntax { classes, escape, component, element, terminator }
  } else {
    none
  }
}

// The size of the byte-order mark that `bytes` starts with, or else 0.
pub fn mark_size(bytes: [u8]) -> Size {
  claim result
    == if bytes.size >= 3 and bytes[0] == 0xef and bytes[1] == 0xbb and bytes[2] == 0xbf {
      3
    } else {
      0
    }

  if bytes.starts_with(mark) { mark.size } else { 0 }
}

// Whether `bytes` is too short to be a header, with or without a mark, but more input might make it
// one.
pub fn may_become_header(bytes: [u8]) -> Bool {
  if bytes.size >= marked_header_size { return false }
  unmarked = bytes[mark_size(bytes)..]
  mark.bytes.starts_with(bytes)
    or (unmarked.size < header_size and magic.starts_with(unmarked.first_items(magic.size)))
}

// Whether this is the first byte of a header or of its mark.
pub fn may_begin_header(byte: u8) -> Bool { byte == magic[0] or byte == mark[0] }

// The first place after the first byte where a header or its mark might begin, or else the end of
// `bytes`.
pub fn next_possible_header(bytes: [u8]) -> Size {
  require bytes.size > 0

  1 + (bytes[1..].find_where(may_begin_header) else bytes.size - 1)
}

// Whether a byte is layout, which is ignored between segments.
pub fn is_blank(byte: u8) -> Bool {
  claim result == (byte == 32 or byte == 9 or byte == 13 or byte == 10)

  byte is ' ' | '\t' | '\r' | '\n'
}

// Letters, digits and spaces are needed for tags and data, and bytes above 127 for UTF-8.
fn can_declare(byte: u8) -> Bool {
  claim result == (byte < 128 and byte != ' ' and not byte.is_digit() and not byte.is_letter())

  byte < 128 and byte is not ' ' | '0'..='9' | 'A'..='Z' | 'a'..='z'
}

const undeclared_classes = classify_undeclared()

fn classify_undeclared() -> [Class; 256] {
  var classes = [Class.plain; 256]
  for control in 0..32 { classes[control] = :forbidden }
  classes[127] = :forbidden
  classes
}
