// Reads one segment, from as many pieces of input as it's spread over.

must only panic explicitly

import ./contents { Contents, Value, empty_value }
import ./faults { Fault, Problem, Spot }
import ./syntax { Class, Syntax, block_size }
import ./tags { Tag, ValueCount }

// A tag and the separator after it.
pub const head_size = 4

pub type Segment {
  pub readonly tag: Tag?,  // none if it's not in the table
  pub readonly start: Size,
  pub readonly next: Spot,    // where the next byte will be
  byte_fault: Fault? = none,  // the first in the bytes that it has so far
  contents: Contents,
  pub readonly is_complete: Bool = false,
  escape_at: Size? = none,  // the offset of the last byte, if it escapes the next
}

// Starts a segment at offset `start` of the input. Pass all its bytes to `scan`, even its tag's.
pub fn Segment.new(tag: Tag?, start: Size, checks_values: Bool = false) -> Segment {
  // `scan` only promises the elements that are counted here, and adds to what they already hold.
  claim result.kept_elements() == match result.tag {
    some(:opening | :fin) => 1
    some(:closing) => 2
    else => 0
  }

  claim result.next.element == 0 and every number: ValueCount {
    result.element(number).bytes().is_empty() and result.component(number).bytes().is_empty()
  }

  Segment { tag, start, next: Spot { byte: start }, contents: Contents.new(tag, checks_values) }
}

// Returns the tag of the segment that `bytes` starts with, if it's one of the table's. Pass at
// least `head_size` bytes, unless the input ends sooner.
pub inline fn read_tag(bytes: [u8], syntax: Syntax) -> Tag? {
  claim every tag: Tag {
    (result == tag)
      == (bytes.size > 3
        and bytes[..3] == tag.code.bytes
        and syntax.class_of(bytes[3]) is :element | :terminator)
  }

  if bytes.size < head_size or syntax.class_of(bytes[3]) is not :element | :terminator {
    return none
  }

  tags.find(bytes.load_le32(0) & 0xff_ffff)
}

// Where a segment ends, which is just after its first terminator from `at` on that isn't escaped.
pub spec fn end_of(bytes: [u8], at: Int, syntax: Syntax) -> Int? {
  require at >= 0
  decreases bytes.size + 1 - at
  claim if result is some(end) { at < end <= bytes.size }

  if at >= bytes.size { return none }
  match syntax.class_of(bytes[at]) {
    :terminator => at + 1
    :escape => end_of(bytes, at + 2, syntax)
    else => end_of(bytes, at + 1, syntax)
  }
}

// Whether a segment goes from `at` to its end with no forbidden byte and no bad escape.
pub spec fn is_clean(bytes: [u8], at: Int, syntax: Syntax) -> Bool {
  require at >= 0
  decreases bytes.size + 1 - at

  if at >= bytes.size { return false }
  match syntax.class_of(bytes[at]) {
    :terminator => true
    :forbidden => false
    :escape =>
      at + 1 < bytes.size and syntax.is_declared(bytes[at + 1]) and is_clean(bytes, at + 2, syntax)
    else => is_clean(bytes, at + 1, syntax)
  }
}

// Finds the end of the segment at `start`, a block of bytes at a time. Returns none if its bytes
// have a fault, or if it runs into the last block of `bytes`. Such a segment needs `scan`.
pub inline fn find_clean_end(bytes: [u8], start: Size, syntax: Syntax) -> Size? {
  // It finds the end that `scan` would, and passes over no fault.
  claim if result is some(end) {
    end_of(bytes, start, syntax) == end and is_clean(bytes, start, syntax)
  }

  var at = start
  while at + block_size < bytes.size {
    invariant end_of(bytes, at, syntax) == end_of(bytes, start, syntax)
    invariant is_clean(bytes, at, syntax) == is_clean(bytes, start, syntax)

    stops = syntax.stops(bytes, at)
    spec passed = at + stops.trailing_zeros()
    proof data_is_passed_over(bytes, at, passed, syntax)
    if stops == 0 {
      at += block_size
      continue
    }

    at += stops.trailing_zeros()
    match syntax.class_of(bytes[at]) {
      :terminator => return at + 1
      :escape if syntax.is_declared(bytes[at + 1]) => at += 2
      else => return none
    }
  }

  none
}

proof fn data_is_passed_over(bytes: [u8], from: Int, to: Int, syntax: Syntax) {
  require 0 <= from <= to <= bytes.size
  require every i in from..to { syntax.class_of(bytes[i]) is :plain | :component | :element }
  decreases to - from
  claim end_of(bytes, to, syntax) == end_of(bytes, from, syntax)
  claim is_clean(bytes, to, syntax) == is_clean(bytes, from, syntax)

  if from < to { data_is_passed_over(bytes, from + 1, to, syntax) }
}

pub proof fn earlier_bytes_are_ignored(bytes: [u8], start: Int, at: Int, syntax: Syntax) {
  require 0 <= start <= bytes.size, at >= 0
  decreases bytes.size + 1 - at
  claim (end_of(bytes, start + at, syntax) else start)
    == start + (end_of(bytes[start..], at, syntax) else 0)
  claim is_clean(bytes, start + at, syntax) == is_clean(bytes[start..], at, syntax)

  if start + at < bytes.size {
    earlier_bytes_are_ignored(bytes, start, at + 1, syntax)
    earlier_bytes_are_ignored(bytes, start, at + 2, syntax)
  }
}

// Reads up to the segment's terminator or the end of `bytes`, and returns how many bytes it read.
pub fn Segment.scan(edit self, bytes: [u8], syntax: Syntax) -> Size {
  claim result <= bytes.size
  claim if bytes.size > 0 { result > 0 }
  claim @tag == old @tag and @start == old @start and @next.byte == old @next.byte + result

  // It stops at the first terminator that isn't escaped, by a byte of this piece or of the last.
  spec end = (old self).end_in(bytes, syntax)
  claim if not old @is_complete {
    @is_complete == (end is not none) and result == (end else bytes.size)
  }

  // Outside the envelope, a segment's only faults are forbidden bytes and bad escapes.
  claim if (old self).is_fresh_body() and @is_complete {
    (@byte_fault is none) == is_clean(bytes, 0, syntax)
  }

  // In the envelope, a segment with no fault has kept all the data of each element, and no more.
  claim @kept_elements() == (old self).kept_elements()
  claim every number in 1..=@kept_elements() {
    if not old @is_complete and @byte_fault is none {
      @element(number).bytes() == (old self).element_with(number, bytes, 0, syntax)
    }
  }

  for at, byte in bytes {
    invariant @kept_elements() == (old self).kept_elements()
    invariant every number in 1..=@kept_elements() {
      if not old @is_complete and @byte_fault is none {
        @element_with(number, bytes, at, syntax)
          == (old self).element_with(number, bytes, 0, syntax)
      }
    }

    invariant old @is_complete or not @is_complete
    invariant end_of(bytes, at + Int(@escape_at is not none), syntax) == end
    invariant if (old self).is_fresh_body() {
      is_clean(bytes, 0, syntax)
        == (@byte_fault is none
          and (@escape_at is none or (at < bytes.size and syntax.is_declared(bytes[at])))
          and is_clean(bytes, at + Int(@escape_at is not none), syntax))
    }

    @add(byte, syntax)
    @next.byte += 1
    if @is_complete { return at + 1 }
  }

  bytes.size
}

// The slow path's reading of a segment that comes in one piece, and how many bytes it read.
pub fn scan_whole(bytes: [u8], start: Size, syntax: Syntax) -> (Segment, Size) {
  claim result.0.tag == read_tag(bytes, syntax) and result.0.start == start
  claim if end_of(bytes, 0, syntax) is some(end) { result.0.is_complete and result.1 == end }
  claim if result.0.tag?.element_count is none and result.0.is_complete {
    (result.0.cut_or_byte_fault() is none) == is_clean(bytes, 0, syntax)
  }

  var segment = Segment(read_tag(bytes, syntax), start)
  size = segment.scan(bytes, syntax)
  (segment, size)
}

// Where it ends in the next piece of input, if it does.
pub spec fn Segment.end_in(self, bytes: [u8], syntax: Syntax) -> Int? {
  end_of(bytes, Int(@escape_at is not none), syntax)
}

spec fn Segment.kept_elements(self) -> Int {
  if @contents is :elements(elements) { elements.count } else { 0 }
}

// What one of its elements is, once the bytes from `at` are added to it.
spec fn Segment.element_with(
  self,
  number: ValueCount,
  bytes: [u8],
  at: Int,
  syntax: Syntax,
) -> [u8] {
  require at >= 0

  @element(number).bytes()
    + data_of(bytes, at, number - @next.element, @escape_at is not none, syntax)
}

// The data, without escape characters, of the element that's `ahead` element separators on.
spec fn data_of(bytes: [u8], at: Int, ahead: Int, is_escaped: Bool, syntax: Syntax) -> [u8] {
  require at >= 0
  decreases bytes.size - at

  if at >= bytes.size { return [] }
  match if is_escaped { Class.plain } else { syntax.class_of(bytes[at]) } {
    :terminator => []
    :escape => data_of(bytes, at + 1, ahead, true, syntax)
    :element => data_of(bytes, at + 1, ahead - 1, false, syntax)
    _ if ahead == 0 => [bytes[at]] + data_of(bytes, at + 1, ahead, false, syntax)
    else => data_of(bytes, at + 1, ahead, false, syntax)
  }
}

// Whether it isn't part of the envelope, and scanning it has nothing to carry on from.
spec fn Segment.is_fresh_body(self) -> Bool {
  @kept_elements() == 0 and @byte_fault is none and @escape_at is none and not @is_complete
}

// Whether it's a terminator alone.
pub fn Segment.is_empty(self) -> Bool { @tag is none and @is_complete and @next.byte - @start == 1 }

// A fault of the whole segment, which is placed at its first byte.
pub fn Segment.fault_at_start(self, problem: Problem) -> Fault {
  Fault { problem, spot: Spot { byte: @start } }
}

// The fault in a segment that will get no more bytes. Being cut short comes before any other.
pub fn Segment.cut_or_byte_fault(self) -> Fault? {
  claim (result is none) == (@is_complete and @byte_fault is none)

  if @is_complete { @byte_fault } else { Fault { problem: :cut_short, spot: @next } }
}

// The reference in an MSG or an END.
pub fn Segment.reference(self) -> read Value {
  claim if @tag == :opening { result == @element(1) }
  claim if @tag == :closing { result == @element(2) }

  @element(if @tag == :closing { 2 } else { 1 })
}

// The count in an END or a FIN, if it's a number.
pub spec fn Segment.closing_count(self) -> Int? { @element(1).bytes().parse_digits(10) }

pub fn Segment.count_fault(self, actual: Int) -> Fault? {
  count = @element(1)
  if count.bytes().parse_digits(10) == actual { return none }
  Fault { problem: :wrong_count(actual), spot: Spot { byte: count.start, element: 1 } }
}

// An element of an MSG, an END or a FIN. In any other segment it's empty.
fn Segment.element(self, number: ValueCount) -> read Value {
  if @contents is :elements(elements) { elements.values[number - 1] } else { empty_value }
}

// A component of element 1, in a segment that `--values` checks. In any other it's empty.
pub fn Segment.component(self, number: ValueCount) -> read Value {
  if @contents is :components(components) { components.values[number - 1] } else { empty_value }
}

// The offset of the separator before a component too many in that element.
pub fn Segment.extra_component_at(self) -> Size? {
  if @contents is :components(components) { components.extra_at } else { none }
}

fn Segment.add(edit self, byte: u8, syntax: Syntax) {
  // Most bytes are plain, so they're spared the jump that the `match` makes.
  class = @classify(byte, syntax)
  if class == :plain { return @keep(byte) }

  match class {
    :plain => never
    :forbidden => @report(:forbidden_byte, @next)
    :escape => @escape_at = @next.byte
    :component => @add_separator(:component)
    :element => @add_separator(:element)
    :terminator => {
      @add_separator(:terminator)
      @is_complete = true
    }
  }
}

// An escaped byte is plain, whatever it would be otherwise.
inline fn Segment.classify(edit self, byte: u8, syntax: Syntax) -> Class {
  match @escape_at {
    none => syntax.class_of(byte)
    some(escape_at) => {
      if not syntax.is_declared(byte) { @report(:bad_escape, Spot { ..@next, byte: escape_at }) }
      @escape_at = none
      :plain
    }
  }
}

inline fn Segment.keep(edit self, byte: u8) {
  if edit @contents is :elements(elements) {
    if not elements.add_byte(byte, @next) { @report(:long_value, @next) }
  } else if edit @contents is :components(components) {
    components.add_byte(byte, @next)
  }
}

inline fn Segment.add_separator(edit self, separator: Class) {
  if edit @contents is :elements(elements) {
    if elements.add_separator(separator, @next) is some(fault) {
      @report(fault.problem, fault.spot)
    }
  } else if edit @contents is :components(components) {
    components.add_separator(separator, @next)
  }

  @next = @next.past(separator)
}

fn Segment.report(edit self, problem: Problem, spot: Spot) {
  if @byte_fault is none { @byte_fault = Fault { problem, spot } }
}
