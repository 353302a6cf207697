// Checks a stream of batches as it arrives. All of its state has a fixed size.

must only panic explicitly

import ./acks { Ack, send_batch, send_message }
import ./batches { Batch }
import ./faults
import ./messages { Message }
import ./segments { Segment }
import ./syntax { Syntax }

// The most bytes that `feed` has to see at once.
pub const lookahead = syntax.marked_header_size

pub type Checker {
  checks_values: Bool,
  offset: Size = 0,  // of the next byte to be read
  batch_count: Int = 0,
  reading: Reading? = none,   // none before a header, and after a FIN
  is_skipping: Bool = false,  // whether a missing header has been reported since the last one
}
  claim if @reading is some(reading) {
    reading.batch.number == @batch_count and reading.batch.checks_values == @checks_values
  }
  claim if @reading?.segment is some(segment) { not segment.is_complete }

  // Going back to before a pending header takes back no acknowledgment, and loses no message.
  claim if @reading is some(reading) and reading.pending is some(pending) {
    reading.segment?.tag is none
      and reading.batch.message is not none
      and pending.batch.message is not none
      and pending.batch.number == reading.batch.number
      and pending.batch.checks_values == @checks_values
      and pending.batch.answered() == reading.batch.answered()
  }

type Reading {
  syntax: Syntax,
  batch: Batch,
  segment: Segment? = none,
  pending: PendingHeader? = none,
}

// A header that has been found in the input, with any byte-order mark that's straight before it.
type Header {
  start: Size,  // of its mark, if it has one
  is_marked: Bool,
  declared: Syntax,
}

fn Header.size(self) -> Size {
  if @is_marked { syntax.marked_header_size } else { syntax.header_size }
}

// The header that `bytes` starts with, if any. They're at offset `start` of the input.
inline fn Header.at(start: Size, bytes: [u8]) -> Header? {
  mark_size = syntax.mark_size(bytes)
  Header { start, is_marked: mark_size > 0, declared: try syntax.read_header(bytes[mark_size..]) }
}

// A header inside a message, with only blanks after it so far. It starts a batch if an MSG comes
// next. There may be too many blanks to keep, so it's read as a fault in the meantime.
type PendingHeader {
  header: Header,
  batch: Batch,  // as it was just before the header
}

// What one call of `advance` did.
type Step =
  | used(Size)           // this many bytes, and at least one
  | began_pending_batch  // and used none, as they're the new batch's MSG
  | needs_more           // it takes more input to tell what comes next

spec fn Checker.open_batches(self) -> Int { Int(@reading is not none) }

spec fn Checker.open_messages(self) -> Int {
  Int(@reading is some(reading) and reading.batch.message is not none)
}

spec fn Checker.open_segments(self) -> Int {
  Int(@reading is some(reading) and reading.segment is not none)
}

// Whether each segment since `was` has been passed on once, is still open, or has turned out to be
// part of the next batch's header.
spec fn Checker.has_passed_on_segments(self, was: Checker) -> Bool {
  Batch.add.calls.size + @open_segments() + Reading.drop_segment.calls.size
    == Segment.new.calls.size + was.open_segments()
}

spec fn Checker.pending_headers(self) -> Int { Int(@reading?.pending is not none) }

pub fn Checker.new(checks_values: Bool) -> Checker { Checker { checks_values } }

// Reads the next part of the input, and returns how many of its bytes were used. The rest, which
// are fewer than `lookahead`, have to be passed again with what follows them.
pub fn Checker.feed(edit self, bytes: [u8], is_last: Bool, emit: fn(Ack)) -> Size {
  claim result <= bytes.size
  claim if is_last { result == bytes.size } else { bytes.size - result < lookahead }
  claim terminates

  // Every message and batch that begins is acknowledged once, or else is the one that's still open.
  // None is open when the input ends.
  claim send_message.calls.size + @open_messages()
    == Message.new.calls.size + (old self).open_messages()
  claim send_batch.calls.size + @open_batches() == Batch.new.calls.size + (old self).open_batches()
  claim if is_last { @reading is none }

  // They're in order, since each is acknowledged before the next begins.
  claim before send_message(_, _) {
    send_message.calls.size + 1 == Message.new.calls.size + (old self).open_messages()
  }

  claim before send_batch(_, _) {
    send_batch.calls.size + 1 == Batch.new.calls.size + (old self).open_batches()
  }

  // Batches are numbered as they begin, and each of their segments is passed on once.
  claim @batch_count == old @batch_count + Batch.new.calls.size
  claim @has_passed_on_segments(old self)

  var at: Size = 0
  while at < bytes.size {
    decreases 2 * (bytes.size - at) + @pending_headers()
    invariant send_message.calls.size + @open_messages()
      == Message.new.calls.size + (old self).open_messages()
    invariant send_batch.calls.size + @open_batches()
      == Batch.new.calls.size + (old self).open_batches()
    invariant @batch_count == old @batch_count + Batch.new.calls.size
    invariant @has_passed_on_segments(old self)

    match @advance(bytes[at..], is_last, emit) {
      :used(size) => {
        at += size
        @offset = faults.offset_after(@offset, size)
      }
      :began_pending_batch => {}
      :needs_more => return at
    }
  }

  if is_last { @finish(emit) }
  at
}

// Reads a blank, a header, a run of segments or part of one.
fn Checker.advance(edit self, rest: [u8], is_last: Bool, emit: fn(Ack)) -> Step {
  require rest.size > 0
  claim match result {
    :used(size) => 0 < size <= rest.size
    :began_pending_batch => @pending_headers() < (old self).pending_headers()
    :needs_more => not is_last and rest.size < lookahead
  }

  claim @has_passed_on_segments(old self)
  claim send_batch.calls.size + @open_batches() == Batch.new.calls.size + (old self).open_batches()
  claim send_message.calls.size + @open_messages()
    == Message.new.calls.size + (old self).open_messages()

  // A header starts a batch between messages, in a FIN there, or once an MSG has come after it.
  // Nothing else changes the separators. A mark straight before a header counts as its start.
  spec header = (old self).header_to_obey(rest)
  spec size_with_mark = syntax.mark_size(rest) + syntax.header_size
  claim if header is some(declared) {
    @reading == Reading { syntax: declared, batch: Batch(@batch_count, @checks_values) }
      and @batch_count == old @batch_count + 1
      and if (old @reading)?.pending is none {
        result.has_used(size_with_mark)
      } else {
        result is :began_pending_batch
      }
  } else {
    @batch_count == old @batch_count
      and (@reading is none or @reading?.syntax == (old @reading)?.syntax)
  }

  // Inside a message, a header at the start of a segment is pending for as long as blanks follow
  // it.
  claim if result is not :needs_more {
    @reading?.pending == (old self).pending_after(rest)
      and (@reading?.pending is none
        or result.has_used(if syntax.is_blank(rest[0]) { 1 } else { size_with_mark }))
  }

  // The batch before a header ends where the header starts, as it was then.
  claim before Batch.finish(batch, end, _) {
    if (old @reading)?.pending is some(pending) {
      end == pending.header.start and batch == pending.batch
    } else {
      header is none or end == old @offset
    }
  }

  // While a message is open, its batch goes on with the same separators, unless another message
  // begins.
  claim if old @reading is some(was)
      and was.batch.message is not none
      and not rest.starts_with("MSG") {
    @reading is some(now) and now.syntax == was.syntax
  }

  // A properly closed message leaves nothing behind but the counts and the barred reference,
  // whatever faults it had.
  claim if old @reading is some(was) and was.closing_end(rest) is some(end) {
    result.has_used(end) and @is_between_messages(was.syntax)
  }

  if @settle_pending_header(rest, is_last, emit) is some(step) { return step }
  if syntax.is_blank(rest[0]) and not @is_in_segment() { return :used(1) }
  if @look_for_header(rest, is_last, emit) is some(step) { return step }
  if @reading is none { @skip_byte(emit) } else { @read_segments(rest, is_last, emit) }
}

// Reads what follows a pending header. Returns none if no header is pending, or if it turns out to
// be only a fault, as it has already been read.
inline fn Checker.settle_pending_header(
  edit self,
  rest: [u8],
  is_last: Bool,
  emit: fn(Ack),
) -> Step? {
  require rest.size > 0

  edit reading = @reading else return none
  pending = reading.pending else return none
  if syntax.is_blank(rest[0]) { return :used(@read_as_fault(rest[..1], emit)) }
  if not is_last and rest.size < segments.head_size { return :needs_more }

  if segments.read_tag(rest, pending.header.declared) != :opening {
    reading.pending = none
    return none
  }

  // The old batch ends as it was before the header was read as a fault.
  header = pending.header
  reading.batch = pending.batch
  reading.pending = none
  if reading.segment is not none { reading.drop_segment() }
  @begin_batch(header, emit)
  :began_pending_batch
}

// Reads a header, which starts a batch, or inside a message becomes pending. Returns none if no
// header is seen here.
inline fn Checker.look_for_header(edit self, rest: [u8], is_last: Bool, emit: fn(Ack)) -> Step? {
  require rest.size > 0

  if not syntax.may_begin_header(rest[0]) or not @can_see_header() { return none }
  header = Header.at(@offset, rest) else {
    return if not is_last and syntax.may_become_header(rest) { :needs_more } else { none }
  }

  if edit @reading is some(reading) and reading.batch.message is not none {
    reading.pending = PendingHeader { header, batch: reading.batch }
    return :used(@read_as_fault(rest[..header.size()], emit))
  }

  @begin_batch(header, emit)
  :used(header.size())
}

// A header isn't seen in the middle of a segment, unless that's a FIN outside any message.
fn Checker.can_see_header(self) -> Bool {
  reading = @reading else return true
  reading.segment is none or reading.is_in_fin_between_messages()
}

// Passes over a byte that's outside any batch.
fn Checker.skip_byte(edit self, emit: fn(Ack)) -> Step {
  @report_no_header(@offset, emit)
  :used(1)
}

// Reads a run of segments by the fast path if it can, and otherwise all or part of one.
inline fn Checker.read_segments(edit self, rest: [u8], is_last: Bool, emit: fn(Ack)) -> Step {
  require rest.size > 0

  edit reading = @reading else panic("a batch is open")
  if reading.segment is none {
    run_size = reading.batch.add_run(rest, @offset, reading.syntax)
    if run_size > 0 { return :used(run_size) }

    if not is_last and rest.size < segments.head_size { return :needs_more }
    reading.segment = Segment(segments.read_tag(rest, reading.syntax), @offset, @checks_values)
  }

  :used(@scan_segment(rest, emit))
}

fn Checker.is_in_segment(self) -> Bool { @reading is some(reading) and reading.segment is not none }

// Forgets a segment whose bytes have turned out to be a header's. A claim counts these calls.
fn Reading.drop_segment(edit self) { @segment = none }

// Whether a FIN that's outside any message is being read. A header may begin anywhere in one.
fn Reading.is_in_fin_between_messages(self) -> Bool {
  @batch.message is none and @segment?.tag == :fin
}

spec fn Step.has_used(self, size: Int) -> Bool { self is :used(used) and used == size }

// The separators of the header that starts a batch at this point, if one does.
spec fn Checker.header_to_obey(self, rest: [u8]) -> Syntax? {
  reading = @reading else return header_in(rest)
  if reading.pending is some(pending) {
    declared = pending.header.declared
    if starts_with_tag(rest, "MSG", declared) { declared } else { none }
  } else if reading.batch.message is none
      and (reading.segment is none or reading.segment?.tag == :fin) {
    header_in(rest)
  } else {
    none
  }
}

// The header that `bytes` starts with, after one mark or none.
spec fn header_in(bytes: [u8]) -> Syntax? { syntax.read_header(bytes[syntax.mark_size(bytes)..]) }

spec fn Checker.pending_after(self, rest: [u8]) -> PendingHeader? {
  reading = try @reading
  if syntax.is_blank(try rest.first()) { return reading.pending }
  if reading.batch.message is none or reading.segment is not none { return none }
  is_marked = syntax.mark_size(rest) > 0
  header = Header { start: @offset, is_marked, declared: try header_in(rest) }
  PendingHeader { header, batch: reading.batch }
}

spec fn starts_with_tag(bytes: [u8], code: Str, separators: Syntax) -> Bool {
  bytes.size > 3
    and bytes[..3] == code.bytes
    and separators.class_of(bytes[3]) is :element | :terminator
}

// Whether a batch with these separators is open, and holds nothing but its number, its counts and
// the barred reference.
spec fn Checker.is_between_messages(self, separators: Syntax) -> Bool {
  @reading is some(reading)
    and reading == Reading { syntax: separators, batch: reading.batch }
    and reading.batch.is_between_messages()
}

// If an END is being read or starts here, this is just after its first terminator that isn't
// escaped.
spec fn Reading.closing_end(self, rest: [u8]) -> Int? {
  if @segment is some(segment) {
    if segment.tag == :closing { segment.end_in(rest, @syntax) } else { none }
  } else if starts_with_tag(rest, "END", @syntax) {
    segments.end_of(rest, 0, @syntax)
  } else {
    none
  }
}

// Reads a pending header, or a blank after it, with the old separators, and returns its size. No
// segment that starts in those bytes has a tag, so they can't end the message.
fn Checker.read_as_fault(edit self, bytes: [u8], emit: fn(Ack)) -> Size {
  proved require @reading?.pending is not none
  claim send_message.calls.size == 0 and Message.new.calls.size == 0
  claim Batch.finish never called
  claim @has_passed_on_segments(old self)

  for at, byte in bytes {
    invariant @reading?.pending is not none
    invariant send_message.calls.size == 0 and Message.new.calls.size == 0
    invariant @has_passed_on_segments(old self)

    edit reading = @reading else panic("a batch is open")
    if reading.segment is none {
      if syntax.is_blank(byte) { continue }

      // The only letters here are CMF, so there's no need to look ahead for a tag.
      reading.segment = Segment(tag: none, start: faults.offset_after(@offset, at))
    }

    // This is why no message ends or begins.
    prove reading.batch.message is not none and reading.segment?.tag is none
    _ = @scan_segment([byte], emit)
  }

  bytes.size
}

fn Checker.scan_segment(edit self, rest: [u8], emit: fn(Ack)) -> Size {
  require rest.size > 0
  claim 0 < result <= rest.size
  claim if old @reading is some(was) and was.closing_end(rest) is some(end) {
    result == end and @is_between_messages(was.syntax)
  }

  // In a FIN outside any message, it passes over no byte that could begin a header or its mark.
  claim if old @reading is some(was) and was.batch.message is none and was.segment?.tag == :fin {
    every at in 1..result { rest[at] != 'C' and rest[at] != 0xef }
  }

  edit reading = @reading else panic("a batch is open")
  limit = if reading.is_in_fin_between_messages() {
    syntax.next_possible_header(rest)
  } else {
    rest.size
  }

  edit segment = reading.segment else panic("a segment has begun")
  used = segment.scan(rest[..limit], reading.syntax)
  if segment.is_complete {
    end = segment.next.byte
    reading.batch.add(segment, emit)
    reading.segment = none
    if reading.batch.has_ended() { @end_batch(end, emit) }
  }

  used
}

fn Checker.begin_batch(edit self, header: Header, emit: fn(Ack)) {
  @end_batch(header.start, emit)
  if header.is_marked { @report_no_header(header.start, emit) }
  @batch_count += 1
  @reading = Reading { syntax: header.declared, batch: Batch(@batch_count, @checks_values) }
  @is_skipping = false
}

fn Checker.end_batch(edit self, offset: Size, emit: fn(Ack)) {
  edit reading = @reading else return
  if reading.segment is some(unfinished) { reading.batch.add(unfinished, emit) }
  reading.batch.finish(offset, emit)
  @reading = none
}

fn Checker.report_no_header(edit self, offset: Size, emit: fn(Ack)) {
  if not @is_skipping { emit(:no_header(offset)) }
  @is_skipping = true
}

fn Checker.finish(edit self, emit: fn(Ack)) {
  @end_batch(@offset, emit)

  // An empty transfer mustn't look like one that went well.
  if @batch_count == 0 { @report_no_header(@offset, emit) }
}

// This is here for its claim. On `feed` itself, the claim would also cover the caller's `emit`.
pub fn feed_silently(edit checker: Checker, bytes: [u8], is_last: Bool) -> Size {
  claim never allocates

  checker.feed(bytes, is_last, _ => {})
}
