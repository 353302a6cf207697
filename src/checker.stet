// Checks a stream of batches as it arrives. All of its state has a fixed size.

must only panic explicitly

import ./acks { Ack, send_batch, send_message }
import ./batches { Batch }
import ./faults
import ./messages { Message }
import ./segments { Segment }
import ./syntax { Syntax }

// The most bytes that `feed` has to see at once.
pub const lookahead = syntax.header_size

pub type Checker {
  offset: Size = 0,  // of the next byte to be read
  batch_count: Int = 0,
  reading: Reading? = none,   // none before a header, and after a FIN
  is_skipping: Bool = false,  // whether a missing header has been reported since the last one
}
  claim if @reading is some(reading) { reading.batch.number == @batch_count }
  claim if @reading?.segment is some(segment) { not segment.is_complete }

type Reading { syntax: Syntax, batch: Batch, segment: Segment? = none }

spec fn Checker.open_batches(self) -> Int { Int(@reading is not none) }

spec fn Checker.open_messages(self) -> Int {
  Int(@reading is some(reading) and reading.batch.message is not none)
}

spec fn Checker.open_segments(self) -> Int {
  Int(@reading is some(reading) and reading.segment is not none)
}

pub fn Checker.new() -> Checker { Checker {} }

// Reads the next part of the input, and returns how many of its bytes were used. The rest, which
// are fewer than `lookahead`, have to be passed again with what follows them.
pub fn Checker.feed(edit self, bytes: [u8], is_last: Bool, emit: fn(Ack)) -> Size {
  claim result <= bytes.size
  claim if is_last { result == bytes.size } else { bytes.size - result < lookahead }
  claim terminates

  // Every message and batch that begins is acknowledged once, or else is the one that's still open.
  // None is open when the input ends.
  claim send_message.calls.size + @open_messages()
    == Message.new.calls.size + (old self).open_messages()
  claim send_batch.calls.size + @open_batches() == Batch.new.calls.size + (old self).open_batches()
  claim if is_last { @reading is none }

  // They're in order, since each is acknowledged before the next begins.
  claim before send_message(_, _) {
    send_message.calls.size + 1 == Message.new.calls.size + (old self).open_messages()
  }

  claim before send_batch(_, _) {
    send_batch.calls.size + 1 == Batch.new.calls.size + (old self).open_batches()
  }

  // Batches are numbered as they begin, and each of their segments is passed on once.
  claim @batch_count == old @batch_count + Batch.new.calls.size
  claim Batch.add.calls.size + @open_segments()
    == Segment.new.calls.size + (old self).open_segments()

  var at: Size = 0
  while at < bytes.size {
    decreases bytes.size - at
    invariant send_message.calls.size + @open_messages()
      == Message.new.calls.size + (old self).open_messages()
    invariant send_batch.calls.size + @open_batches()
      == Batch.new.calls.size + (old self).open_batches()
    invariant @batch_count == old @batch_count + Batch.new.calls.size
    invariant Batch.add.calls.size + @open_segments()
      == Segment.new.calls.size + (old self).open_segments()

    used = @advance(bytes[at..], is_last, emit) else break
    at += used
    @offset = faults.offset_after(@offset, used)
  }

  if is_last { @finish(emit) }
  at
}

// Reads a blank, a header, a run of segments or part of one, and returns its size. Returns none if
// it takes more input to tell which comes next.
fn Checker.advance(edit self, rest: [u8], is_last: Bool, emit: fn(Ack)) -> Size? {
  require rest.size > 0
  claim if result is some(used) {
    0 < used <= rest.size
  } else {
    not is_last and rest.size < lookahead
  }

  // A header starts a batch wherever one may stand, and nothing else changes the separators.
  spec header = if (old self).may_take_header() { syntax.read_header(rest) } else { none }
  claim if header is some(declared) {
    result == syntax.header_size
      and @reading == Reading { syntax: declared, batch: Batch(@batch_count) }
      and @batch_count == old @batch_count + 1
  } else {
    @batch_count == old @batch_count
      and (@reading is none or @reading?.syntax == (old @reading)?.syntax)
  }

  // So while a message is open, its batch goes on with the same separators, unless a FIN is
  // followed by a header.
  claim if old @reading is some(was)
      and was.batch.message is not none
      and (was.batch.trailer is none or syntax.read_header(rest) is none) {
    @reading is some(now) and now.syntax == was.syntax
  }

  // A properly closed message leaves nothing behind but the counts, whatever faults it had.
  claim if old @reading is some(was) and was.closing_end(rest) is some(end) {
    result == end and @is_between_messages(was.syntax)
  }

  if @reading is some(reading) and reading.segment is not none { return @scan_segment(rest, emit) }
  if syntax.is_blank(rest[0]) { return 1 }

  if @expects_header() {
    if syntax.read_header(rest) is some(declared) {
      @begin_batch(declared, emit)
      return syntax.header_size
    }

    if not is_last and syntax.may_become_header(rest) { return none }
  }

  edit reading = @reading else {
    @report_no_header(emit)
    return 1
  }

  run_size = reading.batch.add_run(rest, @offset, reading.syntax)
  if run_size > 0 { return run_size }

  if not is_last and rest.size < segments.head_size { return none }
  reading.segment = Segment(rest, @offset, reading.syntax)
  @scan_segment(rest, emit)
}

// Whether no segment has begun, and either no message is open or a FIN has just come.
spec fn Checker.may_take_header(self) -> Bool {
  reading = @reading else return true
  reading.segment is none and (reading.batch.message is none or reading.batch.trailer is not none)
}

// Whether a batch with these separators is open, and holds nothing but its number and its counts.
spec fn Checker.is_between_messages(self, separators: Syntax) -> Bool {
  @reading is some(reading)
    and reading == Reading { syntax: separators, batch: reading.batch }
    and reading.batch.is_between_messages()
}

// If an END is being read or starts here, this is just after its first terminator that isn't
// escaped.
spec fn Reading.closing_end(self, rest: [u8]) -> Int? {
  if @segment is some(segment) {
    if segment.tag == :closing { segment.end_in(rest, @syntax) } else { none }
  } else if rest.size > 3
      and rest[..3] == "END".bytes
      and @syntax.class_of(rest[3]) is :element | :terminator {
    segments.end_of(rest, 0, @syntax)
  } else {
    none
  }
}

fn Checker.expects_header(self) -> Bool {
  reading = @reading else return true
  reading.batch.may_end_here()
}

fn Checker.scan_segment(edit self, rest: [u8], emit: fn(Ack)) -> Size {
  require rest.size > 0
  claim 0 < result <= rest.size
  claim if old @reading is some(was) and was.closing_end(rest) is some(end) {
    result == end and @is_between_messages(was.syntax)
  }

  edit reading = @reading else panic("a batch is open")
  edit segment = reading.segment else panic("a segment has begun")
  used = segment.scan(rest, reading.syntax)
  if segment.is_complete {
    end = segment.next.byte
    reading.batch.add(segment, emit)
    reading.segment = none
    if reading.batch.is_closed() { @end_batch(end, emit) }
  }

  used
}

fn Checker.begin_batch(edit self, declared: Syntax, emit: fn(Ack)) {
  @end_batch(@offset, emit)
  @batch_count += 1
  @reading = Reading { syntax: declared, batch: Batch(@batch_count) }
  @is_skipping = false
}

fn Checker.end_batch(edit self, offset: Size, emit: fn(Ack)) {
  edit reading = @reading else return
  if reading.segment is some(unfinished) { reading.batch.add(unfinished, emit) }
  reading.batch.finish(offset, emit)
  @reading = none
}

fn Checker.report_no_header(edit self, emit: fn(Ack)) {
  if not @is_skipping { emit(:no_header(@offset)) }
  @is_skipping = true
}

fn Checker.finish(edit self, emit: fn(Ack)) {
  @end_batch(@offset, emit)

  // An empty transfer mustn't look like one that went well.
  if @batch_count == 0 { @report_no_header(emit) }
}

// This is here for its claim. On `feed` itself, the claim would also cover the caller's `emit`.
pub fn feed_silently(edit stream: Checker, bytes: [u8], is_last: Bool) -> Size {
  claim never allocates

  stream.feed(bytes, is_last, _ => {})
}
