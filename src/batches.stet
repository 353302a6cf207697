// Sorts one batch's segments into messages, and checks the batch's own closing count.

must only panic explicitly

import ./acks { Ack, BatchAck, MessageAck }
import ./faults { Fault, Spot }
import ./messages { Message }
import ./segments { Segment }
import ./syntax { Syntax }

pub type Batch {
  number: Int,
  message: Message? = none,  // the one that's open
  accepted: Size = 0,
  refused: Size = 0,
  trailer: Segment? = none,  // the latest segment, if it's a FIN
}

pub fn Batch.new(number: Int) -> Batch { Batch { number } }

// Inside a message, bytes that look like a header are only a faulty segment. If they changed the
// separators, they would spoil the messages after that one.
pub fn Batch.may_end_here(self) -> Bool { @message is none or @trailer is not none }

// Whether its FIN has come, outside any message.
pub fn Batch.is_closed(self) -> Bool { @message is none and @trailer is not none }

pub fn Batch.add(edit self, segment: Segment, emit: fn(Ack)) {
  // Whatever came before, an MSG starts a message afresh and an END leaves none open.
  claim if segment.tag == :opening { @message == Message(segment) }
  claim if segment.tag == :closing { @message is none }

  @trailer = none
  if segment.tag == :batch_end {
    // This refuses an open message but leaves it open, since the FIN may be a stray one, with the
    // message's END and more messages to come. What follows will tell.
    if edit @message is some(open) { open.interrupt(segment.start) }
    @trailer = segment
    return
  }

  if segment.tag == :opening { @abandon_message(segment.start, emit) }
  if edit @message is some(open) { open.add(segment) } else { @message = Message(segment) }
  if segment.tag == :closing { @acknowledge_message(emit) }
}

// Passes the open message as many segments as its fast path can take, and returns their size.
pub fn Batch.add_run(edit self, bytes: [u8], offset: Size, separators: Syntax) -> Size {
  claim result <= bytes.size

  if @trailer is not none { return 0 }
  edit open = @message else return 0
  open.add_run(bytes, offset, separators)
}

// Ends the batch at this offset, whether or not it was closed.
pub fn Batch.finish(edit self, offset: Size, emit: fn(Ack)) {
  @abandon_message(offset, emit)
  fault = if @trailer is some(trailer) {
    trailer.flaw() else trailer.count_fault(@accepted + @refused)
  } else {
    Fault { problem: :missing_segment(:batch_end), spot: Spot { byte: offset } }
  }

  emit(:batch(BatchAck { batch: @number, accepted: @accepted, refused: @refused, fault }))
}

fn Batch.abandon_message(edit self, offset: Size, emit: fn(Ack)) {
  edit open = @message else return
  open.interrupt(offset)
  @acknowledge_message(emit)
}

fn Batch.acknowledge_message(edit self, emit: fn(Ack)) {
  require @message is some(open) and open.has_verdict()

  message = @message else never
  verdict = message.verdict()
  if verdict is :refused(_) { @refused += 1 } else { @accepted += 1 }
  number = @accepted + @refused
  emit(:message(MessageAck { batch: @number, number, reference: message.reference, verdict }))
  @message = none
}
