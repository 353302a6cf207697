// Sorts one batch's segments into messages, and checks the batch's own closing count.

must only panic explicitly

import ./acks { Ack, BatchAck, MessageAck, send_batch, send_message }
import ./faults { Fault, Spot }
import ./messages { Message }
import ./repeats { Repeats, has_whole_reference }
import ./segments { Segment }
import ./syntax { Syntax }

pub type Batch {
  pub readonly number: Int,
  pub readonly checks_values: Bool,
  pub readonly message: Message? = none,  // the one that's open
  accepted: Size = 0,
  refused: Size = 0,
  pub readonly fin: Segment? = none,  // the latest segment, if it's a FIN
  repeats: Repeats,
  // the last acknowledgment that was sent, but for those of stray messages
  latest: ProofOnly<MessageAck?> = proof_only(none),
}
  claim if @message is some(open) {
    open.is_up_to_date() and open.checks_values() == @checks_values
  }
  claim @repeats.is_enforced == @checks_values
  claim if @message is some(open) {
    open.is_repeat == (@repeats.kind == :repeat)
  } else {
    @repeats.kind == :stray
  }

  // A message with a sound MSG is a repeat exactly when its reference is barred.
  claim if @message?.reference is some(reference) {
    @repeats.kind == if @repeats.bars(reference) { :repeat } else { :ordinary }
  }

  // With `--values`, an accepted message's reference stays barred past any stray ones.
  claim if @checks_values and @latest is some(ack) and ack.verdict is :accepted(_, _, _) {
    @repeats.barred == ack.reference
  }
  claim every method {
    @number == old @number and @checks_values == old @checks_values
  }

  // A sender takes a repeat to be booked already, so only accepting a message bars its reference.
  claim every method {
    @repeats.barred is none
      or @repeats.barred == old @repeats.barred
      or (@accepted > old @accepted and @repeats.barred == (old @message)?.reference)
  }

// How many of its messages have been acknowledged, and how many have begun.
pub spec fn Batch.answered(self) -> Int { @accepted + @refused }
pub spec fn Batch.begun(self) -> Int { @answered() + Int(@message is not none) }

// Whether all that it holds is its number, the option, its counts and the barred reference.
pub spec fn Batch.is_between_messages(self) -> Bool {
  self == Batch {
    number: @number,
    checks_values: @checks_values,
    accepted: @accepted,
    refused: @refused,
    repeats: @repeats,
    latest: @latest,
  } and @repeats.kind == :stray
}

pub fn Batch.new(number: Int, checks_values: Bool) -> Batch {
  claim result.checks_values == checks_values and result.repeats.barred is none
  claim result.number == number and result.begun() == 0 and result.is_between_messages()

  Batch { number, checks_values, repeats: Repeats(is_enforced: checks_values) }
}

// Whether a FIN has come outside any message. Even a wrong one ends the batch.
pub fn Batch.has_ended(self) -> Bool { @message is none and @fin is not none }

pub fn Batch.add(edit self, segment: Segment, emit: fn(Ack)) {
  // Whatever came before, an MSG starts a message afresh and an END leaves nothing of it behind,
  // but for the barred reference.
  claim if segment.tag == :opening {
    is_repeat = has_whole_reference(segment) and @repeats.bars(segment.reference())
    @message == Message(segment, @checks_values, is_repeat) and @repeats.kind != :stray
  }

  claim if segment.tag == :closing { @is_between_messages() }
  claim @fin == if segment.tag == :fin { segment } else { none }

  // A message begins at an MSG, or at anything but a FIN when none is open. Any other segment
  // joins the open one.
  spec begins = segment.tag == :opening or (old @message is none and segment.tag != :fin)
  claim @begun() == (old self).begun() + Int(begins)
  claim if old @message is some(open) and segment.tag is not some(:opening | :closing) {
    @message is some(now)
      and now.reference == open.reference
      and now.is_repeat == open.is_repeat
      and now.entries == open.entries_with(segment)
      and now.tags
        == open.tags + [if segment.tag == :fin { none } else { messages.tag_if_faultless(segment) }]
  }

  // An open message is stray for as long as all its segments are empty.
  spec was_stray = old @repeats.kind == :stray
  claim if @message is not none and segment.tag != :opening {
    (@repeats.kind == :stray) == (was_stray and segment.is_empty())
  }

  // Each message that ends here is acknowledged once, with the next number.
  claim send_message.calls.size == @answered() - (old self).answered()
  claim before send_message(ack, _) {
    ack.batch == old @number
      and ack.number == (old self).answered() + send_message.calls.size + 1
      and ack.reference == (old @message)?.reference
  }

  // That comes before the next begins.
  claim before send_message(_, _) {
    send_message.calls.size + 1 == Message.new.calls.size + Int(old @message is not none)
  }

  // It's accepted exactly when its own segments are sound and it isn't a repeat.
  spec is_good = old @message is some(open) and open.is_sound_with(segment) and not open.is_repeat
  claim before send_message(ack, _) { (ack.verdict is :accepted(_, _, _)) == is_good }
  claim @accepted == old @accepted + Int(is_good)
  claim before send_message(ack, _) {
    if ack.verdict is :accepted(vessels, containers, goods) and old @message is some(open) {
      vessels == open.tags.count_of(:vessel)
        and containers == open.tags.count_of(:container)
        and goods == open.tags.count_of(:goods)
    }
  }

  // With `--values`, a message bars its reference if it's accepted. A repeat changes nothing, and
  // nor does a stray message. Any other that ends lifts the bar.
  claim @repeats.barred
    == if not @checks_values or segment.tag is not some(:opening | :closing) {
      old @repeats.barred
    } else if old @repeats.kind is :stray | :repeat {
      old @repeats.barred
    } else if is_good {
      (old @message)?.reference
    } else {
      none
    }

  // With `--values`, two messages are never both accepted with the same reference if there are only
  // stray ones between them, or none.
  claim if send_message.calls.size == 0 or was_stray { @latest == old @latest }
  claim every send_message(ack, _) returned _ {
    if was_stray { ack.verdict is :refused(_) } else { @latest == ack }
  }

  claim before send_message(ack, _) {
    if old @checks_values
        and old @latest is some(previous)
        and previous.verdict is :accepted(_, _, _)
        and ack.verdict is :accepted(_, _, _) {
      ack.reference is some(reference) and previous.reference?.bytes() != reference.bytes()
    }
  }

  @fin = none
  if segment.tag == :fin {
    // This refuses an open message but leaves it open, since the FIN may be a stray one, with the
    // message's END and more messages to come. What follows will tell.
    if edit @message is some(open) {
      @repeats.add(segment)
      open.interrupt(segment.start)
    }

    @fin = segment
    return
  }

  if segment.tag == :opening { @abandon_message(segment.start, emit) }
  @repeats.add(segment)
  if edit @message is some(open) {
    open.add(segment)
  } else {
    @message = Message(segment, @checks_values, is_repeat: @repeats.kind == :repeat)
  }

  if segment.tag == :closing { @acknowledge_message(emit) }
}

// Passes the open message as many segments as its fast path can take, and returns their size.
pub fn Batch.add_run(edit self, bytes: [u8], offset: Size, separators: Syntax) -> Size {
  claim result <= bytes.size
  claim self == Batch { ..old self, message: @message, repeats: @repeats }
  claim @begun() == (old self).begun() and @repeats.barred == old @repeats.barred
  claim if segments.read_tag(bytes, separators) == :closing { result == 0 and self == old self }

  // The fast path only runs inside a message, where `add` just passes a segment on.
  claim if old @message is none or old @fin is not none { result == 0 and self == old self }

  // It takes no empty segment and no END, so a message that it adds to isn't stray.
  claim if old @message is some(was) and @message is some(now) {
    (@repeats.kind == :stray) == (old @repeats.kind == :stray and now.tags.size == was.tags.size)
  }

  if @fin is not none { return 0 }
  edit open = @message else return 0
  earlier_count = open.segment_count
  size = open.add_run(bytes, offset, separators)
  if open.segment_count != earlier_count { @repeats.add_body() }
  size
}

// Ends the batch at this offset, whether or not its FIN has come.
pub fn Batch.finish(edit self, offset: Size, emit: fn(Ack)) {
  // A message that's still open is refused, and then the batch's line counts every message.
  claim send_message.calls.size == Int(old @message is not none) and send_batch.calls.size == 1
  claim before send_message(ack, _) {
    ack.batch == old @number
      and ack.number == (old self).begun()
      and ack.verdict is :refused(_)
      and send_batch never called
  }

  claim before send_batch(ack, _) {
    ack.batch == old @number
      and ack.accepted == old @accepted
      and ack.accepted + ack.refused == (old self).begun()
  }

  // The batch is only closed by a FIN that has no fault and has that count.
  claim before send_batch(ack, _) {
    (ack.fault is none)
      == (old @fin is some(fin)
        and fin.cut_or_byte_fault() is none
        and fin.closing_count() == (old self).begun())
  }

  @abandon_message(offset, emit)
  fault = if @fin is some(fin) {
    fin.cut_or_byte_fault() else fin.count_fault(@accepted + @refused)
  } else {
    Fault { problem: :missing_segment(:fin), spot: Spot { byte: offset } }
  }

  send_batch(BatchAck { batch: @number, accepted: @accepted, refused: @refused, fault }, emit)
}

fn Batch.abandon_message(edit self, offset: Size, emit: fn(Ack)) {
  edit open = @message else return
  open.interrupt(offset)
  @acknowledge_message(emit)
}

fn Batch.acknowledge_message(edit self, emit: fn(Ack)) {
  require @message is some(open) and open.has_verdict()

  message = @message else never
  verdict = message.verdict()
  if verdict is :refused(_) { @refused += 1 } else { @accepted += 1 }
  number = @accepted + @refused
  ack = MessageAck { batch: @number, number, reference: message.reference, verdict }
  send_message(ack, emit)
  if @repeats.kind != :stray { @latest = proof_only(ack) }
  @repeats.end_message(accepted: if verdict is :refused(_) { none } else { message.reference })
  @message = none
}
