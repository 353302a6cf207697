// The rule on repeats, for one batch.
//
// Accepting a message bars its reference, and a message that opens with the barred reference is a
// repeat. A repeat or a stray message leaves the bar as it is. Any other that's refused lifts it,
// so that a corrected copy can follow.

must only panic explicitly

import ./contents { Value }
import ./segments { Segment }

// What a message is, going by its segments so far.
pub type Kind =
  | stray     // it has nothing but empty segments or an END
  | repeat    // even if it's refused for another fault in its MSG
  | ordinary  // whether it's sound or not

pub type Repeats {
  pub readonly is_enforced: Bool,      // which takes `--values`
  pub readonly barred: Value? = none,  // the reference that would make a message a repeat
  pub readonly kind: Kind = :stray,    // of the open message, or of one with no segments yet
}
  claim if not @is_enforced { @barred is none and @kind != :repeat }

pub fn Repeats.new(is_enforced: Bool) -> Repeats { Repeats { is_enforced } }

// Whether this is the barred reference.
pub spec fn Repeats.bars(self, reference: Value) -> Bool {
  @barred is some(barred) and barred.bytes() == reference.bytes()
}

// Whether an MSG has no fault as far as the end of its reference, which is element 1.
pub spec fn has_whole_reference(opening: Segment) -> Bool {
  if opening.cut_or_byte_fault() is some(fault) { fault.spot.element > 1 } else { true }
}

// Takes the open message's next segment, which may be its first.
pub fn Repeats.add(edit self, segment: Segment) {
  claim @kind
    == if segment.tag == :opening {
      if has_whole_reference(segment) and @bars(segment.reference()) {
        Kind.repeat
      } else {
        :ordinary
      }
    } else if old @kind == :stray and not segment.is_empty() and segment.tag != :closing {
      :ordinary
    } else {
      old @kind
    }

  if segment.tag == :opening {
    @kind = if @opens_repeat(segment) { :repeat } else { :ordinary }
  } else if not segment.is_empty() and segment.tag != :closing {
    @add_body()
  }
}

// Takes one or more segments that aren't empty, an MSG or an END.
pub fn Repeats.add_body(edit self) {
  if @kind == :stray { @kind = :ordinary }
}

// `accepted` is the message's reference, or none if it was refused.
pub fn Repeats.end_message(edit self, accepted: Value?) {
  if @is_enforced and @kind == :ordinary { @barred = accepted }
  @kind = :stray
}

fn Repeats.opens_repeat(self, opening: Segment) -> Bool {
  barred = @barred else return false

  // A fault in a later element leaves the reference whole.
  if opening.cut_or_byte_fault() is some(fault) and fault.spot.element <= 1 { return false }
  opening.reference().bytes() == barred.bytes()
}
