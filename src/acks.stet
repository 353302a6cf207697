// Acknowledgments, and the line that's written for each.

must only panic explicitly

import ./contents { Value }
import ./faults { Fault, Problem }
import ./grammar { Loop, Place }
import ./messages { Verdict }

// Batches count from 1 in the input, and messages from 1 in their batch.
pub data MessageAck { batch: Int, number: Int, reference: Value?, verdict: Verdict }

// A fault here is in the batch's own envelope, and takes back no message's acceptance.
pub data BatchAck { batch: Int, accepted: Int, refused: Int, fault: Fault? }

pub type Ack =
  | message(MessageAck)
  | batch(BatchAck)
  | no_header(offset: Int)  // the input is skipped from here to the next header

// A claim can't name the calls of `emit`, so every message's and batch's acknowledgment goes
// through one of these.
pub fn send_message(ack: MessageAck, emit: fn(Ack)) { emit(:message(ack)) }
pub fn send_batch(ack: BatchAck, emit: fn(Ack)) { emit(:batch(ack)) }

// Whether it reports nothing wrong. A batch's refused messages have their own acknowledgments.
pub fn Ack.is_good(self) -> Bool {
  match self {
    :message(ack) => ack.verdict is :accepted(_, _, _)
    :batch(ack) => ack.fault is none
    :no_header(_) => false
  }
}

pub fn Ack.write_line(self, edit out: Text) {
  match self {
    :message(ack) => write_message(ack, edit out)
    :batch(ack) => write_batch(ack, edit out)
    :no_header(offset) => out.add("skipped problem=no-header byte={offset}")
  }

  out.push('\n')
}

fn write_message(ack: MessageAck, edit out: Text) {
  out.add(if ack.verdict is :refused(_) { "refused" } else { "accepted" })
  out.add(" message={ack.batch}.{ack.number}")
  if ack.reference is some(reference) { write_field(" ref=", reference.bytes(), edit out) }

  match ack.verdict {
    :accepted(vessels, containers, goods) =>
      out.add(" vessels={vessels} containers={containers} goods={goods}")
    :refused(finding) => {
      write_fault(finding.fault, finding.segment, edit out)
      write_place(finding.place, edit out)
      if finding.container is some(number) { write_field(" con=", number, edit out) }
    }
  }
}

fn write_batch(ack: BatchAck, edit out: Text) {
  out.add(if ack.fault is none { "closed" } else { "broken" })
  out.add(" batch={ack.batch} accepted={ack.accepted} refused={ack.refused}")
  if ack.fault is some(fault) { write_fault(fault, none, edit out) }
}

// The sender chooses the value, so it's encoded to keep it from forging a field or a line.
inline fn write_field(label: Str, value: [u8], edit out: Text) {
  out.add(label)
  for byte in value {
    if byte is '!'..='~' and byte is not '%' | '=' {
      out.push(byte)
    } else {
      out.add("%{byte.hex(2)}")
    }
  }
}

fn write_fault(fault: Fault, segment: Int?, edit out: Text) {
  out.add(" problem=")
  write_problem(fault.problem, edit out)
  out.add(" byte={fault.spot.byte}")
  if segment is some(number) { out.add(" segment={number}") }
  out.add(" element={fault.spot.element} component={fault.spot.component}")
}

inline fn write_problem(problem: Problem, edit out: Text) {
  match problem {
    :forbidden_byte => out.add("forbidden-byte")
    :bad_escape => out.add("bad-escape")
    :missing_value => out.add("missing-value")
    :extra_value => out.add("extra-value")
    :long_value => out.add("long-value")
    :cut_short => out.add("cut-short")
    :unknown_tag => out.add("unknown-tag")
    :misplaced_segment(tag) => out.add("misplaced-segment found={tag.code}")
    :missing_segment(tag) => out.add("missing-segment expected={tag.code}")
    :wrong_count(actual) => out.add("wrong-count expected={actual}")
    :wrong_reference => out.add("wrong-reference")
    :repeated_reference => out.add("repeated-reference")
    :bad_value => out.add("bad-value")
    :wrong_check_digit(digit) => out.add("wrong-check-digit expected={digit}")
    :same_port => out.add("same-port")
    :weight_out_of_range => out.add("weight-out-of-range")
    :gross_under_net(kilograms) => out.add("gross-under-net net={kilograms}")
  }
}

inline fn write_place(place: Place, edit out: Text) {
  for depth in 1..=Int(place.innermost) {
    out.add(if depth == 1 { " in=" } else { "/" })
    out.add("{Loop.all[depth].name}:{place.numbers[depth]}")
  }
}
