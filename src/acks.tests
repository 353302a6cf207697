import ./faults { Spot }
import ./messages { Finding }

fn line(ack: Ack) -> Text {
  var out = ""
  ack.write_line(edit out)
  out
}

test "a refusal names the problem, and every part of its position" {
  finding = Finding {
    fault: Fault { problem: :bad_escape, spot: Spot { byte: 90, element: 2, component: 3 } },
    segment: 11,
    place: Place { innermost: :container, numbers: [1, 4, 5, 0] },
  }

  ack = Ack.message(MessageAck { batch: 6, number: 7, reference: none, verdict: :refused(finding) })
  expect not ack.is_good()
  expect line(ack)
    == "refused message=6.7 problem=bad-escape byte=90 segment=11 element=2 "
      + "component=3 in=vessel:4/container:5\n"
}

test "a batch's line says whether its own envelope was right" {
  closed = BatchAck { batch: 2, accepted: 3, refused: 1, fault: none }
  expect line(:batch(closed)) == "closed batch=2 accepted=3 refused=1\n"

  fault = Fault { problem: :wrong_count(4), spot: Spot { byte: 9, element: 1 } }
  expect line(:batch(BatchAck { ..closed, fault }))
    == "broken batch=2 accepted=3 refused=1 problem=wrong-count expected=4 byte=9 element=1 "
      + "component=1\n"
}

test "a reference can't forge a field or a line" (reference: List<u8>) {
  var out = ""
  write_field(" ref=", reference, edit out)
  encoded = out.strip_prefix(" ref=") else panic("the field has no name")
  expect encoded.bytes.all(byte => ' ' < byte < 127 and byte != '=')
  expect encoded.bytes.percent_decode() == reference
}
