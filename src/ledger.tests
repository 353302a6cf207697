import ./helpers { syntax_of, usual_header }

// The first fault in these segments, each of which starts at offset 0, as its problem, byte and
// component. A weight is the goods' if it comes just after a GDS.
fn fault_of(text: Str) -> (Problem, Int, Int)? {
  usual = syntax_of(usual_header)
  var ledger = Ledger(), owner = Loop.container
  for word in text.words() {
    var segment = Segment(segments.read_tag("{word}'", usual), 0, checks_values: true)
    _ = segment.scan("{word}'", usual)
    if ledger.add(segment, owner) is some(fault) {
      return (fault.problem, fault.spot.byte, fault.spot.component)
    }

    owner = if segment.tag == :goods { :goods } else { :container }
  }

  none
}

const container = "CON+CSQU3054383"

test "later elements and other segments may hold anything" {
  expect fault_of("DAT+20270107+x:y:z PTY VSL+9321483+: POL+ESALG POD+MAPTM {container} SEL+:")
    is none
}

test "components are judged from left to right, and before what they mean" {
  (text, fault) = each(
    ("WGT+:kg:", (Problem.missing_value, 4, 1)),
    ("WGT+x::", (Problem.bad_value, 4, 1)),
    ("WGT+0::", (Problem.missing_value, 6, 2)),
    ("WGT+0:kg:", (Problem.bad_value, 6, 2)),
    ("WGT+0:KG:", (Problem.extra_value, 8, 3)),
    ("WGT+0:KG", (Problem.weight_out_of_range, 4, 1)),
    ("VSL+932148:", (Problem.bad_value, 4, 1)),
    ("VSL+9321484:", (Problem.extra_value, 11, 2)),
    ("VSL+9321484", (Problem.wrong_check_digit(3), 4, 1)),
    ("POL+MACAS POD+MACAS:", (Problem.extra_value, 9, 2)),
    ("POL+MACAS POD+MACAS", (Problem.same_port, 4, 1)),
  )
  expect fault_of(text) == fault
}

test "a fault in a segment's bytes comes before any in its value" {
  expect fault_of("DAT+x+?y") == (:bad_escape, 6, 1)
}

test "a port of discharge is only compared with the latest port of loading" {
  expect fault_of("POL+ESALG POD+MAPTM POL+MAPTM POD+ESALG") is none
}

test "a container weighs at least as much as its own goods" {
  goods = "{container} GDS WGT+0.1:KG GDS WGT+0.2:KG"
  expect fault_of("{goods} WGT+0.3:KG {goods} WGT+0.3:KG {container} WGT+0.001:LB") is none
  expect fault_of("{goods} WGT+0.299:KG") == (:gross_under_net(1), 4, 1)
  expect fault_of("{goods} WGT+0:KG") == (:weight_out_of_range, 4, 1)
}

// 923 of these are too much for 64 bits.
test "the sum is exact however many goods there are" {
  goods = "GDS WGT+100:T ".repeat(2000)
  expect fault_of("{container} {goods} GDS WGT+0.001:LB WGT+100:T")
    == (:gross_under_net(200_000_001), 4, 1)
}
