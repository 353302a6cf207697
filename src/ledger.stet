// Judges the values of one message for `--values`, and remembers what later ones are compared with.

must only panic explicitly

import ./contents { Value }
import ./faults { Fault, Problem, Spot }
import ./grammar { Loop }
import ./rules { Entry }
import ./segments { Segment }
import ./tags { ValueCount }
import ./values { ContainerNumber, Digit, Weight, container_size }

pub type Ledger {
  loading: Value? = none,                           // the latest vessel's port
  pub readonly container: ContainerNumber? = none,  // the latest, unless its CON is faulty
  net: Weight = 0,                                  // of that container's goods so far
}

pub spec fn entry_of(segment: Segment, is_net: Bool) -> Entry {
  Entry {
    tag: segment.tag,
    is_net,
    first: segment.component(1).bytes(),
    second: segment.component(2).bytes(),
    has_more: segment.extra_component_at() is not none,
  }
}

// Whether it remembers just what these values leave for later ones.
pub spec fn Ledger.agrees_with(self, entries: [Entry]) -> Bool {
  @port() == rules.latest(entries, :loading)
    and spelled(@container) == rules.latest(entries, :container)
    and @net == rules.net_so_far(entries)
}

spec fn Ledger.port(self) -> [u8] {
  if @loading is some(port) { port.bytes() } else { [] }
}

pub spec fn spelled(container: ContainerNumber?) -> [u8] {
  if container is some(number) { number[..] } else { [] }
}

pub fn Ledger.new() -> Ledger { Ledger {} }

// Takes the next segment, which has gone to the loop `owner`, and returns its first fault.
pub fn Ledger.add(edit self, segment: Segment, owner: Loop) -> Fault? {
  spec entry = entry_of(segment, owner == :goods)
  claim if segment.cut_or_byte_fault() is not none or not rules.has_value(segment.tag) {
    result == segment.cut_or_byte_fault()
  } else {
    (result is none) == rules.is_met(entry, (old self).port(), old @net)
  }

  claim if not rules.has_value(segment.tag) { self == old self }
  claim if result is none {
    @port() == (if segment.tag == :loading { entry.first } else { (old self).port() })
      and @net == if segment.tag == :container { 0 } else { old @net + entry.net() }
  }

  claim if segment.tag == :container {
    spelled(@container) == if result is none { entry.first } else { [] }
  } else {
    @container == old @container
  }

  if segment.tag == :container { (@container, @net) = (none, 0) }
  if segment.cut_or_byte_fault() is some(fault) { return fault }

  @add_value(segment, owner) catch fault { return fault }
  none
}

fn Ledger.add_value(edit self, segment: Segment, owner: Loop) {
  value = segment.component(1)
  match segment.tag {
    some(:date) => check_only_component(segment, values.is_date(value.bytes()))
    some(:vessel) => check_number(segment, values.vessel_check_digit(value.bytes()))
    some(:loading) => {
      check_only_component(segment, values.is_port(value.bytes()))
      @loading = value
    }
    some(:discharge) => {
      check_only_component(segment, values.is_port(value.bytes()))
      if @loading is some(port) and port.bytes() == value.bytes() {
        fail fault_in(segment, 1, :same_port)
      }
    }
    some(:container) => {
      check_number(segment, values.container_check_digit(value.bytes()))
      var number = [u8(0); container_size]
      number.copy_from(value.bytes())
      @container = number
    }
    some(:weight) => {
      weight = read_weight(segment)
      if owner == :goods {
        @net = @net.checked_add(weight) else panic("the input is shorter than 64 PiB")
      } else if weight < @net {
        fail fault_in(segment, 1, :gross_under_net(values.kilograms_rounded_up(@net)))
      }
    }
    else => {}
  }
}

// `check_digit` is none if the number doesn't have the right form.
fn check_number(segment: Segment, check_digit: Digit?) {
  expected = check_digit else fail malformed(segment, 1)
  check_no_more(segment, 1)
  if segment.component(1).bytes().last() != '0' + u8(expected) {
    fail fault_in(segment, 1, :wrong_check_digit(expected))
  }
}

fn read_weight(segment: Segment) -> Weight {
  amount = values.read_amount(segment.component(1).bytes()) else fail malformed(segment, 1)
  unit = values.read_unit(segment.component(2).bytes()) else fail malformed(segment, 2)
  check_no_more(segment, 2)

  weight = values.weight_of(amount, unit)
  if not values.is_in_range(weight) { fail fault_in(segment, 1, :weight_out_of_range) }
  weight
}

fn check_only_component(segment: Segment, is_well_formed: Bool) {
  if not is_well_formed { fail malformed(segment, 1) }
  check_no_more(segment, 1)
}

fn check_no_more(segment: Segment, count: ValueCount) {
  byte = segment.extra_component_at() else return
  fail Fault { problem: :extra_value, spot: Spot { byte, element: 1, component: count + 1 } }
}

fn malformed(segment: Segment, component: ValueCount) -> Fault {
  is_missing = segment.component(component).bytes().is_empty()
  fault_in(segment, component, if is_missing { :missing_value } else { :bad_value })
}

fn fault_in(segment: Segment, component: ValueCount, problem: Problem) -> Fault {
  Fault { problem, spot: Spot { byte: segment.component(component).start, element: 1, component } }
}
