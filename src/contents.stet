// What a segment keeps of its data. Each method is told the spot where its byte or separator is.

must only panic explicitly

import ./faults { Fault, Spot }
import ./syntax { Class }
import ./tags { Tag, ValueCount, max_values }

pub type Contents = ignored | elements(Elements) | components(Components)

pub inline fn Contents.new(tag: Tag?, checks_values: Bool) -> Contents {
  if tag?.element_count is some(count) { return :elements(Elements { count }) }
  if checks_values and tag?.component_count is some(count) {
    return :components(Components { count })
  }

  :ignored
}

const max_value_size = 35

// One element or component, without its escape characters.
pub type Value {
  pub readonly start: Size = 0,
  buffer: [u8; max_value_size] = [0; max_value_size],
  size: Size = 0,
} where size <= max_value_size

pub const empty_value = Value {}

pub fn Value.bytes(self) -> [u8] { @buffer[..@size] }

// Returns false if it's full.
fn Value.push(edit self, byte: u8) -> Bool {
  size = @size
  if size == max_value_size { return false }
  @buffer[size] = byte
  @size = size + 1
  true
}

// All the elements of an MSG, an END or a FIN. It has to have `count` of them after its tag, each
// with one component.
pub type Elements {
  pub readonly count: ValueCount,
  pub readonly values: [Value; max_values] = [empty_value; max_values],
}

// Returns false if that makes an element too long.
pub inline fn Elements.add_byte(edit self, byte: u8, spot: Spot) -> Bool {
  if not (1 <= spot.element <= @count) { return true }
  @values[spot.element - 1].push(byte)
}

pub inline fn Elements.add_separator(edit self, separator: Class, spot: Spot) -> Fault? {
  next = spot.past(separator)
  if separator == :component { return Fault { problem: :extra_value, spot: next } }
  if 1 <= spot.element <= @count and @values[spot.element - 1].size == 0 {
    return Fault { problem: :missing_value, spot }
  }

  if 1 <= next.element <= @count {
    if separator == :terminator { return Fault { problem: :missing_value, spot: next } }
    @values[next.element - 1].start = faults.offset_after(spot.byte, 1)
  } else if separator == :element {
    return Fault { problem: :extra_value, spot: next }
  }

  none
}

// The first `count` components of element 1, in a segment that `--values` checks. The ledger judges
// them. One that's absent starts at the separator or terminator that came instead.
pub type Components {
  count: ValueCount,
  pub readonly values: [Value; max_values] = [empty_value; max_values],
  pub readonly extra_at: Size? = none,  // the separator before one too many
}

pub inline fn Components.add_byte(edit self, byte: u8, spot: Spot) {
  if spot.element != 1 or spot.component > @count { return }

  // A component that's too long loses its end, but what's kept is still too long to be good.
  _ = @values[spot.component - 1].push(byte)
}

pub inline fn Components.add_separator(edit self, separator: Class, spot: Spot) {
  if spot.element > 1 or spot.component > @count { return }
  if spot.element == 0 {
    @values[0].start = faults.offset_after(spot.byte, Int(separator == :element))
  } else if spot.component < @count {
    @values[spot.component].start = faults.offset_after(spot.byte, Int(separator == :component))
  } else if separator == :component {
    @extra_at = spot.byte
  }
}
