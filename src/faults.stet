// What can be wrong with the input, and where.

import ./syntax { Class }
import ./tags { Tag }

pub type Problem =
  | forbidden_byte  // a control character that the header didn't declare
  | bad_escape      // an escape character before a byte that needs none
  | missing_value   // a value that's checked is absent or empty
  | extra_value     // there's one element or component too many
  | long_value      // a value in an envelope's segment is over the limit
  | cut_short       // the input ends inside a segment, or a header interrupts a FIN
  | unknown_tag
  | misplaced_segment(Tag)  // no open loop can take it
  | missing_segment(Tag)    // this one had to come first
  | wrong_count(Int)        // it holds the right count
  | wrong_reference         // a message's closing segment doesn't repeat its reference
  // The rest are only found with `--values`.
  | repeated_reference      // it follows an accepted message, or a repeat, with the same one
  | bad_value
  | wrong_check_digit(Int)  // it holds the right digit
  | same_port
  | weight_out_of_range
  | gross_under_net(i128)  // it holds the goods' weight in KG, rounded up

// `byte` counts from 0 at the start of the input. Element 0 is the segment's tag, the others count
// from 1, and so do an element's components.
pub data Spot { byte: Size, element: Int = 0, component: ComponentNumber = 1 }
pub type ComponentNumber = Int where it >= 1

// The same byte, counted in the element and component that come after this separator.
pub inline fn Spot.past(self, separator: Class) -> Spot {
  if separator == :component { return Spot { ..self, component: one_more(@component) } }
  Spot { byte: @byte, element: one_more(@element) }
}

inline fn one_more(count: Int) -> Int {
  count.checked_add(1) else panic("the input is shorter than 64 PiB")
}

pub data Fault { problem: Problem, spot: Spot }

// Moves an offset forward. It would take years of input to get past the largest Size.
pub fn offset_after(offset: Size, distance: Size) -> Size {
  Size.of(offset + distance) else panic("the input is shorter than 64 PiB")
}
