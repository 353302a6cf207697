// The table of permitted segments, and the walk that follows a message through its loops.

must only panic explicitly

import arrays
import ./tags { Tag, tag_count }

// Each loop is nested in the one before it, so its position here is its depth in the stack.
pub type Loop = message | vessel | container | goods

data Row {
  owner: Loop,
  tag: Tag,
  is_required: Bool = false,
  repeats: Bool = false,
  opens: Loop? = none,
}

// The segments of a message, in the order that they come. The segment that opens a loop is a row of
// the loop around it, so its `is_required` and `repeats` apply to the whole inner loop.
const rows = [
  Row { owner: :message, tag: :opening },
  Row { owner: :message, tag: :date, is_required: true },
  Row { owner: :message, tag: :party, repeats: true },
  Row { owner: :message, tag: :vessel, is_required: true, repeats: true, opens: :vessel },
  Row { owner: :vessel, tag: :loading, is_required: true },
  Row { owner: :vessel, tag: :discharge, is_required: true },
  Row { owner: :vessel, tag: :reference, repeats: true },
  Row { owner: :vessel, tag: :container, is_required: true, repeats: true, opens: :container },
  Row { owner: :container, tag: :seal, repeats: true },
  Row { owner: :container, tag: :goods, repeats: true, opens: :goods },
  Row { owner: :goods, tag: :weight, is_required: true },
  Row { owner: :goods, tag: :hazard, repeats: true },
  Row { owner: :goods, tag: :reference, repeats: true },
  Row { owner: :goods, tag: :note },
  Row { owner: :container, tag: :weight, is_required: true },
  Row { owner: :container, tag: :note },
  Row { owner: :vessel, tag: :note },
  Row { owner: :message, tag: :note },
  Row { owner: :message, tag: :closing, is_required: true },
]

const row_count = 19
pub const loop_count = 4

type RowIndex = u8 where it < row_count
type Depth = Int where 0 <= it < loop_count

// What a loop can do after it has taken a given row.
data Outlook {
  row_for: [RowIndex?; tag_count],  // the row that would take each tag
  due: RowIndex?,                   // the next required row
}

// The table is searched when the program is built, so a step of the walk is only a lookup.
const outlooks: [[Outlook; row_count]; loop_count] =
  arrays.filled_by(depth => arrays.filled_by(last => outlook(depth, last)))

fn outlook(depth: Int, last: Int) -> Outlook {
  var row_for: [RowIndex?; tag_count] = [none; tag_count], due: RowIndex? = none

  // Going backward leaves the nearest row in each place.
  for index, row in reverse rows {
    if Int(row.owner) != depth { continue }
    if index > last or (index == last and row.repeats) { row_for[Int(row.tag)] = u8(index) }
    if index > last and row.is_required { due = u8(index) }
  }

  Outlook { row_for, due }
}

// One open loop.
data Frame {
  last: RowIndex,     // the latest row that it took, or else the row that opened it
  number: Int,        // which of its parent's loops it is, from 1
  children: Int = 0,  // how many loops it has opened
}

// A place in a message: the numbers of its vessel, container and goods, as far as `innermost`.
pub data Place { innermost: Loop, numbers: [Int; loop_count] }

// Why a segment can't come next.
pub type Refusal =
  | misplaced                       // no open loop can take it
  | missing(tag: Tag, owner: Loop)  // a required segment had to come first

pub type Walk { stack: [Frame; loop_count], depth: Depth, totals: [Int; loop_count] }

// Starts a walk just after a message's opening segment.
pub fn Walk.new() -> Walk {
  Walk { stack: [Frame { last: 0, number: 1 }; loop_count], depth: 0, totals: [1, 0, 0, 0] }
}

// Gives a segment to the innermost open loop that can take it, which ends the loops inside that
// one. A refusal leaves the walk as it was.
pub inline fn Walk.step(edit self, tag: Tag) -> Refusal? {
  var skipped: RowIndex? = none
  for depth in reverse 0..=@depth {
    ahead = outlooks[depth][@stack[depth].last]
    index = ahead.row_for[Int(tag)] else {
      skipped = skipped else ahead.due
      continue
    }

    if skipped is none and ahead.due is some(due) and due < index { skipped = due }
    if skipped is some(row) { return :missing(rows[row].tag, rows[row].owner) }
    @enter(depth, index)
    return none
  }

  :misplaced
}

inline fn Walk.enter(edit self, depth: Depth, index: RowIndex) {
  @stack[depth].last = index
  @depth = depth
  if rows[index].opens is some(inner) {
    @stack[depth].children += 1
    @depth = Int(inner)
    @stack[@depth] = Frame { last: index, number: @stack[depth].children }
    @totals[@depth] += 1
  }
}

pub fn Walk.innermost(self) -> Loop { Loop.all[@depth] }

// Says which vessel, container and goods are open, as far in as the given loop.
pub fn Walk.place(self, innermost: Loop) -> Place {
  var numbers = [0; loop_count]
  for depth in 0..=Int(innermost) { numbers[depth] = @stack[depth].number }
  Place { innermost, numbers }
}

// How many loops of this kind the message has had.
pub fn Walk.total(self, kind: Loop) -> Int { @totals[Int(kind)] }
