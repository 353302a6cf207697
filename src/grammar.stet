// The table of permitted segments, and the walk that follows a message through its loops.

must only panic explicitly

import ./format { Stage }
import ./tags { Tag, tag_count }

// Each loop is nested in the one before it, so its position here is its depth in the stack.
pub type Loop = message | vessel | container | goods

data Row {
  owner: Loop,
  tag: Tag,
  is_required: Bool = false,
  repeats: Bool = false,
  opens: Loop? = none,
}

// The segments of a message, in the order that they come. The segment that opens a loop is a row of
// the loop around it, so its `is_required` and `repeats` apply to the whole inner loop.
const rows = [
  Row { owner: :message, tag: :opening },
  Row { owner: :message, tag: :date, is_required: true },
  Row { owner: :message, tag: :party, repeats: true },
  Row { owner: :message, tag: :vessel, is_required: true, repeats: true, opens: :vessel },
  Row { owner: :vessel, tag: :loading, is_required: true },
  Row { owner: :vessel, tag: :discharge, is_required: true },
  Row { owner: :vessel, tag: :reference, repeats: true },
  Row { owner: :vessel, tag: :container, is_required: true, repeats: true, opens: :container },
  Row { owner: :container, tag: :seal, repeats: true },
  Row { owner: :container, tag: :goods, repeats: true, opens: :goods },
  Row { owner: :goods, tag: :weight, is_required: true },
  Row { owner: :goods, tag: :hazard, repeats: true },
  Row { owner: :goods, tag: :reference, repeats: true },
  Row { owner: :goods, tag: :note },
  Row { owner: :container, tag: :weight, is_required: true },
  Row { owner: :container, tag: :note },
  Row { owner: :vessel, tag: :note },
  Row { owner: :message, tag: :note },
  Row { owner: :message, tag: :closing, is_required: true },
]

const row_count = 19
pub const loop_count = 4

type RowIndex = u8 where it < row_count
type Depth = Int where 0 <= it < loop_count

// What a loop can do after it has taken a given row.
data Outlook {
  row_for: [RowIndex?; tag_count],  // the row that would take each tag
  due: RowIndex?,                   // the next required row
}

// The table is searched when the program is built, so a step of the walk is only a lookup.
const outlooks = all_outlooks()

fn all_outlooks() -> [[Outlook; row_count]; loop_count] {
  var all = [[Outlook { row_for: [none; tag_count], due: none }; row_count]; loop_count]
  for depth in 0..loop_count {
    for last in 0..row_count { all[depth][last] = outlook(depth, last) }
  }

  all
}

fn outlook(depth: Int, last: Int) -> Outlook {
  var row_for: [RowIndex?; tag_count] = [none; tag_count], due: RowIndex? = none

  // Going backward leaves the nearest row in each place.
  for index, row in reverse rows {
    if Int(row.owner) != depth { continue }
    if index > last or (index == last and row.repeats) { row_for[Int(row.tag)] = u8(index) }
    if index > last and row.is_required { due = u8(index) }
  }

  Outlook { row_for, due }
}

// One open loop.
data Frame {
  last: RowIndex,     // the latest row that it took, or else the row that opened it
  number: Int,        // which of its parent's loops it is, from 1
  children: Int = 0,  // how many loops it has opened
}

// A place in a message: the numbers of its vessel, container and goods, as far as `innermost`.
pub data Place { innermost: Loop, numbers: [Int; loop_count] }

// Whether it names just the loops that the last of these tags is in.
pub spec fn Place.is_of_last(self, tags: [Tag?]) -> Bool {
  depth = Int(@innermost)
  (vessel, container, goods) = format.latest_numbers(tags)
  format.stage_of(tags) is some(stage)
    and stage.depth() == depth
    and (depth < 1 or @numbers[1] == vessel)
    and (depth < 2 or @numbers[2] == container)
    and (depth < 3 or @numbers[3] == goods)
}

// Why a segment can't come next.
pub type Refusal =
  | misplaced                       // no open loop can take it
  | missing(tag: Tag, owner: Loop)  // a required segment had to come first

pub type Walk { stack: [Frame; loop_count], depth: Depth, totals: [Int; loop_count] }
  // Each open loop's latest row opened the next, and the innermost's is its own or opened it.
  claim every depth in 0..@depth { rows[@stack[depth].last].opens == Loop.all[depth + 1] }
  claim Int(rows[@stack[@depth].last].opens else rows[@stack[@depth].last].owner) == @depth

  // Each open loop is the latest that its parent opened. An `every` here slows `step`'s proof.
  claim @depth < 1 or @stack[1].number == @stack[0].children
  claim @depth < 2 or @stack[2].number == @stack[1].children
  claim @depth < 3 or @stack[3].number == @stack[2].children

pub spec fn Walk.stage(self) -> Stage { Stage.all[@stack[@depth].last] }

pub spec fn Walk.latest_numbers(self) -> (Int, Int, Int) {
  (@stack[0].children, @stack[1].children, @stack[2].children)
}

// Starts a walk just after a message's opening segment.
pub fn Walk.new() -> Walk {
  Walk { stack: [Frame { last: 0, number: 1 }; loop_count], depth: 0, totals: [1, 0, 0, 0] }
}

// Gives a segment to the innermost open loop that can take it, which ends the loops inside that
// one. A refusal leaves the walk as it was.
pub inline fn Walk.step(edit self, tag: Tag) -> Refusal? {
  // It's misplaced only if no open loop can take it.
  claim (result is some(:misplaced))
    == every depth in 0..=old @depth { not (old self).can_take(depth, tag) }

  // Otherwise it goes to the innermost that can, unless a required segment would be left out.
  claim every depth in 0..=old @depth {
    every index in 0..row_count {
      if (old self).is_innermost(depth, tag) and (old self).is_nearest(depth, tag, index) {
        (result is none) == (not (old self).would_skip(depth, index))
          and if result is none {
            @stack[depth].last == index and @depth == depth + Int(rows[index].opens is not none)
          }
      }
    }
  }

  // The loops around that one stay as they were, and one that it opens starts at its beginning.
  claim if result is none {
    owner = Int(rows[@stack[@depth].last].owner)
    @stack[@depth].last == @stack[owner].last
      and every outer in 0..owner { @stack[outer] == (old @stack)[outer] }
  } else {
    self == old self
  }

  // The table is the format.
  claim (old self).stage().next(tag) == if result is none { @stage() } else { none }
  claim if result is none {
    @total(:vessel) == (old self).total(:vessel) + Int(tag == :vessel)
      and @total(:container) == (old self).total(:container) + Int(tag == :container)
      and @total(:goods) == (old self).total(:goods) + Int(tag == :goods)
  }

  claim if result is none {
    @latest_numbers() == format.counted((old self).latest_numbers(), tag)
  }

  var skipped: RowIndex? = none
  for depth in reverse 0..=@depth {
    ahead = outlooks[depth][@stack[depth].last]
    index = ahead.row_for[Int(tag)] else {
      skipped = skipped else ahead.due
      continue
    }

    if skipped is none and ahead.due is some(due) and due < index { skipped = due }
    if skipped is some(row) { return :missing(rows[row].tag, rows[row].owner) }
    @enter(depth, index)
    return none
  }

  :misplaced
}

// Whether the open loop at this depth has a row for the tag that it hasn't passed or used up.
spec fn Walk.fits(self, depth: Int, tag: Tag, index: Int) -> Bool {
  last = @stack[depth].last
  Int(rows[index].owner) == depth
    and rows[index].tag == tag
    and (index > last or (index == last and rows[index].repeats))
}

spec fn Walk.can_take(self, depth: Int, tag: Tag) -> Bool {
  any index in 0..row_count { @fits(depth, tag, index) }
}

spec fn Walk.is_innermost(self, depth: Int, tag: Tag) -> Bool {
  @can_take(depth, tag) and every inner in depth + 1..=@depth { not @can_take(inner, tag) }
}

spec fn Walk.is_nearest(self, depth: Int, tag: Tag, index: Int) -> Bool {
  @fits(depth, tag, index) and every earlier in 0..index { not @fits(depth, tag, earlier) }
}

// Whether taking this row would pass a required one, in its own loop or in a loop that it ends.
spec fn Walk.would_skip(self, depth: Int, index: Int) -> Bool {
  any other in 0..row_count {
    owner = Int(rows[other].owner)
    rows[other].is_required
      and depth <= owner <= @depth
      and other > @stack[owner].last
      and (owner > depth or other < index)
  }
}

inline fn Walk.enter(edit self, depth: Depth, index: RowIndex) {
  proved require depth <= @depth and Int(rows[index].owner) == depth

  @stack[depth].last = index
  @depth = depth
  if rows[index].opens is some(inner) {
    @stack[depth].children += 1
    @depth = Int(inner)
    @stack[@depth] = Frame { last: index, number: @stack[depth].children }
    @totals[@depth] += 1
  }
}

pub fn Walk.innermost(self) -> Loop {
  claim Int(result) == @stage().depth()

  Loop.all[@depth]
}

// Says which vessel, container and goods are open, as far in as the given loop.
pub fn Walk.place(self, innermost: Loop) -> Place {
  claim result.innermost == innermost
  claim every depth in 0..=Int(innermost) { result.numbers[depth] == @stack[depth].number }

  var numbers = [0; loop_count]
  for depth in 0..=Int(innermost) { numbers[depth] = @stack[depth].number }
  Place { innermost, numbers }
}

// How many loops of this kind the message has had.
pub fn Walk.total(self, kind: Loop) -> Int { @totals[Int(kind)] }
