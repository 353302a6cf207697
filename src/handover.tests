// How one batch gives way to the next. One sender's fault mustn't cost the next sender an answer.
import ./helpers {
  bare_message, check, check_in_pieces, other_batch, usual_header, without_numbers,
}
import ./maker { Maker }
import ./model { mark }

const bare_c = bare_message("C")
const other_batch_c = other_batch("C")

test "after a batch that breaks off inside a message, one with another terminator is read" {
  expect check("{usual_header}MSG+B'DAT'{other_batch_c}") == [
    "refused message=1.1 ref=B problem=missing-segment expected=END byte=17 segment=3 element=0 component=1",
    "broken batch=1 accepted=0 refused=1 problem=missing-segment expected=FIN byte=17 element=0 component=1",
    "accepted message=2.1 ref=C vessels=1 containers=1 goods=0",
    "closed batch=2 accepted=1 refused=0",
  ]
}

test "after a batch that breaks off inside a message, the next has its own escape character" {
  expect check("{usual_header}MSG+B'CMF!:+'MSG+C'DAT'VSL'POL'POD'CON+1!'WGT'END+8+C'FIN+1'") == [
    "refused message=1.1 ref=B problem=missing-segment expected=END byte=13 segment=2 element=0 component=1",
    "broken batch=1 accepted=0 refused=1 problem=missing-segment expected=FIN byte=13 element=0 component=1",
    "refused message=2.1 ref=C problem=missing-segment expected=WGT byte=53 segment=7 element=0 component=1 in=vessel:1/container:1",
    "closed batch=2 accepted=0 refused=1",
  ]
}

test "a closed message that holds a FIN and a header doesn't spoil the next" {
  expect check("{usual_header}MSG+B'FIN+1'CMF+:?'END+4+B'{bare_c}FIN+2'") == [
    "refused message=1.1 ref=B problem=missing-segment expected=END byte=13 segment=2 element=0 component=1",
    "accepted message=1.2 ref=C vessels=1 containers=1 goods=0",
    "closed batch=1 accepted=1 refused=1",
  ]
}

test "any number of blanks may come between a header in a message and its MSG" {
  blanks = "\r\n \t".repeat(each(0, 10, 1000))
  expect check("{usual_header}MSG+B'DAT'VSL'\n{usual_header}{blanks}{bare_c}FIN+1'") == [
    "refused message=1.1 ref=B problem=missing-segment expected=END byte=22 segment=4 element=0 component=1 in=vessel:1",
    "broken batch=1 accepted=0 refused=1 problem=missing-segment expected=FIN byte=22 element=0 component=1",
    "accepted message=2.1 ref=C vessels=1 containers=1 goods=0",
    "closed batch=2 accepted=1 refused=0",
  ]
}

test "a header in a message only starts a batch if the MSG after it has its separators" {
  expect check("{usual_header}MSG+B'CMF!^|~MSG+X'END+3+B'{bare_c}MSG+D'FIN+3'{other_batch_c}") == [
    "refused message=1.1 ref=B problem=unknown-tag byte=13 segment=2 element=0 component=1",
    "accepted message=1.2 ref=C vessels=1 containers=1 goods=0",
    "refused message=1.3 ref=D problem=missing-segment expected=END byte=78 segment=2 element=0 component=1",
    "closed batch=1 accepted=1 refused=2",
    "accepted message=2.1 ref=C vessels=1 containers=1 goods=0",
    "closed batch=2 accepted=1 refused=0",
  ]
}

test "a FIN that has lost its terminator doesn't hide the next batch" {
  expect check("{usual_header}{bare_c}FIN+1\n{other_batch_c}") == [
    "accepted message=1.1 ref=C vessels=1 containers=1 goods=0",
    "broken batch=1 accepted=1 refused=0 problem=cut-short byte=51 element=1 component=1",
    "accepted message=2.1 ref=C vessels=1 containers=1 goods=0",
    "closed batch=2 accepted=1 refused=0",
  ]
}

test "a header in a FIN starts a batch even after an escape character, and with no MSG" {
  expect check("{usual_header}FIN+0?{usual_header}FIN+0'") == [
    "broken batch=1 accepted=0 refused=0 problem=cut-short byte=13 element=1 component=1",
    "closed batch=2 accepted=0 refused=0",
  ]
}

test "a FIN that only holds the start of a header ends at its terminator" {
  expect check("{usual_header}FIN+{each("C", "CMF", "CMF1", "CMF??")}'\n{usual_header}FIN+0'") == [
    "broken batch=1 accepted=0 refused=0 problem=wrong-count expected=0 byte=11 element=1 component=1",
    "closed batch=2 accepted=0 refused=0",
  ]
}

test "a header isn't seen in a FIN that's inside a message, or that has lost its separator" {
  (start, fault) = each(
    ("MSG+B'FIN+1", "cut-short byte=69 element=1"),
    ("FIN", "missing-segment expected=FIN byte=61 element=0"),
  )
  expect check("{usual_header}{start}{other_batch_c}")[1..]
    == ["broken batch=1 accepted=0 refused=1 problem={fault} component=1"]
}

// The lines that two transfers get in runs of their own.
fn apart(first: [u8], second: [u8]) -> List<Text> {
  // Blanks stand in for the first, so that the positions in the second stay the same.
  without_numbers(check(first) + check(concat([" ".repeat(first.size), second])))
}

fn together(first: [u8], second: [u8]) -> List<Text> {
  without_numbers(check(concat([first, second])))
}

// This uses no model.
fn expect_apart(first: [u8], second: [u8]) {
  expect together(first, second) == apart(first, second)
}

test "a batch that breaks off between segments, and one that begins with a message, stay apart" (
  seed: u32,
) {
  var maker = Maker(seed)
  first = maker.broken_batch()
  start = concat([maker.header(), maker.blanks()])
  rest = concat([maker.message(), maker.batches()])
  expect_apart(first, concat([start, rest]))

  // All that it needs of the message is its tag.
  expect_apart(first, concat([start, rest[..4], maker.damaged(rest[4..])]))
}

test "a batch that breaks off anywhere in its FIN, and any batch after it, stay apart" (seed: u32) {
  var maker = Maker(seed)
  first = maker.unterminated_batch()
  second = maker.batches()
  expect_apart(first, second)
  expect_apart(first, second[..7])
  expect_apart(first, concat([second[..7], maker.damaged(second[7..])]))
}

// The two headers often share bytes, and may declare blanks. So by the old separators, the second
// and its blanks may hold a terminator or an escape character anywhere.
test "a header in a message is judged as the model does, whatever follows it" (seed: u32) {
  var maker = Maker(seed)
  first = maker.broken_batch()
  old_message = maker.message()
  start = concat([first, maker.header(), maker.blanks()])
  new_message = maker.message()
  other_header = concat([maker.header(), maker.message()])
  for next in [old_message, new_message, other_header, concat(["END", first[6..7], old_message])] {
    for size in [0, 3, 4, next.size] {
      input = concat([start, next[..size]])
      expected = model.expected_lines(input)
      expect check(input) == expected
      expect check_in_pieces(input, 2 + seed % 11) == expected
    }
  }
}

test "inside a message, a header isn't seen in the middle of a segment, or with no MSG after it" {
  expect check("{usual_header}MSG+B'{each("DAT+20270107x", "CMF!^|~FIN|0~")}{other_batch_c}")[1..]
    == [
      "broken batch=1 accepted=0 refused=1 problem=missing-segment expected=FIN byte=77 element=0 component=1",
    ]
}

test "a FIN in a message doesn't end its batch if the header after it has no MSG" {
  expect check("{usual_header}MSG+B'FIN+1'{usual_header}")[1..] == [
    "broken batch=1 accepted=0 refused=1 problem=missing-segment expected=FIN byte=26 element=0 component=1",
  ]
}

// Expects a mark before `second` to end the batch before it wherever `second` alone does. Anywhere
// else it has to be read as other bytes above 127 are. This uses no model.
fn expect_mark_harmless(first: [u8], second: [u8]) {
  marked = concat([mark, second])
  is_skipping = check(first).last()?.starts_with("skipped") == true
  if not is_skipping and together(first, second) == apart(first, second) {
    expect_apart(first, marked)
  } else {
    as_data = together(first, concat(["\u{fefe}", second]))
    expect together(first, marked) == as_data.map(line => line.replace("%bb%be", "%bb%bf"))
  }
}

test "a mark starts a batch exactly where its header would, and changes no verdict" (seed: u32) {
  var maker = Maker(seed)
  whole = maker.batches()
  firsts = [whole, maker.broken_batch(), maker.unterminated_batch(), maker.damaged(whole)]
  second = concat([maker.header(), maker.blanks(), maker.message()])
  for first in firsts {
    for size in [7, 9, second.size] { expect_mark_harmless(first, second[..size]) }
  }
}

test "after any byte of a batch, a mark starts the next one exactly if its header would" {
  first = "{usual_header}{bare_c}'FIN+1'{usual_header}MSG+B' NTE+?''{usual_header}END'FIN+??1' x"
  cut = first[..each(7..=first.size)]
  for second in [other_batch_c, "{usual_header}\r\n{bare_c}FIN+1'", "{usual_header}FIN+0'"] {
    expect_mark_harmless(cut, second)
  }
}

test "a mark, or part of one, is judged as the model does, whatever is around it" {
  before = each(
    "",
    usual_header,
    "{usual_header}MSG+B'",
    "{usual_header}MSG+B'{usual_header}",
    "{usual_header}FIN+0",
    "{usual_header}FIN+0'",
  )
  for size in 1..=3 {
    for after in ["", " ", "\n", "'", mark, "C", "CMF?:+"] {
      for next in ["", bare_c, other_batch_c] {
        input = concat([before, mark.bytes[..size], after, next])
        expect check(input) == model.expected_lines(input)
      }
    }
  }
}
