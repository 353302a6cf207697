# Notes

README.md gives the format and most of the rules, and says what a repeat and a stray message are.

## Rules that must always hold
Tests cite these by number. Each holds with `--values` and without it, unless it says otherwise. A batch
here is one whose header was taken as a header. README.md says where one isn't.

1. A segment belongs to the innermost open loop that can take it.
2. A message is accepted only if its required segments are present and its closing count matches.
3. A fault inside one properly closed message never causes the next to be refused. Every message
   after it gets the verdict that it would get if that one weren't there, even if it holds a `FIN` and
   a header. But with `--values`, like a sound one, it lets an earlier reference come back, unless it
   has that reference itself or is stray.
4. Every message gets one acknowledgment, in order, and a refusal gives the fault's exact position.
5. A batch is read with the separators that it declares, and an escaped separator is only data.
6. No input crashes the checker or makes its memory grow, and it makes no difference in what pieces
   the input arrives.
7. A batch that begins with a message gets the same verdicts after one that broke off between two
   segments as it gets alone.
8. With `--values`, a message is accepted exactly when it would be without it, its own values meet the
   rules in README.md, and it isn't a repeat. So no accepted container weighs less than its goods.
9. `--values` never changes where a message or a batch begins or ends. Without it, no value outside
   `MSG`, `END` and `FIN` affects any answer, and no message is a repeat.
10. With `--values`, two messages in a row in one batch are never both accepted with the same reference,
    even if stray ones come between them.
11. A byte-order mark straight before a header that starts a batch changes no message's verdict.
12. With `--values`, a message is refused as a repeat only if an earlier one in its batch was accepted
    with that reference.
13. A run never exits with 0 or 1 if its file's size differs at the end of reading. Its file is a
    regular one that's named or given by `<`, and not standard input that's already partly read.

## Other rules that a user would notice

**Where a message begins and ends**
- A message is properly closed if its `END` comes before another message begins. It stops at its first
  `END`, right or wrong. So after an `END` that comes too soon, a `FIN` or a header may be between
  messages, where it ends the batch.
- An `MSG` or a `FIN` inside a message refuses that message for its missing `END`. The `MSG` opens a
  new one. The `FIN` ends the batch only if the end of the input, or a header that starts a batch,
  comes next.
- Segments outside any message count as a message that lacks its `MSG`. So do those after an `END` that
  comes too soon, which makes two refusals of one message. A header or a `FIN` that follows them, before
  any `END`, is inside that message.
- An input with no batch is a fault.

**What a refusal says**
- If one segment has several faults, the one that's reported is the first of these: its tag, its place
  in the table, being cut short, its bytes, its count, its reference, and with `--values` its value.
  But one that's cut short and has no known tag is `cut-short`, since the tag may be what was cut.
- A fault's `in` is the loop that takes its segment. If no loop does, it's the one that lacks a required
  segment, and otherwise the innermost that's open. A message that never gets its `END` is in the loop
  where it broke off.
- `con=` goes by `in`. So a `CON` that comes before the last container has its weight gives the last
  container's number, and not its own.
- `ref=` has `%` and two hex digits in place of a space, `%`, `=` or a byte that isn't printable ASCII.
  It's left out if the `MSG` is missing or faulty.
- A broken batch doesn't take back the acceptance of its messages, which has already been written.

**Data**
- A count is decimal digits, and may have leading zeros.
- Bytes above 127 are data, and aren't checked for being UTF-8.

**Files**
- A file that grows while it's being checked is read only as far as its size at the start, whether it's
  named or given by `<`. That much gets its lines before the run says that the file changed.
- A file that's given by `<` is named as `"standard input"`.
- A run whose output is lost stops there and exits with 3, even if its file has changed too.
