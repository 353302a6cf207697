# Notes

## Open questions
- **Is a header inside a message a fault in that message, or the start of the next batch?** The spec
  needs both. A fault mustn't spoil the next message, and each batch is to be read with its own
  separators. But a message that holds a header has the same bytes as a batch that broke off and was
  followed by another, until its `END` comes or doesn't, which may be any distance later. Today a header
  there starts a batch only just after a `FIN`. That costs two things:
  1. **After a batch that breaks off inside a message, the next is read with the wrong separators.** The
     exit code is 1, but the lines for that next batch can't be trusted. With another terminator, its
     messages get no lines. With only another escape character, a sound message can be refused, and
     **one that lacks a required segment can be accepted**: after `CMF?:+'MSG+B'CMF!:+'`, the bytes
     `CON+1!'WGT'` pass as a container with its weight. It takes two batches in one input, so check
     each transfer in a run of its own.
  2. **A message that holds a `FIN` and then a header with other separators spoils those after it,** even
     if its `END` is right, as in `MSG+B'FIN+1'CMF+:?'END+4+B'`. Read plainly, the spec forbids that.

  Ignoring every header in a message would end 2, but then 1 would also follow any batch whose last
  message lost its `END`. Obeying every header at the start of a segment would end 1, unless the break
  is in the middle of a segment, but then 2 would need no `FIN`. Would you rather have one of those?
- **When is a message "properly closed"?** Read it with its batch's separators. It's properly closed
  if it comes to a segment whose tag is `END`, right or wrong in every other way, before its batch
  ends. It stops at that segment's first terminator that isn't escaped, and the next message is what
  comes after that. So rule 3 doesn't help a sound message in case 2 above, or in these two:
  - It follows `END+8+A?'`. That terminator is escaped, so by rule 5 it's data, and the `END` runs on
    to the next one, taking in the sound message's `MSG`. That message is refused, and those after it
    aren't affected. The other choice is to let an escaped terminator end an `END`, so that a reference
    couldn't hold one.
  - It follows a message that holds a stray `END` and, after that, a `FIN` or a header. The message
    stopped at the first `END`, so those may be between messages, where they end the batch. The other
    choice is that only a right `END` closes a message, but then a wrong count could hide the next batch.
- **Should a faulty `FIN` be searched for a header?** One that has lost its terminator takes in the next
  batch's header, so that batch's messages get no lines. The first batch is `broken`.
- **What is the format?** SPEC.md calls it invented and doesn't define it. The one here is modeled
  on EDIFACT. Its header, tags and table of segments are our own choices.
- **One fault for each message, or all of them?** An acknowledgment gives the first. After a fault,
  there's no telling which loop the sender meant a segment for, so later ones would be guesses.
- **May a reference be of any length?** Not in constant memory, since it has to be kept until the
  message closes. A value in an `MSG`, `END` or `FIN` segment has at most 35 bytes. Nothing else has
  a limit.

## Rules that must always hold
A batch here is one whose header was taken as a header, which the open questions limit.

1. A segment belongs to the innermost open loop that can take it.
2. A message is accepted only if its required segments are present and its closing count matches.
3. A fault inside one properly closed message never causes the next to be refused. Every message
   after it gets the verdict that it would get if that one weren't there.
4. Every message gets one acknowledgment, in order, and a refusal gives the fault's exact position.
5. A batch is read with the separators that it declares, and an escaped separator is only data.
6. No input crashes the checker or makes its memory grow, and it makes no difference in what pieces
   the input arrives.

## Other rules that a user would notice
- If one segment has several faults, the one that's reported is the first of these: its tag, its place
  in the table, being cut short, its bytes, its count, its reference. But one that's cut short and has
  no known tag is `cut-short`, since the tag may be what was cut.
- A fault's `in` is the loop that takes its segment. If no loop does, it's the one that lacks a required
  segment, and otherwise the innermost that's open. A message that never gets its `END` is in the loop
  where it broke off.
- An `MSG` or a `FIN` inside a message refuses that message for its missing `END`. The `MSG` opens a
  new one. The `FIN` ends the batch only if a header or the end of the input comes next.
- Anywhere else inside a message, a header is only a faulty segment, and the messages after it count as
  part of the same batch.
- Between messages, a header starts a new batch even if the last had no `FIN`.
- Segments outside any message count as a message that lacks its `MSG`. So do those after a stray
  `END`, which makes two refusals of one message.
- A broken batch doesn't take back the acceptance of its messages, which has already been written.
- A batch may have no messages, but an input with no batch is a fault. A byte-order mark is reported
  as input with no header, and the batch after it is read as usual.
- A count is decimal digits, and may have leading zeros. References needn't be unique.
- `ref=` has `%` and two hex digits in place of a space, `%`, `=` or a byte that isn't printable ASCII.
  It's left out if the `MSG` is missing or faulty.
- Bytes above 127 are data, and aren't checked for being UTF-8.
- A file that grows while it's being checked is read only as far as its size at the start, whether it's
  named or given by `<`.
