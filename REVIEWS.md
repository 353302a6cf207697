# Reviews

## 2027-01-07, at 737cffa

### Bug: a byte-order mark after a batch with no `FIN` hides the batches that follow

    printf "CMF?:+'MSG+A'DAT'VSL'POL'POD'CON'WGT'END+8+A'" > a
    printf '\357\273\277CMF!^|~MSG|B~DAT~VSL~POL~POD~CON~WGT~END|8|B~FIN|1~' > b
    cat a b | tmp/main

**The right answer.** A is accepted, batch 1 is broken, the mark is `skipped`, B is accepted as 2.1, and
batch 2 is closed. NOTES.md says, with no exception, "A byte-order mark is reported as input with no
header, and the batch after it is read as usual." That's what happens to `b` alone, or after a closed
batch. Without the mark, B is accepted after `a` too.

**What it did.** There's no line for B or for its batch, nor for two more batches with B's separators
that I put after it. It exits with 1.

    accepted message=1.1 ref=A vessels=1 containers=1 goods=0
    refused message=1.2 problem=cut-short byte=99 segment=1 element=0 component=1
    broken batch=1 accepted=1 refused=1 problem=missing-segment expected=FIN byte=99 element=0 component=1

It can also accept a message that lacks a required segment. Let `b` be the mark and then
`CMF!:+'MSG+C'DAT'VSL'POL'POD'CON+1!'WGT'END+8+C'FIN+1'`. Alone, C is refused for its missing `WGT`. After
`a`, it gets `accepted message=1.3 ref=C`.

NOTES.md's line on segments outside any message could be stretched to cover a mark, but then the two
lines disagree. It takes a broken transfer and a marked one in the same run, so it should be rare.

### Known gaps that could hurt, for the owner to decide

I ran each of these, and each does what README.md or NOTES.md says. 1 and 2 are with `--values`.

1. **Cargo can still be booked twice.** One stray `'` or a doubled `END` between two copies of A1 counts as
   a message, so both copies are accepted, though the sender sent them in a row. Both are also accepted
   around a faulty B1, or when a batch is sent again. The same whole batch twice exits with 0.
2. **Cargo can go unbooked.** If A1 loses its `END`, as `NTE+OK?'END+9+A1'` does, every corrected copy straight
   after it is refused as `repeated-reference`. The sender could take that to mean that it's booked. A
   transfer that's cut inside a segment of its first message, and sent again whole, gets that answer too.
3. **A transfer that's cut inside a segment hides the next one's header.** So do a cut after `FI` or `FIN`,
   and an empty batch after an unclosed message. With other separators, the next messages get no lines.
4. **A fault at the very end of an `END` refuses the next message,** as with `END+8+A1?'`, or no terminator.
   That refusal has no `ref=`.
5. **A manifest quoted in another, without escapes, is accepted as a real one.** If a whole batch is quoted,
   or a message holds a stray `END` and `FIN`, the outer batch's later messages are `skipped`.
6. **What's appended to a file during a run gets no lines,** and the exit code can be 0.

### What else was tried, with no bug found

- A model written for this review agreed on every line and exit code for about 190,000 generated batches,
  sound and damaged, with `--values` and without, from files, pipes and writes of 1 to 9 bytes. They drew
  all 18 problems, and had blanks, control characters and `.` as separators, repeats, stray envelope parts,
  and the edges of dates, weights and lengths. The model has no rule for a byte-order mark.
- Links, a FIFO, a terminal, pipes that don't block, a sender that pauses, a closed or full output, wrong
  options, its own output as input, and a file replaced or cut short during a run. The last exits with 2.
- Twelve hostile inputs of 50 MB took at most 1.3 s each. A message of 5 GB took under 1 MB of memory, and
  the fault at its end had the right position.

### What's called proved

In a scratch copy, `stet prove` still passed when the scanner forgot an escape character and its element
between two pieces of input, and when skipping passed over a header. The claim about a header between
messages leaves out one that follows stray bytes, as in the bug above. I found no claim that a `FIN`
outside a message ends its batch.

## 2027-01-07, at 9cd79ef

A second review of the same code. It found no new bug, but the one above is still open, and is wider
than it says.

### Bug: a byte-order mark can hide a batch even when the batch before has its `FIN`

    printf "CMF?:+'MSG+A'DAT'VSL'POL'POD'CON'WGT'END+8+A''FIN+1'" > a
    printf '\357\273\277CMF!^|~MSG|B~DAT~VSL~POL~POD~CON~WGT~END|8|B~FIN|1~' > b
    cat a b | tmp/main

Both transfers are whole. The only slip in `a` is a doubled `'` before its `FIN`.

**The right answer.** B is accepted as 2.1 and batch 2 is closed, as they are without the mark. NOTES.md
says that the batch after a mark is read as usual.

**What it did.** B and its batch get no lines, and batch 1 is said to lack its `FIN`. It exits with 1.

    accepted message=1.1 ref=A vessels=1 containers=1 goods=0
    refused message=1.2 problem=missing-segment expected=MSG byte=45 segment=1 element=0 component=1
    broken batch=1 accepted=1 refused=1 problem=missing-segment expected=FIN byte=106 element=0 component=1

The message C above, which lacks its `WGT`, is accepted after this `a` too. B is also hidden if A has
lost its `END` and the `FIN` follows. With the same separators, the two batches are then answered as one.
README.md warns of a mark only where a batch lacks its `FIN`, so a fix should try these inputs as well.

### More gaps that could hurt, for the owner to decide

I ran each of these, and none goes against README.md or NOTES.md.

7. **A sender that waits for its answers can wait for ever.** If its last message lacks its `END`, as in
   `CMF?:+'MSG+A'DAT'VSL'POL'POD'CON'WGT'FIN+1'`, neither the refusal nor the batch's line comes while the
   pipe stays open and silent. A sound batch is answered at once.
8. **After a last message with no `END`, small things hide the next batch, though the `FIN` came.** A Ctrl-Z
   after the `FIN` does, and so does a slip in the next batch's first tag, such as `MSG:B`. With other
   separators, its sound messages get no lines. After a closed batch, they're accepted in both cases.
9. **Skipped text that looks like a header can hide the real ones.** After the line
   `{"files":[{"type":"CMF"}],"count":1}`, two sound batches got no lines of their own, only a `cut-short`
   and a `broken` for the false one. It exits with 1. With `EDI` in place of `CMF`, both are accepted.
10. **A file that's overwritten in place during a run is answered as a mix of the two.** With 20,000
    batches of one size in each, it accepted 672 from the old file and 19,328 from the new, and exited
    with 0. A file that stays shorter does exit with 2.

### What else was tried, with no bug found

- NOTES.md's rules themselves, with no model, on generated batches with any separators, damage and stray
  envelope parts. About 30,000 cases each tried rules 3, 7 and 9, and recounted a refusal's segment,
  element and component from its `byte`. In 145,000 runs, a file's 64 KiB or 128 KiB mark was moved through
  headers, tags and values, and no answer changed.
- With `--values`, against Python's dates and exact fractions: every date from 1999 to 3000, real or not, the
  check digit of every vessel, 200,000 container numbers, and 100,000 containers within a thousandth of a
  unit of their goods' weight. Counts of 35 digits, and of 2^64 + 8.
- Each tag after each row of the table, with its problem, `expected` and `in` read by hand.
- The build from `stet release`, which gave the same lines for those values, and passed a shorter run of
  the generated batches. The slowest of six large inputs ran at 37 MB a second.
- Sockets that close or reset, signals, stopping and continuing, a slow reader, closed descriptors, low
  limits on files and stack, standard input that's partly read, odd file names, output appended to the
  input, mail and XML around a batch, and four runs appending to one log. Four runs that share one pipe
  can split each other's lines.

I didn't check what README.md calls proved, since the issue left that out.

## Since these reviews

The bug with a byte-order mark is fixed. So are gaps 2, 6 and 10, and gap 1 for a stray `'` or a doubled
`END`. The owner has decided that the other gaps stay, and README.md gives them as limits.
