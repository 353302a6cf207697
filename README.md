# manifest-check

Checks batches of cargo manifests as they stream in, and accepts or refuses each message separately.
It reads a file or standard input, in constant memory.

    stet build -o tmp/manifest-check
    tmp/manifest-check samples/tangier.cmf

That prints:

    accepted message=1.1 ref=TNG-001 vessels=1 containers=1 goods=1
    refused message=1.2 ref=TNG-002 problem=missing-segment expected=WGT byte=422 segment=9 element=0 component=1 in=vessel:1/container:1
    closed batch=1 accepted=1 refused=1
    accepted message=2.1 ref=CAS-77 vessels=1 containers=1 goods=0
    closed batch=2 accepted=1 refused=0

With `--values` it also checks dates, vessels, ports, containers and weights, as [Values](#values) says,
and refuses [a message that's sent twice in a row](#repeats).

It exits with 0 if there's no fault, 1 if there's any, 2 for a wrong option, input that can't be read
or a file that changed, and 3 if output was lost. On a 2.1 GHz core it checks 400 to 650 MB of ordinary
manifests a second, and about a quarter of that with `--values`. It took under 1 MB of memory for 20 GB of
them, and under 3 MB for nothing but faults.

A file has changed if its size or modification time at the end of reading differs from that at the start,
or if it's found to be cut shorter, whether it's named or given by `<`. Standard error then names it and
says that it changed while it was being checked. Lines already written stand. Renaming or removing the
file, or renaming another onto its name, isn't a change. Pipes, terminals and standard input that's already
partly read are just read to their end.

Several transfers can go through one run, within some [limits](#limits).

## The format

The input is one or more batches. Each has a header, any number of messages, and `FIN` with the
number of messages.

    CMF?:+'
    MSG+A1'DAT+20270107'VSL+9176187+L?'ATLAS'POL+SNDKR'POD+MACAS'
    CON+ATLU0000018'WGT+2200:KG'END+8+A1'
    FIN+1'

The header is `CMF` and then the escape character, component separator, element separator and
segment terminator. They're four different ASCII bytes, and can't be letters, digits or spaces. The
escape character makes any of the four plain data. Spaces, tabs and line ends between segments are
ignored. A segment starts with its tag, and a message has them in this order:

| Segment | Meaning | In the loop of | How many |
|-|-|-|-|
| `MSG` | opening, with a reference | the message | 1 |
| `DAT` | date | the message | 1 |
| `PTY` | party | the message | any |
| `VSL` | **opens a vessel** | the message | 1 or more |
| `POL` | port of loading | a vessel | 1 |
| `POD` | port of discharge | a vessel | 1 |
| `REF` | reference | a vessel | any |
| `CON` | **opens a container** | a vessel | 1 or more |
| `SEL` | seal | a container | any |
| `GDS` | **opens goods** | a container | any |
| `WGT` | net weight | goods | 1 |
| `DGR` | hazard | goods | any |
| `REF` | reference | goods | any |
| `NTE` | note | goods | 0 or 1 |
| `WGT` | gross weight | a container | 1 |
| `NTE` | note | a container | 0 or 1 |
| `NTE` | note | a vessel | 0 or 1 |
| `NTE` | note | the message | 0 or 1 |
| `END` | closing, with the number of segments from `MSG` to `END`, and the reference | the message | 1 |

Nothing marks the end of a loop. A segment goes to the innermost open loop that can take it, so in
`CON GDS WGT WGT` the first weight is the goods' and the second is the container's. Without
`--values`, only the values of `MSG`, `END` and `FIN` are checked. Each of those has 1 to 35 bytes.

A batch may break off without its `FIN`. A header then starts the next one:
- between messages, or anywhere within a `FIN` that's outside any message, whatever follows it
- inside a message, if it's at the start of a segment and the next thing after it, but for spaces, tabs
  and line ends, is `MSG` and that header's element separator or terminator. Otherwise it's only a
  faulty segment, which is read with the old separators.

The batch before is judged as if the input had ended just before the header.

A byte-order mark (the bytes EF BB BF) straight before a header starts a batch exactly where the header
would, standing in the mark's place. The batch before then ends just before the mark, the mark is
`skipped`, and the new batch is read as usual. Any other mark is like any other bytes above 127.

## Acknowledgments

A message is `accepted` or `refused`, and is numbered BATCH.MESSAGE. A batch is `closed`, or `broken`
if its `FIN` is missing or wrong. Input with no header is `skipped` as far as the next one.

A fault's `byte` counts from 0 at the start of the input. Its `segment` counts from the `MSG`, which
is 1, and `element` 0 is the tag. `in` says which vessel, container and goods it's in.

| Problem | Meaning |
|-|-|
| `missing-segment` | The `expected` segment had to come before this point. |
| `misplaced-segment` | No open loop can take the segment that was `found`. |
| `unknown-tag` | The tag isn't one of those above. |
| `wrong-count` | The closing count isn't the `expected` number. |
| `wrong-reference` | `END` doesn't repeat the reference in `MSG`. |
| `missing-value`, `extra-value`, `long-value` | `MSG`, `END` or `FIN` has too few values, too many, or one over 35 bytes. |
| `repeated-reference` | With `--values`, the message is a [repeat](#repeats) of the one before it. |
| `bad-escape` | An escape character comes before a byte that the header didn't declare. |
| `forbidden-byte` | A segment has a control character that the header didn't declare. |
| `cut-short` | The input ends inside a segment, or a header interrupts a `FIN`. |
| `no-header` | A header had to come here. |

## Values

With `--values`, element 1 of these segments is checked, without its escape characters. Later elements
and other segments may still hold anything. A weight has two components, and the rest have one.
Letters are ASCII capitals.

| Segment | Value |
|-|-|
| `DAT` | A real date, as `YYYYMMDD`, in the years 2000 to 2999. |
| `VSL` | Six digits and a check digit. Multiply the six by 7, 6, 5, 4, 3 and 2. The check digit is the sum's last digit. |
| `POL`, `POD` | Two letters, then three characters, each a letter or a digit from 2 to 9. |
| `CON` | Three letters, then `U`, `J` or `Z`, six digits and a check digit. `A` is worth 10, and the letters count up, skipping 11, 22 and 33. Multiply the first ten characters by 1, 2, 4 and so on to 512. The check digit is the sum's remainder by 11, with 10 written as 0. |
| `WGT` | An amount, then a unit. The amount is one to six digits, optionally followed by `.` and one to three digits. The unit is `KG`, `T` (1000 KG) or `LB` (0.45359237 KG). Weights are added and compared exactly. |

Any other fault in the segment comes first. Then its components are judged from left to right:

| Problem | The component | Its `byte` |
|-|-|-|
| `missing-value` | is absent or empty | the separator or terminator that came in its place |
| `bad-value` | isn't as described above, check digit aside | its first, even if that's an escape character |
| `extra-value` | is one too many, even if it's empty | the separator before it |

Then come these, in this order, at the value's first byte:

| Problem | Meaning |
|-|-|
| `wrong-check-digit` | The check digit isn't the `expected` one. |
| `same-port` | A `POD` is the same as its own vessel's `POL`. |
| `weight-out-of-range` | A weight is zero, or over 100 T. |
| `gross-under-net` | A container weighs less than its own goods. `net` is their sum in KG, rounded up. |

With the option, any refusal whose `in` names a container ends with that container's number, as in
`con=CSQU3054383`, unless the fault is in the `CON` that opens it.

## Repeats

With `--values`, a message is refused if it has the same reference as the one just before it in its
batch, and so is each further copy in a row:

    refused message=1.2 ref=A1 problem=repeated-reference byte=100 segment=1 element=1 component=1

Only the references in the two `MSG` segments are compared, byte for byte, without escape characters.
The `byte` is the first of the repeat's reference, even if that's an escape character. Any other fault in
that `MSG` comes first. If that fault is an element too many, the message is still a repeat, and so is a
copy after it. An `MSG` with any other fault has no reference to compare.

A refused message, with its `END` or without, doesn't make the next a repeat unless it was a repeat itself.
So a corrected copy may follow it straight away, and `repeated-reference` always means that a message with
that reference was accepted earlier in the batch.

References needn't otherwise be unique. One may come back at the start of the next batch, or later in the
same one, so the last of `A1`, a faulty `B1` and `A1` is accepted.

A message is *stray* if it holds nothing but empty segments, an `END`, or empty segments and then an `END`.
An empty segment is a terminator alone, and the `END` may hold anything, even a fault. A stray message is
refused, numbered and counted like any other, but it's passed over in deciding which message came just
before. Any other message that lacks its `MSG` lets a reference come back. That includes one that holds
a `FIN` or a header, so `'FIN+1'` between two copies lets both be accepted.

## Limits

A header that isn't seen leaves its batch to be read with the old separators, so its messages can be
misjudged or get no lines. While a batch is open, a header isn't seen:
- in the middle of a segment, as when a transfer is cut there, unless that's a `FIN` outside any message.
  `FIN` with no separator after it isn't a `FIN`, so the header in `FINCMF?:+'` isn't seen.
- inside a message, if no `MSG` follows it, as in an empty batch or with a slip such as `MSG:B`. A last
  message that lacks its `END` is still open after its `FIN`, so even a Ctrl-Z there hides the next header.
- after a byte-order mark that isn't straight before it, as when a line end or a second mark comes between.
  The mark then starts a segment, and the header is in the middle of it.

There are other limits too:
- Text that happens to be a valid header, as `CMF"}],` in JSON is, is taken as one, and can hide the real
  batches after it.
- A manifest that's quoted in another, without escapes, is accepted as a real one. If a whole batch is
  quoted, or a message holds a stray `END` and `FIN`, the outer batch's later messages are `skipped`.
- An `END` whose terminator is missing or escaped takes in the next `MSG`. That message is refused, with
  no `ref=`.
- A sender whose last message lacks its `END` gets no answer for it or its batch, even after the `FIN`,
  until it sends more or closes the pipe.
- Cargo can still be booked twice, even with `--values`: if a batch is sent again, or if another message,
  even a faulty one, comes between two copies and isn't stray.
- A change that keeps a file's size and modification time isn't noticed. Nor is any change to a file on
  standard input that's open for writing too, as with `<>`, which is read as a pipe is.

## What's proved

Each proof is about one layer, such as reading a segment or judging a message from its segments. That
the layers fit together is [only tested](#whats-only-tested).

**Reading bytes**
- A header is valid exactly when it's as described above. It alone decides which bytes are separators
  and which are forbidden.
- A segment has a tag exactly when it starts with those letters and then an element separator or a
  terminator. It ends at its first terminator that isn't escaped.
- In an `MSG`, `END` or `FIN` with no fault, each value is its element's data, without the escape
  characters.
- The fast path, which reads many bytes at once, gives a message the same count, place in the table and
  first fault as reading a byte at a time would.

Input arrives in pieces, and these proofs are about one piece. It's only tested that a segment carries on
rightly in the next, as when a piece ends with an escape character.

**Judging a message**
- Each step through the table gives the tag to the innermost open loop that can take it. It's refused
  exactly when no loop can, or when it would leave out a required segment.
- A message is accepted exactly when it's sound: no fault was found in a segment's bytes, its tags
  follow the format, and its `END` has the number of its segments and repeats its reference. With
  `--values`, its values have to meet the rules too, and it mustn't be a repeat. For this proof, the format
  and the rules are written out a second time, in src/format.stet and src/rules.stet.
- So an accepted message has its date and a vessel. Each vessel has both ports and a container, and
  each container and all goods have their own weight. Its totals are the numbers of its `VSL`, `CON`
  and `GDS` segments.
- For a fault in a segment after the `MSG`, `segment` is that segment's number. If its tag may come next,
  `in` is the vessel, container and goods that it belongs to.
- A message that starts with any known tag but `MSG` is refused for its missing `MSG`, at its first
  byte, even if that segment is cut short.
- With `--values`, no accepted container weighs less than the exact sum of its goods.
- With `--values`, a fault in a container has the latest `CON`'s number as its `con`, unless the fault is in
  the `CON` that opens the container. No other fault after the `MSG` has a `con`.

The proofs about values start from each value's components. Finding those in a segment's bytes is only
tested.

**Repeats**
- With `--values`, two messages in a row in one batch are never both accepted with the same reference,
  even if stray ones come between them. Any other message there that lacks its `MSG` lets both be accepted.
- A message with a sound `MSG` is a repeat exactly when the one before it in its batch, stray ones aside,
  has that reference, and was accepted or was a repeat. It's refused at its `MSG`.
- It's only a repeat if an earlier message in its batch was accepted with that reference.
- After a refused message, the next is only a repeat if it would be one with that message left out.
- Without the option, no message is a repeat.

**Keeping messages apart**

All of this holds both with `--values` and without it.
- Between messages, a header starts a batch if it's at the start of a segment or within a `FIN`. Inside a
  message, it starts one exactly when it's at the start of a segment and its `MSG` follows, after any spaces,
  tabs and line ends. A byte-order mark straight before a header counts as its start. The batch before
  ends just before that start.
- Nothing else changes an open batch's separators. So if a batch lacks its `FIN`, a header straight after
  part of another segment isn't seen. Its messages can then be misjudged or get no lines.
- Once a message's `END` has been read, nothing is left of it but the counts, the position and, with
  `--values`, the reference that would be a repeat. The next message has the same separators, and unless
  it's a repeat, its own segments decide whether it's accepted. But an `END` whose terminator is missing or
  escaped takes in the next `MSG`, and that message is refused.
- Every message that's seen to begin gets one acknowledgment, with the next number, before another
  begins. So does every batch, after its messages. A batch is `closed` exactly when it ends with a `FIN`
  that has no fault and has the number of its messages.

**Time and memory**
- The checker finishes each piece of input. At most nine unread bytes, and no lines, are kept for the next.
- The checker allocates no memory. That's checked on the same code with its acknowledgments thrown
  away, so it leaves out reading the input and making and writing the lines.
- No index is out of range.

## What's checked at run time

That a batch and a segment are open whenever a segment is scanned, that the input is under 64 PiB, and
that no count overflows. Nor does the sum of a container's goods, which would take far more input.

## What's only tested

- **The whole, from bytes to lines.** That each layer is given the right bytes, separators, offset and
  option, and that it makes no difference in what pieces the input arrives.
- **From one batch to the next.** That a `FIN` outside a message ends its batch, and that skipping input
  passes over no header. That a batch whose header is seen gets the same verdicts after one that broke off
  as it gets alone, and that a header which starts no batch is read as any other faulty segment is.
  That a byte-order mark before a header changes no verdict, and gets its `skipped` line.
- **Faults in a segment's bytes.** That a forbidden byte or a bad escape is found, and that nothing
  else counts as one, is proved only for a segment that comes in one piece and isn't an `MSG`, `END`
  or `FIN`. The rest is tested, and so are missing, extra and long values.
- **With `--values`:** that a value's components are cut out rightly, and that one too long to keep is
  refused. That the same input has the same messages and batches with the option as without it. Which
  faults in an `MSG` leave it a reference to compare, and that a repeat's `byte` is its reference's first.
  That a segment counts as empty just when it's a terminator alone, and that no message but a repeat is
  refused as `repeated-reference`.
- **What a refusal says:** which fault it names, and its byte, element and component, but for a missing
  `MSG` before a known tag. So is the rest of its position, where the tag can't come next or the `MSG`
  or `END` is missing, and that the acknowledgment is given the position and container that were found.
  The `expected` digit and the `net` in a refusal are tested too.
- **The output:** that each acknowledgment is written, its text, the `skipped` lines and the exit code.
- **That a file which changes is noticed.** src/main.tests changes its size at each of a run's file
  operations, and test/changes.py changes and renames real files.
- **That the fast path takes ordinary segments,** and doesn't leave them all to the slow one.
- **The built program's memory.** Where there's a /proc, test/memory.py holds its peak to 8 MB, on sixteen
  inputs of up to 380 MB.

The tests compare all of the output with a separate, plain model's, on generated and damaged batches
that arrive whole and in pieces. src/isolation.tests uses no model. It puts generated damage, and any
three of a list of stray envelope parts, in a message, and expects all that follows a properly closed
one to be judged as if it weren't there. It tries every change of one byte in a small message, and has
each case that NOTES.md says the rules leave out. src/handover.tests breaks a generated batch off
between two segments or inside its `FIN`, and expects it and the next to get the lines that they get
alone, with a byte-order mark between them or without.
src/values_option.tests compares `--values` with the model, on generated values and on slips at each
byte of a message, and compares the lines with the option and without it. src/repeats.tests puts
sound, faulty and unclosed copies of a message in every order, three at a time, and puts generated runs of
terminators and `END`s between messages.
test/large.py checks all of the built program's output, on inputs of up to 340 MB.
