# manifest-check

manifest-check tells a port which of the cargo manifests that it has received are in order. Each
manifest is one *message*, and messages arrive in *batches*. The program accepts or refuses each message
separately, and for a refused one it says what's wrong and exactly where.

## Checking a file

Build the program once, and then give it the name of a file:

    stet build -o tmp/manifest-check
    tmp/manifest-check samples/tangier.cmf

That file has three messages in two batches. Its first batch begins like this:

    CMF?:+'
    MSG+TNG-001'
      DAT+20270107'
      PTY+CARRIER+Atlas Lines'
      VSL+9321483+L?'ETOILE DU SUD'
        POL+ESALG'
        POD+MAPTM'
        CON+ATLU1234561+45G1'
          SEL+884213'
          GDS+080510+Oranges:برتقال'
            WGT+21000:KG'
          WGT+24800:KG'
    END+12+TNG-001'

The first line is the batch's header. The rest is a message about one vessel (`VSL`), which carries one
container (`CON`) of goods (`GDS`). Each line of it is a *segment*, which starts with a tag of three letters.
In this batch, `'` ends a segment, `+` divides it into *elements*, and `:` divides an element into
*components*.

The program prints one line for each message, and one for each batch:

    accepted message=1.1 ref=TNG-001 vessels=1 containers=1 goods=1
    refused message=1.2 ref=TNG-002 problem=missing-segment expected=WGT byte=422 segment=9 element=0 component=1 in=vessel:1/container:1
    closed batch=1 accepted=1 refused=1
    accepted message=2.1 ref=CAS-77 vessels=1 containers=1 goods=0
    closed batch=2 accepted=1 refused=0

A message is `accepted` or `refused`. A batch is `closed`, or `broken` if its last segment, the `FIN`, is
missing or wrong. Input with no header is `skipped` as far as the next one.

With `--values`, the program also checks [dates, vessels, ports, containers and weights](#values), and
refuses [a message that's sent twice in a row](#repeats):

    tmp/manifest-check --values samples/tangier.cmf

The sample's values are all sound, so the only difference is that the refusal names its container:

    refused message=1.2 ref=TNG-002 problem=missing-segment expected=WGT byte=422 segment=9 element=0 component=1 in=vessel:1/container:1 con=BAHU7654320

With no file, or with `-`, the program reads standard input. Several transfers can go through one run,
within some [limits](#limits). The exit code sums up the run:

| Code | Meaning |
|-|-|
| 0 | There was no fault. |
| 1 | There was at least one fault. |
| 2 | An option was wrong, the input couldn't be read, or [the file changed](#files-that-change). |
| 3 | Output was lost. |

## Reading a refusal

The sample's second message gives the weight of its goods, but not that of their container. Its refusal,
above, says so in these fields:

| Field | Meaning |
|-|-|
| `message=1.2` | It's in the first batch, and is the second message there. |
| `ref=TNG-002` | This is the reference that the sender gave it in its `MSG`. |
| `problem=missing-segment` | A required segment is missing. Only a message's first fault is given. |
| `expected=WGT` | The missing segment is a weight. |
| `byte=422` | The fault is at this byte, counting from 0 at the start of the input. The message's `END` starts there, and the weight had to come before it. |
| `segment=9` | That `END` is the message's ninth segment. The `MSG` is the first. |
| `element=0` | The fault is at the segment's tag. The elements after the tag count from 1. |
| `component=1` | It's in that element's first component. |
| `in=vessel:1/container:1` | It's in the first container of the message's first vessel. A fault in that container's second goods would add `/goods:2`. |
| `con=BAHU7654320` | This is that container's number. It's only given with `--values`. |

These are the problems that a line can give. [Values](#values) has those that are found in a value.

| Problem | Meaning |
|-|-|
| `missing-segment` | The `expected` segment had to come before this point. |
| `misplaced-segment` | No open loop can take the segment that was `found`. |
| `unknown-tag` | The tag isn't one of those above. |
| `wrong-count` | The closing count isn't the `expected` number. |
| `wrong-reference` | `END` doesn't repeat the reference in `MSG`. |
| `missing-value`, `extra-value`, `long-value` | `MSG`, `END` or `FIN` has too few values, too many, or one over 35 bytes. |
| `repeated-reference` | With `--values`, the message is a [repeat](#repeats) of the one before it. |
| `bad-escape` | An escape character comes before a byte that the header didn't declare. |
| `forbidden-byte` | A segment has a control character that the header didn't declare. |
| `cut-short` | The input ends inside a segment, or a header interrupts a `FIN`. |
| `no-header` | A header had to come here. |

## The format

The input is one or more batches. Each has a header, any number of messages, and `FIN` with the
number of messages.

    CMF?:+'
    MSG+A1'DAT+20270107'VSL+9176187+L?'ATLAS'POL+SNDKR'POD+MACAS'
    CON+ATLU0000018'WGT+2200:KG'END+8+A1'
    FIN+1'

The header is `CMF` and then the escape character, component separator, element separator and
segment terminator. They're four different ASCII bytes, and can't be letters, digits or spaces. The
escape character makes any of the four plain data. Spaces, tabs and line ends between segments are
ignored. A segment starts with its tag, and a message has them in this order:

| Segment | Meaning | In the loop of | How many |
|-|-|-|-|
| `MSG` | opening, with a reference | the message | 1 |
| `DAT` | date | the message | 1 |
| `PTY` | party | the message | any |
| `VSL` | **opens a vessel** | the message | 1 or more |
| `POL` | port of loading | a vessel | 1 |
| `POD` | port of discharge | a vessel | 1 |
| `REF` | reference | a vessel | any |
| `CON` | **opens a container** | a vessel | 1 or more |
| `SEL` | seal | a container | any |
| `GDS` | **opens goods** | a container | any |
| `WGT` | net weight | goods | 1 |
| `DGR` | hazard | goods | any |
| `REF` | reference | goods | any |
| `NTE` | note | goods | 0 or 1 |
| `WGT` | gross weight | a container | 1 |
| `NTE` | note | a container | 0 or 1 |
| `NTE` | note | a vessel | 0 or 1 |
| `NTE` | note | the message | 0 or 1 |
| `END` | closing, with the number of segments from `MSG` to `END`, and the reference | the message | 1 |

Nothing marks the end of a loop. A segment goes to the innermost open loop that can take it, so in
`CON GDS WGT WGT` the first weight is the goods' and the second is the container's. Without
`--values`, only the values of `MSG`, `END` and `FIN` are checked. Each of those has 1 to 35 bytes.

### Where the next batch starts

A batch may break off without its `FIN`. A header then starts the next one:
- between messages, or anywhere within a `FIN` that's outside any message, whatever follows it
- inside a message, if it's at the start of a segment and the next thing after it, but for spaces, tabs
  and line ends, is `MSG` and that header's element separator or terminator. Otherwise it's only a
  faulty segment, which is read with the old separators.

The batch before is judged as if the input had ended just before the header.

A byte-order mark (the bytes EF BB BF) straight before a header starts a batch exactly where the header
would, standing in the mark's place. The batch before then ends just before the mark, the mark is
`skipped`, and the new batch is read as usual. Any other mark is like any other bytes above 127.

## Values

With `--values`, element 1 of these segments is checked, without its escape characters. Later elements
and other segments may still hold anything. A weight has two components, and the rest have one.
Letters are ASCII capitals.

| Segment | Value |
|-|-|
| `DAT` | A real date, as `YYYYMMDD`, in the years 2000 to 2999. |
| `VSL` | Six digits and a check digit. Multiply the six by 7, 6, 5, 4, 3 and 2. The check digit is the sum's last digit. |
| `POL`, `POD` | Two letters, then three characters, each a letter or a digit from 2 to 9. |
| `CON` | Three letters, then `U`, `J` or `Z`, six digits and a check digit. `A` is worth 10, and the letters count up, skipping 11, 22 and 33. Multiply the first ten characters by 1, 2, 4 and so on to 512. The check digit is the sum's remainder by 11, with 10 written as 0. |
| `WGT` | An amount, then a unit. The amount is one to six digits, optionally followed by `.` and one to three digits. The unit is `KG`, `T` (1000 KG) or `LB` (0.45359237 KG). Weights are added and compared exactly. |

Any other fault in the segment comes first. Then its components are judged from left to right:

| Problem | The component | Its `byte` |
|-|-|-|
| `missing-value` | is absent or empty | the separator or terminator that came in its place |
| `bad-value` | isn't as described above, check digit aside | its first, even if that's an escape character |
| `extra-value` | is one too many, even if it's empty | the separator before it |

Then come these, in this order, at the value's first byte:

| Problem | Meaning |
|-|-|
| `wrong-check-digit` | The check digit isn't the `expected` one. |
| `same-port` | A `POD` is the same as its own vessel's `POL`. |
| `weight-out-of-range` | A weight is zero, or over 100 T. |
| `gross-under-net` | A container weighs less than its own goods. `net` is their sum in KG, rounded up. |

With the option, any refusal whose `in` names a container ends with that container's number, as in
`con=CSQU3054383`, unless the fault is in the `CON` that opens it.

## Repeats

With `--values`, a message is refused if it has the same reference as the one just before it in its
batch, and so is each further copy in a row. This sends one message twice:

    message="MSG+A1'DAT+20270107'VSL+9321483'POL+ESALG'POD+MAPTM'CON+CSQU3054383'WGT+2200:KG'END+8+A1'"
    echo "CMF?:+'${message}${message}FIN+2'" | tmp/manifest-check --values

It prints:

    accepted message=1.1 ref=A1 vessels=1 containers=1 goods=0
    refused message=1.2 ref=A1 problem=repeated-reference byte=100 segment=1 element=1 component=1
    closed batch=1 accepted=1 refused=1

Only the references in the two `MSG` segments are compared, byte for byte, without escape characters.
The `byte` is the first of the repeat's reference, even if that's an escape character. Any other fault in
that `MSG` comes first. If that fault is an element too many, the message is still a repeat, and so is a
copy after it. An `MSG` with any other fault has no reference to compare.

A refused message, with its `END` or without, doesn't make the next a repeat unless it was a repeat itself.
So a corrected copy may follow it straight away, and `repeated-reference` always means that a message with
that reference was accepted earlier in the batch.

References needn't otherwise be unique. One may come back at the start of the next batch, or later in the
same one, so the last of `A1`, a faulty `B1` and `A1` is accepted.

A message is *stray* if it holds nothing but empty segments, an `END`, or empty segments and then an `END`.
An empty segment is a terminator alone, and the `END` may hold anything, even a fault. A stray message is
refused, numbered and counted like any other, but it's passed over in deciding which message came just
before. Any other message that lacks its `MSG` lets a reference come back. That includes one that holds
a `FIN` or a header, so `'FIN+1'` between two copies lets both be accepted.

## Files that change

A file has changed if its size or modification time at the end of reading differs from that at the start,
or if it's found to be cut shorter, whether it's named or given by `<`. Standard error then names it and
says that it changed while it was being checked. Lines already written stand. Renaming or removing the
file, or renaming another onto its name, isn't a change. Pipes, terminals and standard input that's already
partly read are just read to their end.

## Limits

A header that isn't seen leaves its batch to be read with the old separators, so its messages can be
misjudged or get no lines. While a batch is open, a header isn't seen:
- in the middle of a segment, as when a transfer is cut there, unless that's a `FIN` outside any message.
  `FIN` with no separator after it isn't a `FIN`, so the header in `FINCMF?:+'` isn't seen.
- inside a message, if no `MSG` follows it, as in an empty batch or with a slip such as `MSG:B`. A last
  message that lacks its `END` is still open after its `FIN`, so even a Ctrl-Z there hides the next header.
- after a byte-order mark that isn't straight before it, as when a line end or a second mark comes between.
  The mark then starts a segment, and the header is in the middle of it.

There are other limits too:
- Text that happens to be a valid header, as `CMF"}],` in JSON is, is taken as one, and can hide the real
  batches after it.
- A manifest that's quoted in another, without escapes, is accepted as a real one. If a whole batch is
  quoted, or a message holds a stray `END` and `FIN`, the outer batch's later messages are `skipped`.
- An `END` whose terminator is missing or escaped takes in the next `MSG`. That message is refused, with
  no `ref=`.
- A sender whose last message lacks its `END` gets no answer for it or its batch, even after the `FIN`,
  until it sends more or closes the pipe.
- Cargo can still be booked twice, even with `--values`: if a batch is sent again, or if another message,
  even a faulty one, comes between two copies and isn't stray.
- A change that keeps a file's size and modification time isn't noticed. Nor is any change to a file on
  standard input that's open for writing too, as with `<>`, which is read as a pipe is.

[NOTES.md](NOTES.md) has the finer rules, such as which of a segment's faults is the one reported.

## Speed and memory

The program checks its input as it arrives, in constant memory. On a 2.1 GHz core it checks 400 to 650 MB
of ordinary manifests a second, and about a quarter of that with `--values`. It took under 1 MB of memory
for 20 GB of them, and under 3 MB for nothing but faults.

## What's proved

`stet prove --thorough` proves what follows. Each proof is about one stage of the work, such as reading a
segment from one piece of input, or judging a message from its segments. That the stages fit together is
[only tested](#whats-only-tested).

- **Separators.** A header is valid exactly when it's as described above, and it alone decides its batch's
  separators. A segment's tag is read rightly, and the segment ends at its first terminator that isn't
  escaped.
- **Loops.** A segment goes to the innermost open loop that can take it.
- **Acceptance.** A message is accepted exactly when no fault was found in a segment's bytes, its tags
  follow the format, and its `END` has the right count and reference. So an accepted message has all of its
  required segments. Its totals of vessels, containers and goods are right too.
- **Values.** With `--values`, acceptance also needs the values that were read to meet the rules, and the
  message not to be a repeat. So no accepted container weighs less than its goods.
- **Repeats.** With `--values`, two messages in a row in one batch are never both accepted with the same
  reference, even if stray ones come between them. A message is only a repeat if an earlier one in its
  batch was accepted with that reference. Without the option, none is.
- **Position.** For a fault in a segment after the `MSG` whose tag may come next, the right segment, vessel,
  container and goods are found, and with `--values` the right container number.
- **Keeping messages apart.** Once a message's `END` has been read, the next is judged by its own segments,
  unless it's a repeat. Inside a message, a header starts a batch exactly when it's at the start of a segment
  and its `MSG` follows. The [limits](#limits) say when an `END` or a header isn't seen as its sender meant.
- **Acknowledgments.** Every message and batch that's seen to begin gets one acknowledgment, in order. A
  batch is `closed` exactly when it ends with a `FIN` that has no fault and has the number of its messages.
- **Time and memory.** The checker finishes each piece of input, and keeps at most nine of its unread bytes
  for the next. No index is out of range. Checking allocates no memory, though reading the input and making
  and writing the lines may.

A few things are checked as the program runs, and would stop it: that a batch and a segment are open
whenever a segment is read, that the input is under 64 PiB, and that no count or sum of weights overflows.

## What's only tested

`stet test --thorough --scripts` runs the tests. They compare all of the output with that of a separate,
plain model, on generated and damaged batches that arrive whole and in pieces. Others try the rules in
NOTES.md without the model, and the scripts in test/ run the built program on inputs of up to 380 MB.

Anything that isn't listed as proved rests on those tests. That includes:
- that the stages fit together, and that it makes no difference in what pieces the input arrives
- finding the faults in a segment's bytes, cutting a value into its components, and telling which segments
  are empty and which faults leave an `MSG` a reference to compare
- that a `FIN` outside a message ends its batch, that skipping input passes over no header, and that neither
  a batch that broke off nor a byte-order mark changes the next batch's verdicts
- which problem a refusal names, the rest of its position, and its other fields
- that each acknowledgment is written as the right line, the `skipped` lines and the exit code
- that a file which changes is noticed
- that the built program stays within 8 MB of memory, which is measured where there's a /proc.
