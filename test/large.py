#!/usr/bin/env python3
"""Pipes large inputs of several shapes through the built program, and checks all that it writes."""
import hashlib
import itertools
import os
import subprocess
import threading

HEADER = b"CMF?:+'"
OPENING = b"MSG+A'DAT'VSL'POL'POD'"
SMALL_MESSAGE = OPENING + b"CON'WGT'END+8+A'"
CLOSED = "closed batch=1 accepted=1 refused=0"


def repeated(piece, times):
    return itertools.repeat(piece * 1000, times // 1000)


def check(name, parts, lines, exit_code=0, options=()):
    program = subprocess.Popen([os.environ["PROGRAM"], *options], stdin=subprocess.PIPE, stdout=subprocess.PIPE)

    def send():
        with program.stdin:
            program.stdin.writelines(itertools.chain(*parts))

    threading.Thread(target=send).start()
    actual, expected = hashlib.sha256(), hashlib.sha256()
    for chunk in iter(lambda: program.stdout.read(1 << 16), b""):
        actual.update(chunk)
    for line in lines:
        expected.update(line.encode() + b"\n")
    assert program.wait() == exit_code, f"{name}: the exit code was {program.returncode}"
    assert actual.digest() == expected.digest(), f"{name}: the acknowledgments are wrong"


n = 5_000_000
container = b"CON+ATLU1234565'\nGDS+1515+Huile d?'argan'\nWGT+900:KG'\nWGT+3100:KG'\n"
check(
    "one message of five million containers",
    [[HEADER, OPENING], repeated(container, n), [b"END+%d+A'FIN+1'" % (4 * n + 6)]],
    [f"accepted message=1.1 ref=A vessels=1 containers={n} goods={n}", CLOSED],
)

n = 20_000_000
check(
    "a fault at the end of a segment of 100 MB",
    [[HEADER, OPENING, b"CON"], repeated(b"+ab?'", n), [b":\0'WGT'END+8+A'", SMALL_MESSAGE, b"FIN+2'"]],
    [
        f"refused message=1.1 ref=A problem=forbidden-byte byte={33 + 5 * n} segment=6"
        f" element={n} component=2 in=vessel:1/container:1",
        "accepted message=1.2 ref=A vessels=1 containers=1 goods=0",
        "closed batch=1 accepted=1 refused=1",
    ],
    exit_code=1,
)

n = 1_000_000
check(
    "a million messages",
    [[HEADER], repeated(SMALL_MESSAGE, n), [b"FIN+%d'" % n]],
    itertools.chain(
        (f"accepted message=1.{i} ref=A vessels=1 containers=1 goods=0" for i in range(1, n + 1)),
        [f"closed batch=1 accepted={n} refused=0"],
    ),
)

check(
    "a million batches, with separators that alternate",
    [repeated(b"CMF?:+'FIN+0'CMF'+:?FIN:0?", n // 2)],
    (f"closed batch={i} accepted=0 refused=0" for i in range(1, n + 1)),
)

MARK = b"\xef\xbb\xbf"
transfer = MARK + HEADER + b"MSG+AB'"
n = 200_000
check(
    "marked transfers that each break off inside a message",
    [repeated(transfer, n)],
    (
        f"skipped problem=no-header byte={end - len(transfer)}\n"
        f"refused message={i}.1 ref=AB problem=missing-segment expected=END byte={end} segment=2 element=0 component=1\n"
        f"broken batch={i} accepted=0 refused=1 problem=missing-segment expected=FIN byte={end} element=0 component=1"
        for i in range(1, n + 1)
        for end in [i * len(transfer)]
    ),
    exit_code=1,
)

check(
    "100 MB of blanks between a header in a message and its MSG",
    [[HEADER, b"MSG+B'CMF!^+~"], repeated(b" \t\r\n", 25_000_000), [SMALL_MESSAGE.replace(b"'", b"~"), b"FIN+1~"]],
    [
        "refused message=1.1 ref=B problem=missing-segment expected=END byte=13 segment=2 element=0 component=1",
        "broken batch=1 accepted=0 refused=1 problem=missing-segment expected=FIN byte=13 element=0 component=1",
        "accepted message=2.1 ref=A vessels=1 containers=1 goods=0",
        "closed batch=2 accepted=1 refused=0",
    ],
    exit_code=1,
)

check(
    "a header after 100 MB of a FIN",
    [[HEADER, b"FIN+"], repeated(b"CMF??", 20_000_000), [HEADER, b"FIN+0'"]],
    [
        "broken batch=1 accepted=0 refused=0 problem=cut-short byte=100000011 element=1 component=1",
        "closed batch=2 accepted=0 refused=0",
    ],
    exit_code=1,
)

check(
    "100 MB with no header",
    [repeated(b"CMF?:", 20_000_000)],
    ["skipped problem=no-header byte=0"],
    exit_code=1,
)

VALUED = b"MSG+A'DAT+20270107'VSL+9321483'POL+ESALG'POD+MAPTM'CON+CSQU3054383'"
NAMED = "in=vessel:1/container:1 con=CSQU3054383"

n = 5_000_000
check(
    "five million goods of 100 T, and a thousandth of a pound, in one container",
    [[HEADER, VALUED], repeated(b"GDS'WGT+100:T'", n), [b"GDS'WGT+0.001:LB'WGT+100:T'END+%d+A'FIN+1'" % (2 * n + 10)]],
    [
        f"refused message=1.1 ref=A problem=gross-under-net net={100_000 * n + 1} byte={95 + 14 * n}"
        f" segment={2 * n + 9} element=1 component=1 {NAMED}",
        "closed batch=1 accepted=0 refused=1",
    ],
    exit_code=1,
    options=["--values"],
)

check(
    "five million goods that weigh exactly as much as their container",
    [[HEADER, VALUED], repeated(b"GDS'WGT+0.02:LB'", n), [b"WGT+45359.237:KG'END+%d+A'FIN+1'" % (2 * n + 8)]],
    [f"accepted message=1.1 ref=A vessels=1 containers=1 goods={n}", CLOSED],
    options=["--values"],
)

check(
    "an amount of 100 MB",
    [[HEADER, VALUED, b"WGT+"], repeated(b"00000", 20_000_000), [b"1:T'END+8+A'FIN+1'"]],
    [
        f"refused message=1.1 ref=A problem=bad-value byte=78 segment=7 element=1 component=1 {NAMED}",
        "closed batch=1 accepted=0 refused=1",
    ],
    exit_code=1,
    options=["--values"],
)

n = 1_000_000
reference = "R" * 35
manifest = (VALUED + b"WGT+1:T'END+8+A'").replace(b"+A'", b"+%s'" % reference.encode())
check(
    "a million copies of a message with the longest reference",
    [[HEADER], repeated(manifest, n), [b"FIN+%d'" % n]],
    itertools.chain(
        [f"accepted message=1.1 ref={reference} vessels=1 containers=1 goods=0"],
        (
            f"refused message=1.{i + 1} ref={reference} problem=repeated-reference byte={11 + len(manifest) * i}"
            " segment=1 element=1 component=1"
            for i in range(1, n)
        ),
        [f"closed batch=1 accepted=1 refused={n - 1}"],
    ),
    exit_code=1,
    options=["--values"],
)

n = 20_000_000
start = len(HEADER + manifest)
check(
    "twenty million terminators between two copies",
    [[HEADER, manifest], repeated(b"'", n), [manifest, b"FIN+3'"]],
    [
        f"accepted message=1.1 ref={reference} vessels=1 containers=1 goods=0",
        f"refused message=1.2 problem=missing-segment expected=MSG byte={start} segment=1 element=0 component=1",
        f"refused message=1.3 ref={reference} problem=repeated-reference byte={start + n + 4}"
        " segment=1 element=1 component=1",
        "closed batch=1 accepted=1 refused=2",
    ],
    exit_code=1,
    options=["--values"],
)
