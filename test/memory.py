#!/usr/bin/env python3
"""Checks that the built program's peak memory stays small on long inputs of several shapes."""
import os
import subprocess
import sys
import threading

# Keeping the input, the lines, or even a byte for each message would take more than this.
LIMIT_KB = 8 * 1024

HEADER = b"CMF?:+'"
OPENING = b"MSG+A'DAT'VSL'POL'POD'"


def peak_kb(program):
    """Returns 0 once the program has ended. wait4's figure won't do, as it counts Python's fork."""
    with open(f"/proc/{program.pid}/status") as status:
        return max((int(line.split()[1]) for line in status if line.startswith("VmHWM:")), default=0)


def write_input(out, start, piece, millions):
    out.write(start)
    for _ in range(100 * millions):
        out.write(piece * 10_000)
    out.flush()


def check(name, start, piece, millions, line_count, from_file=False, options=()):
    command, peaks = [os.environ["PROGRAM"], *options], []
    if from_file:
        with open("input", "wb") as file:
            write_input(file, start, piece, millions)
        command.append("input")
    program = subprocess.Popen(command, stdin=subprocess.PIPE, stdout=subprocess.PIPE)

    def send():
        with program.stdin:
            if not from_file:
                write_input(program.stdin, start, piece, millions)
                peaks.append(peak_kb(program))  # It's still running, since its input is open.

    sender = threading.Thread(target=send)
    sender.start()
    lines = 0
    for chunk in iter(lambda: program.stdout.read(1 << 20), b""):
        lines += chunk.count(b"\n")
        peaks.append(peak_kb(program))
    sender.join()

    # No input here has a whole batch at its end.
    assert program.wait() == 1, f"{name}: the exit code was {program.returncode}"
    assert lines == line_count, f"{name}: it wrote {lines} lines"
    assert 0 < max(peaks) <= LIMIT_KB, f"{name}: it took {max(peaks)} KB"
    print(f"{name}: {max(peaks)} KB")


if not os.path.exists("/proc/self/status"):
    with open(os.environ["SKIP_FILE"], "w") as reason:
        reason.write("it reads peak memory from /proc")
    sys.exit()

message = OPENING + b"CON'WGT'END+8+A'"
check("sound messages", HEADER, message, 10, 10_000_001)
check("sound messages in a named file", HEADER, message, 1, 1_000_001, from_file=True)
check("the most lines for each byte", HEADER, b"END'", 10, 10_000_001)
check("batches", b"", HEADER, 10, 10_000_000)
check("one long message", HEADER + OPENING, b"CON'GDS'WGT'WGT'", 10, 2)
check("one long segment", HEADER + OPENING + b"CON", b"+a:?'", 10, 2)
check("one long reference", HEADER + b"MSG+", b"AAAAA", 10, 2)
check("one long FIN", HEADER + b"FIN+", b"CMF??", 10, 1)
check("blanks", HEADER + OPENING, b" \t\r\n", 10, 2)
check("blanks after a header in a message", HEADER + OPENING + b"CMF!^|~", b" \t\r\n", 10, 2)
check("no header", b"", b"CMF?:", 10, 1)

values = ["--values"]
container = b"MSG+A'DAT+20270107'VSL+9321483'POL+ESALG'POD+MAPTM'CON+CSQU3054383'"
message = container + b"WGT+1:T'END+8+A'"
check("messages with values", HEADER, message + message.replace(b"+A'", b"+B'"), 1, 2_000_001, options=values)
check("repeats", HEADER, message, 2, 2_000_001, options=values)
check("goods in one container", HEADER + container, b"GDS'WGT+100:T'", 10, 2, options=values)
check("one long amount", HEADER + container + b"WGT+", b"11111", 10, 2, options=values)
check("one value of many components", HEADER + container + b"WGT+", b"1:T::", 10, 2, options=values)
