#!/usr/bin/env python3
"""Changes a real file while the built program is checking it, both named and given by `<`."""
import os
import subprocess

BATCH = b"CMF?:+'MSG+A'DAT'VSL'POL'POD'CON'WGT'END+8+A'FIN+1'\n"
COUNT = 20_000
PATH = "upload.cmf"
TIME_NS = 1_700_000_000 * 10**9


def lines_for(count):
    return "".join(
        f"accepted message={i}.1 ref=A vessels=1 containers=1 goods=0\nclosed batch={i} accepted=1 refused=0\n"
        for i in range(1, count + 1)
    )


def write(mode, contents, path=PATH):
    with open(path, mode) as file:
        file.write(contents)


def set_time(ns):
    os.utime(PATH, ns=(ns, ns))


def run(change, is_named, already_read=0):
    write("wb", BATCH * COUNT)
    set_time(TIME_NS)
    with open(PATH, "rb") as file:
        file.seek(already_read)
        program = subprocess.Popen(
            [os.environ["PROGRAM"], *([PATH] if is_named else [])],
            stdin=subprocess.DEVNULL if is_named else file,
            stdout=subprocess.PIPE,
            stderr=subprocess.PIPE,
            bufsize=0,
        )

    # It has begun, and it can't get far until more of its lines are read.
    first = program.stdout.read(1)
    change()
    rest, stderr = program.communicate(timeout=60)
    return program.returncode, (first + rest).decode(), stderr.decode()


def append():
    write("ab", BATCH * 10)


def append_and_keep_time():
    append()
    set_time(TIME_NS)


def overwrite():
    write("r+b", BATCH.replace(b"+A'", b"+B'") * COUNT)


def touch():
    set_time(TIME_NS - 10**9)


def cut_in_half():
    os.truncate(PATH, len(BATCH) * COUNT // 2)


def empty():
    os.truncate(PATH, 0)


def rename():
    os.rename(PATH, "done.cmf")


def rename_and_append():
    rename()
    write("ab", BATCH, "done.cmf")


def remove():
    os.remove(PATH)


def replace():
    write("wb", BATCH, "next.cmf")
    os.rename("next.cmf", PATH)


for is_named, name in [(True, PATH), (False, "standard input")]:
    message = f'manifest-check: "{name}": it changed while it was being checked\n'
    for change in [append, append_and_keep_time, overwrite, touch, cut_in_half, empty, rename_and_append]:
        code, stdout, stderr = run(change, is_named)
        assert (code, stderr) == (2, message), f"{change.__name__}, {name}: {code}, {stderr!r}"
        assert stdout.startswith(lines_for(1)), f"{change.__name__}, {name}: the first lines are gone"

    for change in [rename, remove, replace]:
        assert run(change, is_named) == (0, lines_for(COUNT), ""), f"{change.__name__}, {name}"

# Standard input that's partly read is read as a pipe is, for as long as there's more.
assert run(append, is_named=False, already_read=len(BATCH)) == (0, lines_for(COUNT + 9), "")

# A named pipe's time changes as it's written to.
os.remove(PATH)
os.mkfifo(PATH)
set_time(TIME_NS)
program = subprocess.Popen([os.environ["PROGRAM"], PATH], stdout=subprocess.PIPE, stderr=subprocess.PIPE)
write("wb", BATCH)
assert program.communicate(timeout=60) == (lines_for(1).encode(), b"") and program.returncode == 0
