// Whole runs in which a byte-order mark comes before a header.
import server/scenarios { CommandResult }
import ../helpers { bare_a, bare_message, other_batch }
import ../main { expect_run }
import ../model { mark }

test "a marked transfer is read after one with no FIN" with scenarios {
  input = "CMF?:+'{bare_a}{mark}{other_batch("B")}"
  stdout = """
    accepted message=1.1 ref=A vessels=1 containers=1 goods=0
    broken batch=1 accepted=1 refused=0 problem=missing-segment expected=FIN byte=45 element=0 component=1
    skipped problem=no-header byte=45
    accepted message=2.1 ref=B vessels=1 containers=1 goods=0
    closed batch=2 accepted=1 refused=0

    """
  expect_run("", input, CommandResult { exit_code: 1, stdout })
}

test "a marked transfer has its own separators after a FIN that's inside a message" with scenarios {
  input = "CMF?:+'{bare_a}'FIN+1'{mark}CMF!:+'MSG+C'DAT'VSL'POL'POD'CON+1!'WGT'END+8+C'FIN+1'"
  stdout = """
    accepted message=1.1 ref=A vessels=1 containers=1 goods=0
    refused message=1.2 problem=missing-segment expected=MSG byte=45 segment=1 element=0 component=1
    broken batch=1 accepted=1 refused=1 problem=wrong-count expected=2 byte=50 element=1 component=1
    skipped problem=no-header byte=52
    refused message=2.1 ref=C problem=missing-segment expected=WGT byte=95 segment=7 element=0 component=1 in=vessel:1/container:1
    closed batch=2 accepted=0 refused=1

    """
  expect_run("", input, CommandResult { exit_code: 1, stdout })
}

test "a marked header inside a message starts a batch if its MSG follows" with scenarios {
  input = "CMF?:+'MSG+A'DAT'\r\n{mark}CMF?:+'\r\nMSG+D'DAT'FIN+1'\r\n{mark}{other_batch("B")}"
  stdout = """
    refused message=1.1 ref=A problem=missing-segment expected=END byte=19 segment=3 element=0 component=1
    broken batch=1 accepted=0 refused=1 problem=missing-segment expected=FIN byte=19 element=0 component=1
    skipped problem=no-header byte=19
    refused message=2.1 ref=D problem=missing-segment expected=END byte=41 segment=3 element=0 component=1
    closed batch=2 accepted=0 refused=1
    skipped problem=no-header byte=49
    accepted message=3.1 ref=B vessels=1 containers=1 goods=0
    closed batch=3 accepted=1 refused=0

    """
  expect_run("", input, CommandResult { exit_code: 1, stdout })
}

test "a marked header needs no MSG in a FIN, but in a message it does" with scenarios {
  input = "CMF?:+'MSG+A'{mark}CMF+:?'END+3+A'{bare_message("D")}FIN+2{mark}{other_batch("B")}"
  stdout = """
    refused message=1.1 ref=A problem=unknown-tag byte=13 segment=2 element=0 component=1
    accepted message=1.2 ref=D vessels=1 containers=1 goods=0
    broken batch=1 accepted=1 refused=1 problem=cut-short byte=74 element=1 component=1
    skipped problem=no-header byte=74
    accepted message=2.1 ref=B vessels=1 containers=1 goods=0
    closed batch=2 accepted=1 refused=0

    """
  expect_run("", input, CommandResult { exit_code: 1, stdout })
}
