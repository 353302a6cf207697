// Whole runs that show which messages `--values` refuses as repeats.
import server/scenarios { CommandResult }
import ../helpers { valued_message }
import ../main { expect_run }

fn valued_messages(references: [Str]) -> Text {
  references.map(reference => valued_message(reference)).join("")
}

test "a message with the reference of the one before it is refused" with scenarios {
  input = "CMF?:+'{valued_messages(["A1", "A1", "A2"])}FIN+3'"
  stdout = """
    accepted message=1.1 ref=A1 vessels=1 containers=1 goods=0
    refused message=1.2 ref=A1 problem=repeated-reference byte=100 segment=1 element=1 component=1
    accepted message=1.3 ref=A2 vessels=1 containers=1 goods=0
    closed batch=1 accepted=2 refused=1

    """
  expect_run("--values", input, CommandResult { exit_code: 1, stdout })
}

test "without --values, a message may be sent twice" with scenarios {
  input = "CMF?:+'{valued_messages(["A1", "A1", "A2"])}FIN+3'"
  stdout = """
    accepted message=1.1 ref=A1 vessels=1 containers=1 goods=0
    accepted message=1.2 ref=A1 vessels=1 containers=1 goods=0
    accepted message=1.3 ref=A2 vessels=1 containers=1 goods=0
    closed batch=1 accepted=3 refused=0

    """
  expect_run("", input, CommandResult { exit_code: 0, stdout })
}

test "a reference may come back later, and a third copy in a row is refused too" with scenarios {
  unlike =
    valued_message("A1").replace("20270107", "20270108").replace("CSQU3054383", "ATLU1234561")
  input = "CMF?:+'{valued_messages(["A1", "A2", "A1"])}{unlike}{valued_message("A1")}FIN+5'"
  stdout = """
    accepted message=1.1 ref=A1 vessels=1 containers=1 goods=0
    accepted message=1.2 ref=A2 vessels=1 containers=1 goods=0
    accepted message=1.3 ref=A1 vessels=1 containers=1 goods=0
    refused message=1.4 ref=A1 problem=repeated-reference byte=278 segment=1 element=1 component=1
    refused message=1.5 ref=A1 problem=repeated-reference byte=367 segment=1 element=1 component=1
    closed batch=1 accepted=3 refused=2

    """
  expect_run("--values", input, CommandResult { exit_code: 1, stdout })
}

test "references are compared byte for byte, without escape characters" with scenarios {
  long = "R".repeat(34)
  input = "CMF?:+'"
    + valued_messages(["A1", "a1", "a", "a1", "{long}1", "{long}2", "{long}2", "?+7 ??", "?+7 ??"])
    + "FIN+9'"
  stdout = """
    accepted message=1.1 ref=A1 vessels=1 containers=1 goods=0
    accepted message=1.2 ref=a1 vessels=1 containers=1 goods=0
    accepted message=1.3 ref=a vessels=1 containers=1 goods=0
    accepted message=1.4 ref=a1 vessels=1 containers=1 goods=0
    accepted message=1.5 ref=RRRRRRRRRRRRRRRRRRRRRRRRRRRRRRRRRR1 vessels=1 containers=1 goods=0
    accepted message=1.6 ref=RRRRRRRRRRRRRRRRRRRRRRRRRRRRRRRRRR2 vessels=1 containers=1 goods=0
    refused message=1.7 ref=RRRRRRRRRRRRRRRRRRRRRRRRRRRRRRRRRR2 problem=repeated-reference byte=675 segment=1 element=1 component=1
    accepted message=1.8 ref=+7%20? vessels=1 containers=1 goods=0
    refused message=1.9 ref=+7%20? problem=repeated-reference byte=927 segment=1 element=1 component=1
    closed batch=1 accepted=7 refused=2

    """
  expect_run("--values", input, CommandResult { exit_code: 1, stdout })
}

test "a repeat comes after any other fault in its MSG, and before any later one" with scenarios {
  late_faults = valued_message("A1").replace("20270107", "20271345").replace("END+8", "END+9")
  early_fault = valued_message("A2").replace("MSG+A2", "MSG+A2+X")
  input = "CMF?:+'{valued_message("A1")}{late_faults}{valued_message("A2")}{early_fault}FIN+4'"
  stdout = """
    accepted message=1.1 ref=A1 vessels=1 containers=1 goods=0
    refused message=1.2 ref=A1 problem=repeated-reference byte=100 segment=1 element=1 component=1
    accepted message=1.3 ref=A2 vessels=1 containers=1 goods=0
    refused message=1.4 problem=extra-value byte=280 segment=1 element=2 component=1
    closed batch=1 accepted=2 refused=2

    """
  expect_run("--values", input, CommandResult { exit_code: 1, stdout })
}

test "a reference may come back at the start of the next batch" with scenarios {
  other = valued_message("A1").replace(":", "^").replace("+", "|").replace("'", "~")
  input =
    "CMF?:+'{valued_message("A1")}FIN+1'CMF\\^|~{other}CMF?:+'{valued_messages(["A1", "A1"])}FIN+2'"
  stdout = """
    accepted message=1.1 ref=A1 vessels=1 containers=1 goods=0
    closed batch=1 accepted=1 refused=0
    accepted message=2.1 ref=A1 vessels=1 containers=1 goods=0
    broken batch=2 accepted=1 refused=0 problem=missing-segment expected=FIN byte=198 element=0 component=1
    accepted message=3.1 ref=A1 vessels=1 containers=1 goods=0
    refused message=3.2 ref=A1 problem=repeated-reference byte=298 segment=1 element=1 component=1
    closed batch=3 accepted=1 refused=1

    """
  expect_run("--values", input, CommandResult { exit_code: 1, stdout })
}

test "a repeat with no END is still a repeat, unless its MSG is cut short" with scenarios {
  input = "CMF?:+'{valued_message("A1")}MSG+A1'DAT+20270107'{valued_message("A2")}MSG+A2"
  stdout = """
    accepted message=1.1 ref=A1 vessels=1 containers=1 goods=0
    refused message=1.2 ref=A1 problem=repeated-reference byte=100 segment=1 element=1 component=1
    accepted message=1.3 ref=A2 vessels=1 containers=1 goods=0
    refused message=1.4 problem=cut-short byte=211 segment=1 element=1 component=1
    broken batch=1 accepted=2 refused=2 problem=missing-segment expected=FIN byte=211 element=0 component=1

    """
  expect_run("--values", input, CommandResult { exit_code: 1, stdout })
}

test "a sound copy is accepted after one that lost its END, but only once" with scenarios {
  a1 = valued_message("A1")
  unclosed = a1.replace("END+8+A1'", "")
  input = "CMF?:+'{unclosed}NTE+OK?'END+9+A1'{a1}{a1}{unclosed}{a1}FIN+5'"
  stdout = """
    refused message=1.1 ref=A1 problem=missing-segment expected=END byte=104 segment=9 element=0 component=1 in=vessel:1/container:1 con=CSQU3054383
    accepted message=1.2 ref=A1 vessels=1 containers=1 goods=0
    refused message=1.3 ref=A1 problem=repeated-reference byte=197 segment=1 element=1 component=1
    refused message=1.4 ref=A1 problem=repeated-reference byte=286 segment=1 element=1 component=1
    refused message=1.5 ref=A1 problem=repeated-reference byte=366 segment=1 element=1 component=1
    closed batch=1 accepted=1 refused=4

    """
  expect_run("--values", input, CommandResult { exit_code: 1, stdout })
}

test "a transfer that's cut in its first message is accepted when it's sent again" with scenarios {
  input = "CMF?:+'MSG+A1'DAT+20270107'VSL+932CMF?:+'{valued_message("A1")}FIN+1'"
  stdout = """
    refused message=1.1 ref=A1 problem=bad-value byte=31 segment=3 element=1 component=1 in=vessel:1
    accepted message=1.2 ref=A1 vessels=1 containers=1 goods=0
    broken batch=1 accepted=1 refused=1 problem=wrong-count expected=2 byte=134 element=1 component=1

    """
  expect_run("--values", input, CommandResult { exit_code: 1, stdout })
}

test "doubled terminators and a doubled END don't let a copy through" with scenarios {
  a1 = valued_message("A1")
  input = "CMF?:+'{a1}'{a1}END+8+A1'''{a1}{valued_message("A2")}FIN+4'"
  stdout = """
    accepted message=1.1 ref=A1 vessels=1 containers=1 goods=0
    refused message=1.2 problem=missing-segment expected=MSG byte=96 segment=1 element=0 component=1
    refused message=1.3 ref=A1 problem=repeated-reference byte=101 segment=1 element=1 component=1
    refused message=1.4 problem=missing-segment expected=MSG byte=186 segment=1 element=0 component=1
    refused message=1.5 problem=missing-segment expected=MSG byte=195 segment=1 element=0 component=1
    refused message=1.6 ref=A1 problem=repeated-reference byte=201 segment=1 element=1 component=1
    accepted message=1.7 ref=A2 vessels=1 containers=1 goods=0
    broken batch=1 accepted=2 refused=5 problem=wrong-count expected=7 byte=379 element=1 component=1

    """
  expect_run("--values", input, CommandResult { exit_code: 1, stdout })
}

test "any other message that lacks its MSG lets a reference come back" with scenarios {
  (a1, a2) = (valued_message("A1"), valued_message("A2"))
  nameless = valued_message("B1").replace("MSG+B1'", "")
  input = "CMF?:+'{a1}{nameless}{a1}{a2.replace("END+8", "END+9")}'{a2}FIN+5'"
  stdout = """
    accepted message=1.1 ref=A1 vessels=1 containers=1 goods=0
    refused message=1.2 problem=missing-segment expected=MSG byte=96 segment=1 element=0 component=1
    accepted message=1.3 ref=A1 vessels=1 containers=1 goods=0
    refused message=1.4 ref=A2 problem=wrong-count expected=8 byte=351 segment=8 element=1 component=1
    refused message=1.5 problem=missing-segment expected=MSG byte=356 segment=1 element=0 component=1
    accepted message=1.6 ref=A2 vessels=1 containers=1 goods=0
    broken batch=1 accepted=3 refused=3 problem=wrong-count expected=6 byte=450 element=1 component=1

    """
  expect_run("--values", input, CommandResult { exit_code: 1, stdout })
}

test "a faulty END is stray, but a message that holds a FIN isn't" with scenarios {
  a1 = valued_message("A1")
  input = "CMF?:+'{a1}END+?x'{a1}'FIN+1'{a1}FIN+5'"
  stdout = """
    accepted message=1.1 ref=A1 vessels=1 containers=1 goods=0
    refused message=1.2 problem=missing-segment expected=MSG byte=96 segment=1 element=0 component=1
    refused message=1.3 ref=A1 problem=repeated-reference byte=107 segment=1 element=1 component=1
    refused message=1.4 problem=missing-segment expected=MSG byte=192 segment=1 element=0 component=1
    accepted message=1.5 ref=A1 vessels=1 containers=1 goods=0
    closed batch=1 accepted=2 refused=3

    """
  expect_run("--values", input, CommandResult { exit_code: 1, stdout })
}
