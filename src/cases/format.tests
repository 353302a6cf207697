// Whole runs that show how the format is read, without `--values`.
import server/scenarios { CommandResult }
import ../helpers { bare_a, bare_body, bare_message }
import ../main { expect_run }

test "a note or a reference goes to the innermost loop that can take it" with scenarios {
  input = "CMF?:+'MSG+A'DAT'VSL'POL'POD'REF'CON'GDS'WGT'REF'NTE'WGT'NTE'NTE'NTE'END+16+A'"
    + "MSG+B'DAT'VSL'POL'POD'CON'WGT'NTE'NTE'NTE'NTE'END+12+B'"
    + "MSG+C'DAT'VSL'POL'POD'CON'REF'WGT'END+9+C'FIN+3'"
  stdout = """
    accepted message=1.1 ref=A vessels=1 containers=1 goods=1
    refused message=1.2 ref=B problem=misplaced-segment found=NTE byte=120 segment=11 element=0 component=1
    refused message=1.3 ref=C problem=misplaced-segment found=REF byte=159 segment=7 element=0 component=1 in=vessel:1/container:1
    closed batch=1 accepted=1 refused=2

    """
  expect_run("", input, CommandResult { exit_code: 1, stdout })
}

test "a count may have leading zeros, and is checked before the reference" with scenarios {
  input = "CMF?:+'MSG+A'{bare_body}END+8+a'MSG+B'{bare_body}END+9+X'"
    + "MSG+C'{bare_body}END+0008+C'FIN+003'"
  stdout = """
    refused message=1.1 ref=A problem=wrong-reference byte=43 segment=8 element=2 component=1
    refused message=1.2 ref=B problem=wrong-count expected=8 byte=79 segment=8 element=1 component=1
    accepted message=1.3 ref=C vessels=1 containers=1 goods=0
    closed batch=1 accepted=1 refused=2

    """
  expect_run("", input, CommandResult { exit_code: 1, stdout })
}

test "a reference has at most 35 bytes without its escapes, and is written encoded" with scenarios {
  references = ["R".repeat(36), "R".repeat(34) + "?+", "é 5%="]
  input = "CMF?:+'{references.map(reference => bare_message(reference)).join("")}FIN+3'"
  stdout = """
    refused message=1.1 problem=long-value byte=46 segment=1 element=1 component=1
    accepted message=1.2 ref=RRRRRRRRRRRRRRRRRRRRRRRRRRRRRRRRRR+ vessels=1 containers=1 goods=0
    accepted message=1.3 ref=%c3%a9%205%25%3d vessels=1 containers=1 goods=0
    closed batch=1 accepted=2 refused=1

    """
  expect_run("", input, CommandResult { exit_code: 1, stdout })
}

test "a tab in a segment is forbidden, and its position counts bytes, not letters" with scenarios {
  input = "CMF?:+'MSG+A'DAT'VSL'POL'POD'CON'GDS+080510+برتقال:Navel\tlate'WGT'WGT'END+10+A'"
    + "{bare_message("B")}FIN+2'"
  stdout = """
    refused message=1.1 ref=A problem=forbidden-byte byte=62 segment=7 element=2 component=2 in=vessel:1/container:1/goods:1
    accepted message=1.2 ref=B vessels=1 containers=1 goods=0
    closed batch=1 accepted=1 refused=1

    """
  expect_run("", input, CommandResult { exit_code: 1, stdout })
}

test "a tab and a carriage return can be separators" with scenarios {
  tabbed = "CMF?:+'{bare_a}FIN+1'".replace("+", "\t").replace("'", "\r\n")
  input = "{tabbed}CMF?:+'FIN+0'"
  stdout = """
    accepted message=1.1 ref=A vessels=1 containers=1 goods=0
    closed batch=1 accepted=1 refused=0
    closed batch=2 accepted=0 refused=0

    """
  expect_run("-", input, CommandResult { exit_code: 0, stdout })
}

test "an empty input lacks its header" with scenarios {
  input = ""
  stdout = """
    skipped problem=no-header byte=0

    """
  expect_run("", input, CommandResult { exit_code: 1, stdout })
}
