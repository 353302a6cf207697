// These tests run the real main on a simulated machine.
import sim
import server/scenarios { CommandResult, becomes_true, run_command, start_command }
import ./helpers { bare_a, bare_message, check, other_batch, valued_message }
import ./maker { Maker }
import ./model { mark }

const sample: [u8] = embed "../samples/tangier.cmf"
const accepted = "accepted message=1.1 ref=A vessels=1 containers=1 goods=0\n"

fn with_tool(scene: fn()) {
  scenarios.run(main, autostart: false, () => {
    scenarios.write_file("in", sample)
    scene()
  })
}

test "the sample's three messages are judged separately" with scenarios {
  stdout = """
    accepted message=1.1 ref=TNG-001 vessels=1 containers=1 goods=1
    refused message=1.2 ref=TNG-002 problem=missing-segment expected=WGT byte=422 segment=9 element=0 component=1 in=vessel:1/container:1
    closed batch=1 accepted=1 refused=1
    accepted message=2.1 ref=CAS-77 vessels=1 containers=1 goods=0
    closed batch=2 accepted=1 refused=0

    """
  expect sample[422..].starts_with("END+9+")
  with_tool(() => {
    expect run_command("in") == CommandResult { exit_code: 1, stdout }
  })
}

test "standard input with no fault exits with 0" with scenarios {
  with_tool(() => {
    expect run_command(each("", "-"), input: "CMF?:+'{bare_a}FIN+1'")
      == CommandResult { stdout: "{accepted}closed batch=1 accepted=1 refused=0\n" }
  })
}

test "a fault outside any message exits with 1" with scenarios {
  with_tool(() => {
    expect run_command("", input: each("", "CMF?:+'{bare_a}", "CMF?:+'FIN+0'x")).exit_code == 1
  })
}

test "every acknowledgment is written, in order, and any fault exits with 1" (seed: u32)
    with scenarios {
  // The sound batches at the end make the input arrive in several pieces.
  var maker = Maker(seed)
  start = if seed % 4 == 0 { maker.batches() } else { maker.damaged(maker.batches()) }
  input = concat([start, "CMF?:+'{bare_a}FIN+1'".repeat(100)])

  lines = model.expected_lines(input)
  is_all_good = lines.all(line => line.starts_with("accepted ") or line.starts_with("closed "))
  with_tool(() => {
    scenarios.write_file("in", input)
    expect run_command("in") == CommandResult {
      exit_code: if is_all_good { 0 } else { 1 },
      stdout: lines.join("\n") + "\n",
    }
  })
}

test "input that can't be read, or a wrong option, exits with 2" with scenarios {
  with_tool(() => {
    expect run_command("x")
      == CommandResult { exit_code: 2, stderr: "manifest-check: \"x\": no such file or folder\n" }
    expect run_command("--nonsense").exit_code == 2
  })
}

// Rule 13 in NOTES.md. test/changes.py has `<`, and changes of time and name.
test "a file that changes size exits with 2, at whatever point of its reading" with scenarios {
  batch = "CMF?:+'{bare_a}FIN+1'"
  (before, after) = (batch.repeat(100), batch.repeat(each(0, 1, 99, 101, 400)))
  operation = each(1..=15)
  with_tool(() => {
    scenarios.write_file("in", before)
    (result, change) = sim.pause_at_file_operation(
      operation,
      1m,
      () => run_command("in"),
      _ => { scenarios.write_file("in", after) },
    )

    // The last of these is past the run's end, so none of its operations is left out.
    if operation == 15 { expect change is none }
    (old_lines, new_lines) = (output_for(before), output_for(after))
    if change is none {
      expect result == CommandResult { stdout: old_lines }
    } else if result.stdout == new_lines and result.exit_code != 2 {
      expect result == run_command("in")  // It changed before the run had looked at it.
    } else {
      expect result.exit_code == 2
      expect result.stderr == "manifest-check: \"in\": it changed while it was being checked\n"
      expect old_lines.starts_with(result.stdout) or new_lines.starts_with(result.stdout)
    }
  })
}

fn output_for(input: Str) -> Text { model.expected_lines(input).join("\n") + "\n" }

test "--help says that --values refuses repeats" with scenarios {
  with_tool(() => {
    help = run_command("--help").stdout
    expect help.lines().any(line => line.contains("--values") and line.contains("refuse repeats"))
  })
}

test "lost output exits with 3" with scenarios {
  with_tool(() => {
    process = start_command("in")
    process.close_output()
    expect process.wait_for_exit(1m) == 3
  })
}

// The input is both standard input and the file tangier.cmf. It's also tried a byte at a time.
fn expect_run(args: Str, input: Str, expected: CommandResult) {
  with_tool(() => {
    scenarios.write_file("tangier.cmf", input)
    expect run_command(args, input: input) == expected
  })

  expect check(input, values: args.contains("--values")).join("\n") + "\n" == expected.stdout
}

test "sound values are accepted, at the ends of their ranges" with scenarios {
  input = """
    CMF?:+'
    MSG+A'DAT+20280229+any'PTY'VSL+9321483+L?'ETOILE'POL+ESALG'POD+MAPTM'CON+ATLU0000050+45G1'SEL+x'GDS+080510+Oranges'WGT+21.5:T'GDS'WGT+100:LB'DGR+3'WGT+21545.360:KG+VGM'CON+CSQU3054383'WGT+100:T'VSL+9074729'POL+MAPTM'POD+USNY2'CON+MSCU1234566'GDS'WGT+0.1:KG'GDS'WGT+0.2:KG'WGT+000000.3:KG'END+26+A'
    FIN+1'

    """
  stdout = """
    accepted message=1.1 ref=A vessels=2 containers=3 goods=4
    closed batch=1 accepted=1 refused=0

    """
  expect_run("--values tangier.cmf", input, CommandResult { exit_code: 0, stdout })
}

test "dates, check digits and ports are checked" with scenarios {
  input = """
    CMF?:+'
    MSG+A'DAT+21000229'VSL+9321483'POL+ESALG'POD+MAPTM'CON+CSQU3054383'WGT+2200:KG'END+8+A'
    MSG+B'DAT+20270107'VSL+9321484'POL+ESALG'POD+MAPTM'CON+CSQU3054383'WGT+2200:KG'END+8+B'
    MSG+C'DAT+20270107'VSL+9321483'POL+ESAL1'POD+MAPTM'CON+CSQU3054383'WGT+2200:KG'END+8+C'
    MSG+D'DAT+20270107'VSL+9321483'POL+ESALG'POD+MAPTM'CON+CSQU3054383'WGT+2200:KG'VSL+9074729'POL+MACAS'POD+MACAS'CON+CSQU3054383'WGT+2200:KG'END+13+D'
    MSG+E'DAT+20270107'VSL+9321483'POL+ESALG'POD+MAPTM'CON+CSQU3054383'WGT+2200:KG'CON+CSQU3045383'WGT+1:T'END+10+E'
    MSG+F'DAT+20270107'VSL+9321483'POL+ESALG'POD+MAPTM'CON+CSQA3054383'WGT+1:T'END+8+F'
    MSG+G'DAT+20000229'VSL+9321483'POL+ESALG'POD+MAPTM'CON+CSQU3054383'WGT+2200:KG'END+8+G'
    FIN+7'

    """
  stdout = """
    refused message=1.1 ref=A problem=bad-value byte=18 segment=2 element=1 component=1
    refused message=1.2 ref=B problem=wrong-check-digit expected=3 byte=119 segment=3 element=1 component=1 in=vessel:1
    refused message=1.3 ref=C problem=bad-value byte=219 segment=4 element=1 component=1 in=vessel:1
    refused message=1.4 ref=D problem=same-port byte=377 segment=10 element=1 component=1 in=vessel:2
    refused message=1.5 ref=E problem=wrong-check-digit expected=1 byte=504 segment=8 element=1 component=1 in=vessel:1/container:2
    refused message=1.6 ref=F problem=bad-value byte=589 segment=6 element=1 component=1 in=vessel:1/container:1
    accepted message=1.7 ref=G vessels=1 containers=1 goods=0
    closed batch=1 accepted=1 refused=6

    """
  expect_run("--values", input, CommandResult { exit_code: 1, stdout })
}

test "without --values, no value is checked and no container is named" with scenarios {
  input = """
    CMF?:+'
    MSG+A'DAT+20271345'VSL'POL+MACAS'POD+MACAS'CON+XX'GDS'WGT+9:T'WGT+2:T'END+10+A'
    MSG+B'DAT+20270107'VSL+9321483'POL+ESALG'POD+MAPTM'CON+CSQU3054383'GDS'WGT+9:T'END+9+B'
    FIN+2'

    """
  stdout = """
    accepted message=1.1 ref=A vessels=1 containers=1 goods=1
    refused message=1.2 ref=B problem=missing-segment expected=WGT byte=167 segment=9 element=0 component=1 in=vessel:1/container:1
    closed batch=1 accepted=1 refused=1

    """
  expect_run("", input, CommandResult { exit_code: 1, stdout })
}

test "weights are added and compared exactly" with scenarios {
  input = """
    CMF?:+'
    MSG+A'DAT+20270107'VSL+9321483'POL+ESALG'POD+MAPTM'CON+CSQU3054383'GDS'WGT+9:T'GDS'WGT+500.25:KG'WGT+9500:KG'END+12+A'
    MSG+B'DAT+20270107'VSL+9321483'POL+ESALG'POD+MAPTM'CON+CSQU3054383'GDS'WGT+100000:LB'WGT+45359.237:KG'CON+MSCU1234566'GDS'WGT+1:T'WGT+1000:KG'END+14+B'
    MSG+C'DAT+20270107'VSL+9321483'POL+ESALG'POD+MAPTM'CON+CSQU3054383'GDS'WGT+100000:LB'GDS'WGT+0.001:LB'WGT+45359.237:KG'END+12+C'
    MSG+D'DAT+20270107'VSL+9321483'POL+ESALG'POD+MAPTM'CON+CSQU3054383'GDS'WGT+100:T'GDS'WGT+100:T'WGT+100:T'END+12+D'
    MSG+E'DAT+20270107'VSL+9321483'POL+ESALG'POD+MAPTM'CON+CSQU3054383'GDS'WGT+220462.263:LB'WGT+1:T'END+10+E'
    MSG+F'DAT+20270107'VSL+9321483'POL+ESALG'POD+MAPTM'CON+CSQU3054383'GDS'WGT+220462.262:LB'WGT+100:T'END+10+F'
    MSG+G'DAT+20270107'VSL+9321483'POL+ESALG'POD+MAPTM'CON+CSQU3054383'GDS'WGT+5:KG'WGT+0.000:T'END+10+G'
    FIN+7'

    """
  stdout = """
    refused message=1.1 ref=A problem=gross-under-net net=9501 byte=109 segment=11 element=1 component=1 in=vessel:1/container:1 con=CSQU3054383
    accepted message=1.2 ref=B vessels=1 containers=2 goods=2
    refused message=1.3 ref=C problem=gross-under-net net=45360 byte=385 segment=11 element=1 component=1 in=vessel:1/container:1 con=CSQU3054383
    refused message=1.4 ref=D problem=gross-under-net net=200000 byte=507 segment=11 element=1 component=1 in=vessel:1/container:1 con=CSQU3054383
    refused message=1.5 ref=E problem=weight-out-of-range byte=598 segment=8 element=1 component=1 in=vessel:1/container:1/goods:1 con=CSQU3054383
    accepted message=1.6 ref=F vessels=1 containers=1 goods=1
    refused message=1.7 ref=G problem=weight-out-of-range byte=823 segment=9 element=1 component=1 in=vessel:1/container:1 con=CSQU3054383
    closed batch=1 accepted=2 refused=5

    """
  expect_run("--values", input, CommandResult { exit_code: 1, stdout })
}

test "a missing, bad or extra component is refused where it stands" with scenarios {
  input = """
    CMF?:+'
    MSG+A'DAT'VSL'POL'POD'CON'WGT'END+8+A'
    MSG+B'DAT+20270107'VSL++ATLAS'POL'POD'CON'WGT'END+8+B'
    MSG+C'DAT+20270107'VSL+9321483'POL+ESALG'POD+MAPTM'CON+CSQU3054383'WGT+2200+KG'END+8+C'
    MSG+D'DAT+20270107'VSL+9321483'POL+ESALG'POD+MAPTM'CON+CSQU3054383'WGT+2200:kg'END+8+D'
    MSG+E'DAT+20270107'VSL+9321483'POL+ESALG'POD+MAPTM'CON+CSQU3054383'WGT+22.:KG:X'END+8+E'
    MSG+F'DAT+20270107'VSL+9321483'POL+ESALG'POD+MAPTM'CON+CSQU3054383'WGT+0:KG:'END+8+F'
    MSG+G'DAT+20270107'VSL+9321483'POL+ESALG'POD+MAPTM'CON+CSQU3054380:45G1'WGT+1:T'END+8+G'
    MSG+H'DAT+20270107'VSL+9321483'POL+ESALG'POD+MAPTM'CON+CSQU3054383CSQU3054383CSQU3054383CSQU3054383'WGT+1:T'END+8+H'
    FIN+8'

    """
  stdout = """
    refused message=1.1 ref=A problem=missing-value byte=17 segment=2 element=1 component=1
    refused message=1.2 ref=B problem=missing-value byte=70 segment=3 element=1 component=1 in=vessel:1
    refused message=1.3 ref=C problem=missing-value byte=177 segment=7 element=1 component=2 in=vessel:1/container:1 con=CSQU3054383
    refused message=1.4 ref=D problem=bad-value byte=266 segment=7 element=1 component=2 in=vessel:1/container:1 con=CSQU3054383
    refused message=1.5 ref=E problem=bad-value byte=349 segment=7 element=1 component=1 in=vessel:1/container:1 con=CSQU3054383
    refused message=1.6 ref=F problem=extra-value byte=442 segment=7 element=1 component=3 in=vessel:1/container:1 con=CSQU3054383
    refused message=1.7 ref=G problem=extra-value byte=519 segment=6 element=1 component=2 in=vessel:1/container:1
    refused message=1.8 ref=H problem=bad-value byte=597 segment=6 element=1 component=1 in=vessel:1/container:1
    closed batch=1 accepted=0 refused=8

    """
  expect_run("--values", input, CommandResult { exit_code: 1, stdout })
}

test "a refusal gives the first fault, and the container that it's in" with scenarios {
  input = """
    CMF?:+'
    MSG+A'DAT+20270107'VSL+9321483'POL+ESALG'POD+MAPTM'CON+XX+a?b'WGT+1:T'END+8+A'
    MSG+B'DAT+20270107'VSL+9321483'POL+ESALG'POD+MAPTM'CON+CSQU3054383'GDS'WGT+9:T'CON+XX'WGT+1:T'END+11+B'
    MSG+C'DAT+20270107'VSL+9321483'POL+ESALG'POD+MAPTM'CON+CSQU3054383'WGT+2200:KG'CON+MSCU1234566'XYZ'WGT+0:T'END+11+C'
    MSG+D'DAT+20270107'VSL+9321483'POL+ESALG'POD+MAPTM'CON+CSQU3054383'WGT+2200:KG'NTE'NTE+?x'END+10+D'
    MSG+E'DAT+20271345'VSL+9321483'POD+MAPTM'CON+CSQU3054383'WGT+2200:KG'END+7+E'
    MSG+F'DAT+20270107'VSL+9321483'POL+ESALG'POD+MAPTM'CON+CSQU3054383'WGT+2200:KG'END+8+F'
    FIN+6'

    """
  stdout = """
    refused message=1.1 ref=A problem=bad-escape byte=67 segment=6 element=2 component=1 in=vessel:1/container:1
    refused message=1.2 ref=B problem=missing-segment expected=WGT byte=166 segment=9 element=0 component=1 in=vessel:1/container:1 con=CSQU3054383
    refused message=1.3 ref=C problem=unknown-tag byte=286 segment=9 element=0 component=1 in=vessel:1/container:2 con=MSCU1234566
    refused message=1.4 ref=D problem=bad-escape byte=395 segment=9 element=1 component=1 in=vessel:1
    refused message=1.5 ref=E problem=bad-value byte=418 segment=2 element=1 component=1
    accepted message=1.6 ref=F vessels=1 containers=1 goods=0
    closed batch=1 accepted=1 refused=5

    """
  expect_run("--values", input, CommandResult { exit_code: 1, stdout })
}

test "a point that the header declares has to be escaped in an amount" with scenarios {
  input = """
    CMF?.|~
    MSG|A~DAT|20270107~VSL|9321483~POL|ESALG~POD|MAPTM~CON|CSQU3054383~GDS~WGT|2?.5.T~WGT|2500.KG~END|10|A~
    MSG|B~DAT|20270107~VSL|9321483~POL|ESALG~POD|MAPTM~CON|CSQU3054383~WGT|2.5.T~END|8|B~
    MSG|C~DAT|20270107~VSL|9321483~POL|ESALG~POD|MAPTM~CON|CSQU3054383~WGT|?.5.T~END|8|C~
    FIN|3~

    """
  stdout = """
    accepted message=1.1 ref=A vessels=1 containers=1 goods=1
    refused message=1.2 ref=B problem=bad-value byte=185 segment=7 element=1 component=2 in=vessel:1/container:1 con=CSQU3054383
    refused message=1.3 ref=C problem=bad-value byte=269 segment=7 element=1 component=1 in=vessel:1/container:1 con=CSQU3054383
    closed batch=1 accepted=1 refused=2

    """
  expect_run("--values", input, CommandResult { exit_code: 1, stdout })
}

test "a message that breaks off names its container, unless it's in the CON" with scenarios {
  input = """
    CMF?:+'MSG+A'DAT+20270107'VSL+9321483'POL+ESALG'POD+MAPTM'CON+CSQU3054383'GDS'WGT+9:T'
    CMF?:+'MSG+B'DAT+20270107'VSL+9321483'POL+ESALG'POD+MAPTM'CON+CSQU3054383'WGT+2200:KG'CON+MSCU1234566
    """
  stdout = """
    refused message=1.1 ref=A problem=missing-segment expected=END byte=87 segment=9 element=0 component=1 in=vessel:1/container:1/goods:1 con=CSQU3054383
    broken batch=1 accepted=0 refused=1 problem=missing-segment expected=FIN byte=87 element=0 component=1
    refused message=2.1 ref=B problem=cut-short byte=188 segment=8 element=1 component=1 in=vessel:1/container:2
    broken batch=2 accepted=0 refused=1 problem=missing-segment expected=FIN byte=188 element=0 component=1

    """
  expect_run("--values", input, CommandResult { exit_code: 1, stdout })
}

fn valued_messages(references: [Str]) -> Text {
  references.map(reference => valued_message(reference)).join("")
}

test "a message with the reference of the one before it is refused" with scenarios {
  input = "CMF?:+'{valued_messages(["A1", "A1", "A2"])}FIN+3'"
  stdout = """
    accepted message=1.1 ref=A1 vessels=1 containers=1 goods=0
    refused message=1.2 ref=A1 problem=repeated-reference byte=100 segment=1 element=1 component=1
    accepted message=1.3 ref=A2 vessels=1 containers=1 goods=0
    closed batch=1 accepted=2 refused=1

    """
  expect_run("--values", input, CommandResult { exit_code: 1, stdout })
}

test "without --values, a message may be sent twice" with scenarios {
  input = "CMF?:+'{valued_messages(["A1", "A1", "A2"])}FIN+3'"
  stdout = """
    accepted message=1.1 ref=A1 vessels=1 containers=1 goods=0
    accepted message=1.2 ref=A1 vessels=1 containers=1 goods=0
    accepted message=1.3 ref=A2 vessels=1 containers=1 goods=0
    closed batch=1 accepted=3 refused=0

    """
  expect_run("", input, CommandResult { exit_code: 0, stdout })
}

test "a reference may come back later, and a third copy in a row is refused too" with scenarios {
  unlike =
    valued_message("A1").replace("20270107", "20270108").replace("CSQU3054383", "ATLU1234561")
  input = "CMF?:+'{valued_messages(["A1", "A2", "A1"])}{unlike}{valued_message("A1")}FIN+5'"
  stdout = """
    accepted message=1.1 ref=A1 vessels=1 containers=1 goods=0
    accepted message=1.2 ref=A2 vessels=1 containers=1 goods=0
    accepted message=1.3 ref=A1 vessels=1 containers=1 goods=0
    refused message=1.4 ref=A1 problem=repeated-reference byte=278 segment=1 element=1 component=1
    refused message=1.5 ref=A1 problem=repeated-reference byte=367 segment=1 element=1 component=1
    closed batch=1 accepted=3 refused=2

    """
  expect_run("--values", input, CommandResult { exit_code: 1, stdout })
}

test "references are compared byte for byte, without escape characters" with scenarios {
  long = "R".repeat(34)
  input = "CMF?:+'"
    + valued_messages(["A1", "a1", "a", "a1", "{long}1", "{long}2", "{long}2", "?+7 ??", "?+7 ??"])
    + "FIN+9'"
  stdout = """
    accepted message=1.1 ref=A1 vessels=1 containers=1 goods=0
    accepted message=1.2 ref=a1 vessels=1 containers=1 goods=0
    accepted message=1.3 ref=a vessels=1 containers=1 goods=0
    accepted message=1.4 ref=a1 vessels=1 containers=1 goods=0
    accepted message=1.5 ref=RRRRRRRRRRRRRRRRRRRRRRRRRRRRRRRRRR1 vessels=1 containers=1 goods=0
    accepted message=1.6 ref=RRRRRRRRRRRRRRRRRRRRRRRRRRRRRRRRRR2 vessels=1 containers=1 goods=0
    refused message=1.7 ref=RRRRRRRRRRRRRRRRRRRRRRRRRRRRRRRRRR2 problem=repeated-reference byte=675 segment=1 element=1 component=1
    accepted message=1.8 ref=+7%20? vessels=1 containers=1 goods=0
    refused message=1.9 ref=+7%20? problem=repeated-reference byte=927 segment=1 element=1 component=1
    closed batch=1 accepted=7 refused=2

    """
  expect_run("--values", input, CommandResult { exit_code: 1, stdout })
}

test "a repeat comes after any other fault in its MSG, and before any later one" with scenarios {
  late_faults = valued_message("A1").replace("20270107", "20271345").replace("END+8", "END+9")
  early_fault = valued_message("A2").replace("MSG+A2", "MSG+A2+X")
  input = "CMF?:+'{valued_message("A1")}{late_faults}{valued_message("A2")}{early_fault}FIN+4'"
  stdout = """
    accepted message=1.1 ref=A1 vessels=1 containers=1 goods=0
    refused message=1.2 ref=A1 problem=repeated-reference byte=100 segment=1 element=1 component=1
    accepted message=1.3 ref=A2 vessels=1 containers=1 goods=0
    refused message=1.4 problem=extra-value byte=280 segment=1 element=2 component=1
    closed batch=1 accepted=2 refused=2

    """
  expect_run("--values", input, CommandResult { exit_code: 1, stdout })
}

test "a reference may come back at the start of the next batch" with scenarios {
  other = valued_message("A1").replace(":", "^").replace("+", "|").replace("'", "~")
  input =
    "CMF?:+'{valued_message("A1")}FIN+1'CMF\\^|~{other}CMF?:+'{valued_messages(["A1", "A1"])}FIN+2'"
  stdout = """
    accepted message=1.1 ref=A1 vessels=1 containers=1 goods=0
    closed batch=1 accepted=1 refused=0
    accepted message=2.1 ref=A1 vessels=1 containers=1 goods=0
    broken batch=2 accepted=1 refused=0 problem=missing-segment expected=FIN byte=198 element=0 component=1
    accepted message=3.1 ref=A1 vessels=1 containers=1 goods=0
    refused message=3.2 ref=A1 problem=repeated-reference byte=298 segment=1 element=1 component=1
    closed batch=3 accepted=1 refused=1

    """
  expect_run("--values", input, CommandResult { exit_code: 1, stdout })
}

test "a repeat with no END is still a repeat, unless its MSG is cut short" with scenarios {
  input = "CMF?:+'{valued_message("A1")}MSG+A1'DAT+20270107'{valued_message("A2")}MSG+A2"
  stdout = """
    accepted message=1.1 ref=A1 vessels=1 containers=1 goods=0
    refused message=1.2 ref=A1 problem=repeated-reference byte=100 segment=1 element=1 component=1
    accepted message=1.3 ref=A2 vessels=1 containers=1 goods=0
    refused message=1.4 problem=cut-short byte=211 segment=1 element=1 component=1
    broken batch=1 accepted=2 refused=2 problem=missing-segment expected=FIN byte=211 element=0 component=1

    """
  expect_run("--values", input, CommandResult { exit_code: 1, stdout })
}

test "a marked transfer is read after one with no FIN" with scenarios {
  input = "CMF?:+'{bare_a}{mark}{other_batch("B")}"
  stdout = """
    accepted message=1.1 ref=A vessels=1 containers=1 goods=0
    broken batch=1 accepted=1 refused=0 problem=missing-segment expected=FIN byte=45 element=0 component=1
    skipped problem=no-header byte=45
    accepted message=2.1 ref=B vessels=1 containers=1 goods=0
    closed batch=2 accepted=1 refused=0

    """
  expect_run("", input, CommandResult { exit_code: 1, stdout })
}

test "a marked transfer has its own separators after a FIN that's inside a message" with scenarios {
  input = "CMF?:+'{bare_a}'FIN+1'{mark}CMF!:+'MSG+C'DAT'VSL'POL'POD'CON+1!'WGT'END+8+C'FIN+1'"
  stdout = """
    accepted message=1.1 ref=A vessels=1 containers=1 goods=0
    refused message=1.2 problem=missing-segment expected=MSG byte=45 segment=1 element=0 component=1
    broken batch=1 accepted=1 refused=1 problem=wrong-count expected=2 byte=50 element=1 component=1
    skipped problem=no-header byte=52
    refused message=2.1 ref=C problem=missing-segment expected=WGT byte=95 segment=7 element=0 component=1 in=vessel:1/container:1
    closed batch=2 accepted=0 refused=1

    """
  expect_run("", input, CommandResult { exit_code: 1, stdout })
}

test "a marked header inside a message starts a batch if its MSG follows" with scenarios {
  input = "CMF?:+'MSG+A'DAT'\r\n{mark}CMF?:+'\r\nMSG+D'DAT'FIN+1'\r\n{mark}{other_batch("B")}"
  stdout = """
    refused message=1.1 ref=A problem=missing-segment expected=END byte=19 segment=3 element=0 component=1
    broken batch=1 accepted=0 refused=1 problem=missing-segment expected=FIN byte=19 element=0 component=1
    skipped problem=no-header byte=19
    refused message=2.1 ref=D problem=missing-segment expected=END byte=41 segment=3 element=0 component=1
    closed batch=2 accepted=0 refused=1
    skipped problem=no-header byte=49
    accepted message=3.1 ref=B vessels=1 containers=1 goods=0
    closed batch=3 accepted=1 refused=0

    """
  expect_run("", input, CommandResult { exit_code: 1, stdout })
}

test "a marked header needs no MSG in a FIN, but in a message it does" with scenarios {
  input = "CMF?:+'MSG+A'{mark}CMF+:?'END+3+A'{bare_message("D")}FIN+2{mark}{other_batch("B")}"
  stdout = """
    refused message=1.1 ref=A problem=unknown-tag byte=13 segment=2 element=0 component=1
    accepted message=1.2 ref=D vessels=1 containers=1 goods=0
    broken batch=1 accepted=1 refused=1 problem=cut-short byte=74 element=1 component=1
    skipped problem=no-header byte=74
    accepted message=2.1 ref=B vessels=1 containers=1 goods=0
    closed batch=2 accepted=1 refused=0

    """
  expect_run("", input, CommandResult { exit_code: 1, stdout })
}

test "a sound copy is accepted after one that lost its END, but only once" with scenarios {
  a1 = valued_message("A1")
  unclosed = a1.replace("END+8+A1'", "")
  input = "CMF?:+'{unclosed}NTE+OK?'END+9+A1'{a1}{a1}{unclosed}{a1}FIN+5'"
  stdout = """
    refused message=1.1 ref=A1 problem=missing-segment expected=END byte=104 segment=9 element=0 component=1 in=vessel:1/container:1 con=CSQU3054383
    accepted message=1.2 ref=A1 vessels=1 containers=1 goods=0
    refused message=1.3 ref=A1 problem=repeated-reference byte=197 segment=1 element=1 component=1
    refused message=1.4 ref=A1 problem=repeated-reference byte=286 segment=1 element=1 component=1
    refused message=1.5 ref=A1 problem=repeated-reference byte=366 segment=1 element=1 component=1
    closed batch=1 accepted=1 refused=4

    """
  expect_run("--values", input, CommandResult { exit_code: 1, stdout })
}

test "a transfer that's cut in its first message is accepted when it's sent again" with scenarios {
  input = "CMF?:+'MSG+A1'DAT+20270107'VSL+932CMF?:+'{valued_message("A1")}FIN+1'"
  stdout = """
    refused message=1.1 ref=A1 problem=bad-value byte=31 segment=3 element=1 component=1 in=vessel:1
    accepted message=1.2 ref=A1 vessels=1 containers=1 goods=0
    broken batch=1 accepted=1 refused=1 problem=wrong-count expected=2 byte=134 element=1 component=1

    """
  expect_run("--values", input, CommandResult { exit_code: 1, stdout })
}

test "doubled terminators and a doubled END don't let a copy through" with scenarios {
  a1 = valued_message("A1")
  input = "CMF?:+'{a1}'{a1}END+8+A1'''{a1}{valued_message("A2")}FIN+4'"
  stdout = """
    accepted message=1.1 ref=A1 vessels=1 containers=1 goods=0
    refused message=1.2 problem=missing-segment expected=MSG byte=96 segment=1 element=0 component=1
    refused message=1.3 ref=A1 problem=repeated-reference byte=101 segment=1 element=1 component=1
    refused message=1.4 problem=missing-segment expected=MSG byte=186 segment=1 element=0 component=1
    refused message=1.5 problem=missing-segment expected=MSG byte=195 segment=1 element=0 component=1
    refused message=1.6 ref=A1 problem=repeated-reference byte=201 segment=1 element=1 component=1
    accepted message=1.7 ref=A2 vessels=1 containers=1 goods=0
    broken batch=1 accepted=2 refused=5 problem=wrong-count expected=7 byte=379 element=1 component=1

    """
  expect_run("--values", input, CommandResult { exit_code: 1, stdout })
}

test "any other message that lacks its MSG lets a reference come back" with scenarios {
  (a1, a2) = (valued_message("A1"), valued_message("A2"))
  nameless = valued_message("B1").replace("MSG+B1'", "")
  input = "CMF?:+'{a1}{nameless}{a1}{a2.replace("END+8", "END+9")}'{a2}FIN+5'"
  stdout = """
    accepted message=1.1 ref=A1 vessels=1 containers=1 goods=0
    refused message=1.2 problem=missing-segment expected=MSG byte=96 segment=1 element=0 component=1
    accepted message=1.3 ref=A1 vessels=1 containers=1 goods=0
    refused message=1.4 ref=A2 problem=wrong-count expected=8 byte=351 segment=8 element=1 component=1
    refused message=1.5 problem=missing-segment expected=MSG byte=356 segment=1 element=0 component=1
    accepted message=1.6 ref=A2 vessels=1 containers=1 goods=0
    broken batch=1 accepted=3 refused=3 problem=wrong-count expected=6 byte=450 element=1 component=1

    """
  expect_run("--values", input, CommandResult { exit_code: 1, stdout })
}
