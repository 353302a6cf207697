// The command's options, files and exit codes. These tests run the real main on a simulated
// machine.
import sim
import server/scenarios { CommandResult, becomes_true, run_command, start_command }
import ./helpers { bare_a, check }
import ./maker { Maker }
import ./model { mark }

const sample: [u8] = embed "../samples/tangier.cmf"
const accepted = "accepted message=1.1 ref=A vessels=1 containers=1 goods=0\n"

fn with_tool(scene: fn()) {
  scenarios.run(main, autostart: false, () => {
    scenarios.write_file("in", sample)
    scene()
  })
}

test "the sample's three messages are judged separately" with scenarios {
  stdout = """
    accepted message=1.1 ref=TNG-001 vessels=1 containers=1 goods=1
    refused message=1.2 ref=TNG-002 problem=missing-segment expected=WGT byte=422 segment=9 element=0 component=1 in=vessel:1/container:1
    closed batch=1 accepted=1 refused=1
    accepted message=2.1 ref=CAS-77 vessels=1 containers=1 goods=0
    closed batch=2 accepted=1 refused=0

    """
  expect sample[422..].starts_with("END+9+")
  with_tool(() => {
    expect run_command("in") == CommandResult { exit_code: 1, stdout }

    // All of its values are sound, so the option only adds the container's number.
    named = stdout.replace("container:1\n", "container:1 con=BAHU7654320\n")
    expect run_command("--values in") == CommandResult { exit_code: 1, stdout: named }
  })
}

test "standard input with no fault exits with 0" with scenarios {
  with_tool(() => {
    expect run_command(each("", "-"), input: "CMF?:+'{bare_a}FIN+1'")
      == CommandResult { stdout: "{accepted}closed batch=1 accepted=1 refused=0\n" }
  })
}

test "a fault outside any message exits with 1" with scenarios {
  with_tool(() => {
    expect run_command("", input: each("", "CMF?:+'{bare_a}", "CMF?:+'FIN+0'x")).exit_code == 1
  })
}

test "every acknowledgment is written, in order, and any fault exits with 1" (seed: u32)
    with scenarios {
  // The sound batches at the end make the input arrive in several pieces.
  var maker = Maker(seed)
  start = if seed % 4 == 0 { maker.batches() } else { maker.damaged(maker.batches()) }
  input = concat([start, "CMF?:+'{bare_a}FIN+1'".repeat(100)])

  lines = model.expected_lines(input)
  is_all_good = lines.all(line => line.starts_with("accepted ") or line.starts_with("closed "))
  with_tool(() => {
    scenarios.write_file("in", input)
    expect run_command("in") == CommandResult {
      exit_code: if is_all_good { 0 } else { 1 },
      stdout: lines.join("\n") + "\n",
    }
  })
}

test "input that can't be read, or a wrong option, exits with 2" with scenarios {
  with_tool(() => {
    expect run_command("x")
      == CommandResult { exit_code: 2, stderr: "manifest-check: \"x\": no such file or folder\n" }
    expect run_command("--nonsense").exit_code == 2
  })
}

test "a file that isn't there is named on standard error, and gets no lines" with scenarios {
  stderr = "manifest-check: \"absent.cmf\": no such file or folder\n"
  with_tool(() => {
    expect run_command("absent.cmf") == CommandResult { exit_code: 2, stderr }
  })
}

// Rule 13 in NOTES.md. test/changes.py has `<`, and changes of time and name.
test "a file that changes size exits with 2, at whatever point of its reading" with scenarios {
  batch = "CMF?:+'{bare_a}FIN+1'"
  (before, after) = (batch.repeat(100), batch.repeat(each(0, 1, 99, 101, 400)))
  operation = each(1..=15)
  with_tool(() => {
    scenarios.write_file("in", before)
    (result, change) = sim.pause_at_file_operation(
      operation,
      1m,
      () => run_command("in"),
      _ => { scenarios.write_file("in", after) },
    )

    // The last of these is past the run's end, so none of its operations is left out.
    if operation == 15 { expect change is none }
    (old_lines, new_lines) = (output_for(before), output_for(after))
    if change is none {
      expect result == CommandResult { stdout: old_lines }
    } else if result.stdout == new_lines and result.exit_code != 2 {
      expect result == run_command("in")  // It changed before the run had looked at it.
    } else {
      expect result.exit_code == 2
      expect result.stderr == "manifest-check: \"in\": it changed while it was being checked\n"
      expect old_lines.starts_with(result.stdout) or new_lines.starts_with(result.stdout)
    }
  })
}

fn output_for(input: Str) -> Text { model.expected_lines(input).join("\n") + "\n" }

test "--help says that --values refuses repeats" with scenarios {
  with_tool(() => {
    help = run_command("--help").stdout
    expect help.lines().any(line => line.contains("--values") and line.contains("refuse repeats"))
  })
}

test "lost output exits with 3" with scenarios {
  with_tool(() => {
    process = start_command("in")
    process.close_output()
    expect process.wait_for_exit(1m) == 3
  })
}

// Runs a case from cases/. The input is both standard input and the file tangier.cmf. It's also
// tried a byte at a time.
pub fn expect_run(args: Str, input: Str, expected: CommandResult) {
  with_tool(() => {
    scenarios.write_file("tangier.cmf", input)
    expect run_command(args, input: input) == expected
  })

  expect check(input, values: args.contains("--values")).join("\n") + "\n" == expected.stdout
}
