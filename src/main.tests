// These tests run the real main on a simulated machine.
import server/scenarios { CommandResult, becomes_true, run_command, start_command }
import ./maker { Maker }
import ./model

const sample: [u8] = embed "../samples/tangier.cmf"
const message = "MSG+A'DAT'VSL'POL'POD'CON'WGT'END+8+A'"
const accepted = "accepted message=1.1 ref=A vessels=1 containers=1 goods=0\n"

fn with_tool(scene: fn()) {
  scenarios.run(main, autostart: false, () => {
    scenarios.write_file("in", sample)
    scene()
  })
}

test "the sample's three messages are judged separately" with scenarios {
  stdout = """
    accepted message=1.1 ref=TNG-001 vessels=1 containers=1 goods=1
    refused message=1.2 ref=TNG-002 problem=missing-segment expected=WGT byte=422 segment=9 element=0 component=1 in=vessel:1/container:1
    closed batch=1 accepted=1 refused=1
    accepted message=2.1 ref=CAS-77 vessels=1 containers=1 goods=0
    closed batch=2 accepted=1 refused=0

    """
  expect sample[422..].starts_with("END+9+")
  with_tool(() => {
    expect run_command("in") == CommandResult { exit_code: 1, stdout }
  })
}

test "standard input with no fault exits with 0" with scenarios {
  with_tool(() => {
    expect run_command(each("", "-"), input: "CMF?:+'{message}FIN+1'")
      == CommandResult { stdout: "{accepted}closed batch=1 accepted=1 refused=0\n" }
  })
}

test "a fault outside any message exits with 1" with scenarios {
  with_tool(() => {
    expect run_command("", input: each("", "CMF?:+'{message}", "CMF?:+'FIN+0'x")).exit_code == 1
  })
}

test "every acknowledgment is written, in order, and any fault exits with 1" (seed: u32)
    with scenarios {
  // The sound batches at the end make the input arrive in several pieces.
  var maker = Maker(seed)
  start = if seed % 4 == 0 { maker.batches() } else { maker.damaged(maker.batches()) }
  input = concat([start, "CMF?:+'{message}FIN+1'".repeat(100)])

  lines = model.expected_lines(input)
  is_all_good = lines.all(line => line.starts_with("accepted ") or line.starts_with("closed "))
  with_tool(() => {
    scenarios.write_file("in", input)
    expect run_command("in") == CommandResult {
      exit_code: if is_all_good { 0 } else { 1 },
      stdout: lines.join("\n") + "\n",
    }
  })
}

test "input that can't be read, or a wrong option, exits with 2" with scenarios {
  with_tool(() => {
    expect run_command("x")
      == CommandResult { exit_code: 2, stderr: "manifest-check: \"x\": no such file or folder\n" }
    expect run_command("--nonsense").exit_code == 2
  })
}

test "lost output exits with 3" with scenarios {
  with_tool(() => {
    process = start_command("in")
    process.close_output()
    expect process.wait_for_exit(1m) == 3
  })
}
