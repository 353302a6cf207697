// manifest-check [--values] [FILE]
//
// Passes the input to the checker as it arrives, and writes each acknowledgment as a line.

must only panic explicitly

import cli
import io
import ./checker { Checker }

// Checks batches of cargo manifests, and writes an acknowledgment for each message. Exits with 0 if
// there's no fault, 1 if there's any, 2 if the input can't be read or its file changes meanwhile,
// and 3 if output was lost.
data Options {
  file: cli.FileOrDash?,  // the batches to check, by default standard input
  values: Bool,  // also check dates, vessels, ports, containers and weights, and refuse repeats
}

Options is cli.Cli { file as "FILE" }

type OutputLost { cause: io.Error }
type InputChanged { name: Text }

InputChanged is Shown {
  fn text(self) -> LogLine {
    "{quoted_line(@name)}: it changed while it was being checked"
  }
}

// Returns none for standard input that's a pipe or a terminal, or has been partly read.
fn open_input(path: Path?) -> io.File? {
  if path is some(named) { io.open(named) } else { io.open_stdin() }
}

// Returns whether the input had no fault.
fn check_input(options: Options) -> Bool {
  // The reader's buffer grows to fit whatever it's asked for.
  claim before io.Reader.fill(_, wanted) { wanted <= checker.lookahead }

  file = open_input(options.file?.path()) else return check_stream(io.stdin(), options.values)
  if file.stat().kind != :file { return check_stream(file.reader(), options.values) }

  file.fail_if_changed(() => check_stream(file.reader(), options.values)) catch io.Error(cause) {
    // A read fails with `busy` if it finds that the file has been cut shorter.
    if cause.reason is :changed | :busy { fail InputChanged { name: file.name } }
    fail cause
  }
}

fn check_stream(take input: io.Reader, checks_values: Bool) -> Bool {
  proved require input.buffered().is_empty()

  var checker = Checker(checks_values), lines = "", is_all_good = true
  loop {
    // No line is kept from one piece of input to the next, and at most nine bytes of input are.
    invariant lines.is_empty() and input.buffered().size <= 9

    // Asking for just one more byte than is left over lets a sender that pauses see its answers.
    left_over = input.buffered().size
    is_last = input.fill(left_over + 1) <= left_over
    used = checker.feed(input.buffered(), is_last, ack => {
      if not ack.is_good() { is_all_good = false }
      ack.write_line(edit lines)
    })

    input.skip(used)
    if not lines.is_empty() {
      io.write_stdout(lines) catch cause { fail OutputLost { cause } }
    }

    lines.clear()
    if is_last { return is_all_good }
  }
}

fn main() -> u8 {
  options = cli.read<Options>("manifest-check") catch e { return cli.report(e) }
  is_all_good = check_input(options) catch e {
    return match e {
      io.Error(cause) => io.report(2, "manifest-check: {cause}")
      InputChanged(change) => io.report(2, "manifest-check: {change}")
      OutputLost(lost) => io.report(3, "manifest-check: acknowledgments were lost: {lost.cause}")
    }
  }

  if is_all_good { 0 } else { 1 }
}
