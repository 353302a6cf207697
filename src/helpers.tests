// The inputs, and the ways of checking them, that several files of tests share.
import ./checker { Checker, lookahead }
import ./syntax { Syntax }

pub const usual_header = "CMF?:+'"

pub fn syntax_of(header: Str) -> Syntax {
  syntax.read_header(header) else panic("a good header was refused")
}

// The fewest segments that can come between an MSG and its END, without values and with them.
pub const bare_body = "DAT'VSL'POL'POD'CON'WGT'"
pub const valued_body = "DAT+20270107'VSL+9321483'POL+ESALG'POD+MAPTM'CON+CSQU3054383'WGT+2200:KG'"

// A message that's sound without `--values`. With a reference of one byte, it has 38.
pub fn bare_message(reference: Str) -> Text { "MSG+{reference}'{bare_body}END+8+{reference}'" }

// A message that's sound with `--values` too.
pub fn valued_message(reference: Str) -> Text { "MSG+{reference}'{valued_body}END+8+{reference}'" }

pub const bare_a = bare_message("A")

// A sound batch of one bare message, which has none of the usual header's separators.
pub fn other_batch(reference: Str, escape: Str = "!") -> Text {
  "CMF{escape}^|~" + "{bare_message(reference)}FIN+1'".replace("+", "|").replace("'", "~")
}

// Checks input that arrives in pieces of this size, and returns the lines that are written.
pub fn check_in_pieces(input: [u8], piece_size: Int, values: Bool = false) -> List<Text> {
  var checker = Checker(values), out = "", used = 0, arrived = 0
  while arrived < input.size {
    arrived = min(arrived + piece_size, input.size)
    used += checker.feed(input[used..arrived], false, ack => ack.write_line(edit out))
    expect arrived - used < lookahead
  }

  used += checker.feed(input[used..], true, ack => ack.write_line(edit out))
  expect used == input.size
  out.lines().map(line => "{line}")
}

// Checks input both whole and a byte at a time, which has to give the same lines.
pub fn check(input: [u8], values: Bool = false) -> List<Text> {
  lines = check_in_pieces(input, input.size, values)
  expect check_in_pieces(input, 1, values) == lines
  lines
}

// The value that a line gives for this name.
pub fn field(line: Str, name: Str) -> Str? {
  line.words().filter_map(word => word.strip_prefix("{name}=")).first()
}

pub fn message_lines(input: [u8], values: Bool = false) -> List<Text> {
  check(input, values).filter(line => line.contains(" message="))
}

// Leaves out the number of each line's message or batch.
pub fn without_numbers(lines: [Text]) -> List<Text> {
  lines.map(line => {
    line.words().filter(word => word.cut('=').0 is not "message" | "batch").join(" ")
  })
}

// All that's said of each message, but for its number.
pub fn verdicts(input: [u8], values: Bool = false) -> List<Text> {
  without_numbers(message_lines(input, values))
}
