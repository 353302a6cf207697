import ./checker { Checker }

// Checks input that arrives in pieces of this size, and returns the lines that are written.
pub fn check_in_pieces(input: [u8], piece_size: Int, values: Bool = false) -> List<Text> {
  var stream = Checker(values), out = "", used = 0, arrived = 0
  while arrived < input.size {
    arrived = min(arrived + piece_size, input.size)
    used += stream.feed(input[used..arrived], false, ack => ack.write_line(edit out))
    expect arrived - used < checker.lookahead
  }

  used += stream.feed(input[used..], true, ack => ack.write_line(edit out))
  expect used == input.size
  out.lines().map(line => "{line}")
}

// The value that a line gives for this name.
pub fn field(line: Str, name: Str) -> Str? {
  line.words().filter_map(word => word.strip_prefix("{name}=")).first()
}

// Checks input both whole and a byte at a time, which has to give the same lines.
pub fn check(input: [u8], values: Bool = false) -> List<Text> {
  lines = check_in_pieces(input, input.size, values)
  expect check_in_pieces(input, 1, values) == lines
  lines
}
