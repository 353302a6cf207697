import ./helpers { syntax_of }

test "each declared byte gets its class, and the rest keep theirs" {
  syntax = syntax_of("CMF\\^|\nMSG")
  expect "\\^|\n".bytes.map(byte => syntax.class_of(byte))
    == [:escape, :component, :element, :terminator]
  expect "?:+' A0é".bytes.all(byte => syntax.class_of(byte) == :plain)
  expect [u8(0), '\r', '\t', 31, 127].all(byte => syntax.class_of(byte) == :forbidden)
}

test "a header needs its name and four different separators" {
  expect read_header("CMF?:+'") is not none
  expect read_header(each("", "CMF?:+", "UNA?:+'", " CMF?:+'")) is none
  expect read_header(each("CMF??+'", "CMF?:?'", "CMF?:+?", "CMF?::'", "CMF?:+:", "CMF?:++")) is none
}

test "a letter, a digit, a space or a byte above 127 can't be a separator" {
  var header = copy "CMF?:+'".bytes
  header[each(3..7)] = each(u8('A'), 'z', '0', ' ', 128, 255)
  expect read_header(header) is none
}

test "only the start of a header is worth waiting for" {
  expect may_become_header(each("", "C", "CMF", "CMF?:+"))
  expect not may_become_header(each("CON", "FIN+1'", "CMF?:+'"))
}

test "after a mark too, only the start of a header is worth waiting for" {
  expect may_become_header("{mark}CMF?:+'".bytes[..each(0..marked_header_size)])
  expect not may_become_header(mark + each("'", " ", mark, "CON", "CMF?:+'"))
}

test "the vector test agrees with the table, for every byte" {
  syntax = syntax_of(each("CMF?:+'", "CMF\t\r\n~", "CMF~|\t\n"))
  bytes = List.filled_by(256, i => u8(i))
  for byte in bytes {
    is_set = (syntax.stops(bytes, byte / 32 * 32) >> (byte % 32)) & 1 == 1
    expect is_set == (syntax.class_of(byte) is :terminator | :escape | :forbidden)
  }
}
