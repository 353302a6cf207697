// Makes random batches with no fault, and damages them. With `has_values`, most of their values
// meet the rules of `--values` too, and the rest come close. Some references are then repeats.
import random
import ./model

pub type Maker {
  rng: random.Rng,
  declared: List<u8>,
  has_values: Bool,
  last_reference: List<u8>? = none,  // since the last header
}

pub fn Maker.new(seed: u32, has_values: Bool = false) -> Maker {
  Maker { rng: random.new(seed), declared: copy "?:+'".bytes, has_values }
}

pub fn Maker.batches(edit self) -> List<u8> {
  var out = List<u8>()
  for _ in 0..=@rng.below(2) {
    out.extend(@header())
    count = @rng.below(4)
    for _ in 0..count { out.extend(@message()) }
    out.extend(@segment("FIN", [copy "{count}".bytes]))
  }

  out
}

// A batch that stops between two segments, which may be inside a message or just after a stray
// part.
pub fn Maker.broken_batch(edit self) -> List<u8> {
  var out = @header()
  for _ in 0..@rng.below(2) { out.extend(@message()) }
  segments = [@segment("MSG", [@value(2)])] + @body()
  out.extend(segments[..@rng.below(segments.size + 1)].join(""))
  for _ in 0..@rng.below(3) {
    stray = ["FIN", "END", "XYZ"][@rng.below(3)]
    out.extend(
      if @rng.below(4) == 0 { concat(["CMF", @declared]) } else { @segment(stray, [@value(1)]) }
    )
  }

  concat([out, @blanks()])
}

// A batch that stops inside its FIN, which may hold anything but a header or its terminator.
pub fn Maker.unterminated_batch(edit self) -> List<u8> {
  var out = @header()
  for _ in 0..@rng.below(2) { out.extend(@message()) }
  out.extend(concat(["FIN", @declared[2..3]]))
  for _ in 0..@rng.below(4) {
    out.extend(match @rng.below(4) {
      0 => @element()
      1 => @blanks().filter(byte => not @declared.has(byte))
      2 => concat(["CMF", @declared[..3], "1"])
      else => [@declared[2]]
    })
  }

  concat([out, "CMF".bytes[..@rng.below(4)], @declared[..@rng.below(2)]])
}

pub fn Maker.blanks(edit self) -> List<u8> {
  List.filled_by(@rng.below(if @rng.below(4) == 0 { 80 } else { 3 }), _ => @pick(" \t\r\n"))
}

// Chooses the separators for all that's made after it.
pub fn Maker.header(edit self) -> List<u8> {
  var choices = copy "?:+'.|~\\%\n\r\t".bytes + [0, 29, 127]
  @rng.shuffle(edit choices)
  @declared = copy choices[..4]
  @last_reference = none
  concat(["CMF", @declared])
}

pub fn Maker.message(edit self) -> List<u8> {
  var reference = @value(1 + @rng.below(35))
  if @has_values and @last_reference is some(last) and @rng.below(4) == 0 { reference = last }
  @last_reference = reference
  body = @body()
  closing = @segment("END", [copy "{body.size + 2}".bytes, reference])
  concat([@segment("MSG", [reference]), body.join(""), closing])
}

// The segments between a message's MSG and its END.
pub fn Maker.body(edit self) -> List<List<u8>> {
  var tags = "DAT " + @up_to(2, "PTY ")
  for _ in 0..=@rng.below(2) {
    tags += "VSL POL POD " + @up_to(2, "REF ")
    for _ in 0..=@rng.below(2) {
      tags += "CON " + @up_to(2, "SEL ")
      for _ in 0..@rng.below(3) {
        tags += "GDS WGT " + @up_to(2, "DGR ") + @up_to(1, "REF ") + @up_to(1, "NTE ")
      }

      tags += "WGT " + @up_to(1, "NTE ")
    }

    tags += @up_to(1, "NTE ")
  }

  tags += @up_to(1, "NTE ")
  var segments = List<List<u8>>(), previous = ""
  for tag in tags.words() {
    var elements = List.filled_by(@rng.below(3), _ => @element())
    if @has_values and @checked_value(tag, previous) is some(text) {
      elements.insert(0, @spelled(text))
    }

    segments.push(@segment(tag, elements))
    previous = tag
  }

  segments
}

// A value for a segment that `--values` checks, with `:` between its components.
fn Maker.checked_value(edit self, tag: Str, previous: Str) -> Text? {
  is_close = @rng.below(5) == 0
  match tag {
    "DAT" if is_close => "2{@chars("0149", 3)}{@word("02 02 04 12")}{@word("28 29 30 31")}"
    "DAT" => "2{@chars(model.digits, 3)}0{1 + @rng.below(9)}1{@rng.below(10)}"
    "VSL" => with_check_digit(@chars(model.digits, 6))
    "POL" | "POD" if is_close => "MACAS"
    "POL" | "POD" => @chars(model.letters, 2) + @chars("AZ29", 3)
    "CON" => with_check_digit(@chars(model.letters, 3) + @chars("UJZ", 1) + @chars(model.digits, 6))
    "WGT" if previous == "GDS" => @word("0.1:KG 0.20:KG 000001:LB 0.001:LB 100000:LB 45.359:T")
    "WGT" if is_close => @word("0.3:KG 0.454:KG 1:LB 45359.237:KG 90718.474:KG 220462.263:LB 0:T")
    "WGT" => @word("100:T 100000.000:KG 220462.262:LB 99.9:T")
    else => none
  }
}

fn with_check_digit(front: Str) -> Text { "{front}{model.check_digit(front)}" }

// Writes a value with the batch's own separators, and now and then with a slip.
fn Maker.spelled(edit self, text: Str) -> List<u8> {
  var written = copy text
  if @rng.below(60) == 0 { written += @word(": :1 ::") }
  if @rng.below(20) == 0 {
    from = @rng.below(text.size + 1)
    to = min(from + [0, 1, 1, text.size][@rng.below(4)], text.size)
    written = text[..from] + @chars("0129AUa.::", [0, 1, 1, 40][@rng.below(4)]) + text[to..]
  }

  written.bytes.flat_map(byte => {
    if byte == ':' {
      copy @declared[1..2]
    } else if @declared.has(byte) {
      [@declared[0], byte]
    } else {
      [byte]
    }
  })
}

fn Maker.chars(edit self, choices: Str, count: Int) -> Text {
  List.filled_by(count, _ => @pick(choices)).utf8_lossy()
}

fn Maker.word(edit self, choices: Str) -> Text {
  words = choices.words().list()
  words[@rng.below(words.size)]
}

fn Maker.up_to(edit self, most: Int, text: Str) -> Text { text.repeat(@rng.below(most + 1)) }

fn Maker.segment(edit self, tag: Str, elements: [List<u8>]) -> List<u8> {
  var out = copy tag.bytes
  for element in elements { out.extend(concat([@declared[2..3], element])) }
  blanks = @up_to(1, "\r\n") + @up_to(2, " ")
  concat([out, @declared[3..], blanks])
}

fn Maker.element(edit self) -> List<u8> {
  first = @value(@rng.below(if @rng.below(8) == 0 { 80 } else { 6 }))
  second = @value(2)
  if @rng.below(3) > 0 { first } else { concat([first, @declared[1..2], second]) }
}

fn Maker.value(edit self, size: Int) -> List<u8> {
  var out = List<u8>()
  for _ in 0..size {
    byte = @pick(if @rng.below(10) == 0 { @declared } else { copy "AZ09 =é?'".bytes })
    if @declared.has(byte) { out.push(@declared[0]) }
    out.push(byte)
  }

  out
}

fn Maker.pick(edit self, bytes: [u8]) -> u8 { bytes[@rng.below(bytes.size)] }

// Makes a few changes, each at any byte or at the start of a segment.
pub fn Maker.damaged(edit self, input: [u8]) -> List<u8> {
  var out = copy input
  for _ in 0..=@rng.below(4) {
    var from = @rng.below(out.size + 1)
    if @rng.below(2) == 0 { from = @after_terminator(out, from) }
    to = match @rng.below(12) {
      0 => out.size
      1..=3 => @after_terminator(out, from)
      4..=6 => min(from + 1, out.size)
      else => from
    }

    out = concat([out[..from], @noise(), out[to..]])
  }

  out
}

fn Maker.after_terminator(self, bytes: [u8], from: Int) -> Int {
  min(from + bytes[from..].find_or_end(@declared[3]) + 1, bytes.size)
}

fn Maker.noise(edit self) -> List<u8> {
  tags = model.codes.words().list()
  match @rng.below(10) {
    0 | 1 => []
    2 => [u8(@rng.below(256))]
    3 => [@pick(@declared)]
    4 => concat(["CMF", if @rng.below(2) == 0 { @declared } else { copy "+:?'".bytes }])
    5 => @segment(["MSG", "END", "FIN"][@rng.below(3)], [copy "1".bytes])
    6 => copy model.mark.bytes[..1 + @rng.below(3)]
    7 => concat([model.mark, "CMF", @declared])
    else => @segment(tags[@rng.below(tags.size)], [@element()])
  }
}
