// Makes random batches with no fault, and damages them.
import random
import ./model

pub type Maker { rng: random.Rng, declared: List<u8> }

pub fn Maker.new(seed: u32) -> Maker {
  Maker { rng: random.new(seed), declared: copy "?:+'".bytes }
}

pub fn Maker.batches(edit self) -> List<u8> {
  var out = List<u8>()
  for _ in 0..=@rng.below(2) {
    out.extend(@header())
    count = @rng.below(4)
    for _ in 0..count { out.extend(@message()) }
    out.extend(@segment("FIN", [copy "{count}".bytes]))
  }

  out
}

// A batch that stops between two segments, which may be inside a message or just after a stray
// part.
pub fn Maker.broken_batch(edit self) -> List<u8> {
  var out = @header()
  for _ in 0..@rng.below(2) { out.extend(@message()) }
  segments = [@segment("MSG", [@value(2)])] + @body()
  out.extend(segments[..@rng.below(segments.size + 1)].join(""))
  for _ in 0..@rng.below(3) {
    stray = ["FIN", "END", "XYZ"][@rng.below(3)]
    out.extend(
      if @rng.below(4) == 0 { concat(["CMF", @declared]) } else { @segment(stray, [@value(1)]) }
    )
  }

  concat([out, @blanks()])
}

// A batch that stops inside its FIN, which may hold anything but a header or its terminator.
pub fn Maker.unterminated_batch(edit self) -> List<u8> {
  var out = @header()
  for _ in 0..@rng.below(2) { out.extend(@message()) }
  out.extend(concat(["FIN", @declared[2..3]]))
  for _ in 0..@rng.below(4) {
    out.extend(match @rng.below(4) {
      0 => @element()
      1 => @blanks().filter(byte => not @declared.has(byte))
      2 => concat(["CMF", @declared[..3], "1"])
      else => [@declared[2]]
    })
  }

  concat([out, "CMF".bytes[..@rng.below(4)], @declared[..@rng.below(2)]])
}

pub fn Maker.blanks(edit self) -> List<u8> {
  List.filled_by(@rng.below(if @rng.below(4) == 0 { 80 } else { 3 }), _ => @pick(" \t\r\n"))
}

// Chooses the separators for all that's made after it.
pub fn Maker.header(edit self) -> List<u8> {
  var choices = copy "?:+'|~\\%\n\r\t".bytes + [0, 29, 127]
  @rng.shuffle(edit choices)
  @declared = copy choices[..4]
  concat(["CMF", @declared])
}

pub fn Maker.message(edit self) -> List<u8> {
  reference = @value(1 + @rng.below(35))
  body = @body()
  closing = @segment("END", [copy "{body.size + 2}".bytes, reference])
  concat([@segment("MSG", [reference]), body.join(""), closing])
}

// The segments between a message's MSG and its END.
pub fn Maker.body(edit self) -> List<List<u8>> {
  var tags = "DAT " + @up_to(2, "PTY ")
  for _ in 0..=@rng.below(2) {
    tags += "VSL POL POD " + @up_to(2, "REF ")
    for _ in 0..=@rng.below(2) {
      tags += "CON " + @up_to(2, "SEL ")
      for _ in 0..@rng.below(3) {
        tags += "GDS WGT " + @up_to(2, "DGR ") + @up_to(1, "REF ") + @up_to(1, "NTE ")
      }

      tags += "WGT " + @up_to(1, "NTE ")
    }

    tags += @up_to(1, "NTE ")
  }

  tags += @up_to(1, "NTE ")
  tags.words().map(tag => @segment(tag, List.filled_by(@rng.below(3), _ => @element())))
}

fn Maker.up_to(edit self, most: Int, text: Str) -> Text { text.repeat(@rng.below(most + 1)) }

fn Maker.segment(edit self, tag: Str, elements: [List<u8>]) -> List<u8> {
  var out = copy tag.bytes
  for element in elements { out.extend(concat([@declared[2..3], element])) }
  blanks = @up_to(1, "\r\n") + @up_to(2, " ")
  concat([out, @declared[3..], blanks])
}

fn Maker.element(edit self) -> List<u8> {
  first = @value(@rng.below(if @rng.below(8) == 0 { 80 } else { 6 }))
  second = @value(2)
  if @rng.below(3) > 0 { first } else { concat([first, @declared[1..2], second]) }
}

fn Maker.value(edit self, size: Int) -> List<u8> {
  var out = List<u8>()
  for _ in 0..size {
    byte = @pick(if @rng.below(10) == 0 { @declared } else { copy "AZ09 =é?'".bytes })
    if @declared.has(byte) { out.push(@declared[0]) }
    out.push(byte)
  }

  out
}

fn Maker.pick(edit self, bytes: [u8]) -> u8 { bytes[@rng.below(bytes.size)] }

// Makes a few changes, each at any byte or at the start of a segment.
pub fn Maker.damaged(edit self, input: [u8]) -> List<u8> {
  var out = copy input
  for _ in 0..=@rng.below(4) {
    var from = @rng.below(out.size + 1)
    if @rng.below(2) == 0 { from = @after_terminator(out, from) }
    to = match @rng.below(12) {
      0 => out.size
      1..=3 => @after_terminator(out, from)
      4..=6 => min(from + 1, out.size)
      else => from
    }

    out = concat([out[..from], @noise(), out[to..]])
  }

  out
}

fn Maker.after_terminator(self, bytes: [u8], from: Int) -> Int {
  min(from + bytes[from..].find_or_end(@declared[3]) + 1, bytes.size)
}

fn Maker.noise(edit self) -> List<u8> {
  tags = model.codes.words().list()
  match @rng.below(8) {
    0 | 1 => []
    2 => [u8(@rng.below(256))]
    3 => [@pick(@declared)]
    4 => concat(["CMF", if @rng.below(2) == 0 { @declared } else { copy "+:?'".bytes }])
    5 => @segment(["MSG", "END", "FIN"][@rng.below(3)], [copy "1".bytes])
    else => @segment(tags[@rng.below(tags.size)], [@element()])
  }
}
