// The kinds of segment, and a perfect hash table that finds one by its three letters.

must only panic explicitly

pub const tag_count = 15
pub const max_values = 2
pub type ValueCount = Int where 1 <= it <= max_values

// `element_count` is the number of elements in an envelope's segment. `component_count` is the
// number of components in element 1 of a segment that `--values` checks. Nothing else in a segment
// is read.
pub table Tag | code: Str | element_count: ValueCount? | component_count: ValueCount? {
  opening     | "MSG"     | 1                          | none
  date        | "DAT"     | none                       | 1
  party       | "PTY"     | none                       | none
  vessel      | "VSL"     | none                       | 1
  loading     | "POL"     | none                       | 1
  discharge   | "POD"     | none                       | 1
  reference   | "REF"     | none                       | none
  container   | "CON"     | none                       | 1
  seal        | "SEL"     | none                       | none
  goods       | "GDS"     | none                       | none
  weight      | "WGT"     | none                       | 2
  hazard      | "DGR"     | none                       | none
  note        | "NTE"     | none                       | none
  closing     | "END"     | 2                          | none
  fin         | "FIN"     | 1                          | none
}

// Finds the tag whose letters are the low three bytes of a little-endian word.
pub inline fn find(letters: u32) -> Tag? {
  claim every tag: Tag {
    (result == tag) == (letters == little_endian(tag.code.bytes))
  }

  slot = slots[slot_of(letters, multiplier)]
  if slot.letters == letters { slot.tag } else { none }
}

const slot_bits = 5

data Slot { letters: u32 = 0, tag: Tag? = none }

// Both are worked out when the program is built, so a new tag needs no change here.
const multiplier = find_multiplier()
const slots = fill_slots(multiplier) else panic("the multiplier has been tried")

fn slot_of(letters: u32, factor: u32) -> u32 { (letters *% factor) >> (32 - slot_bits) }

// Returns none if two tags would share a slot.
fn fill_slots(factor: u32) -> [Slot; 1 << slot_bits]? {
  var filled = [Slot {}; 1 << slot_bits]
  for tag in Tag.all {
    letters = u32.wrap(tag.code.bytes.load_le64_padded())
    edit slot = filled[slot_of(letters, factor)]
    if slot.tag is not none { return none }
    slot = Slot { letters, tag }
  }

  filled
}

fn find_multiplier() -> u32 {
  golden_ratio: u32 = 0x9e37_79b9
  var factor = golden_ratio
  while fill_slots(factor) is none { factor = factor +% golden_ratio }
  factor
}
