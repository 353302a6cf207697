fn tag(code: Str) -> Tag {
  Tag.all.first_where(each => each.code == code) else panic("no such tag")
}

// Walks through segments that all have to be taken.
fn after(codes: Str) -> Walk {
  var walk = Walk()
  for code in codes.words() { expect walk.step(tag(code)) is none }
  walk
}

fn refusal(codes: Str, next: Str) -> Refusal? {
  var walk = after(codes)
  walk.step(tag(next))
}

const to_container = "DAT VSL POL POD CON"

test "a tag that several loops permit goes to the innermost that still can take it" {
  expect after("{to_container} GDS WGT").innermost() == :goods
  expect after("{to_container} GDS WGT WGT").innermost() == :container
  expect after("{to_container} GDS WGT NTE").innermost() == :goods
  expect after("{to_container} WGT NTE").innermost() == :container
  expect after("{to_container} WGT NTE NTE").innermost() == :vessel
  expect after("{to_container} WGT NTE NTE NTE").innermost() == :message
  expect refusal("{to_container} WGT NTE NTE NTE", "NTE") == :misplaced
}

test "a loop can't end, or move on, without its required segments" {
  expect refusal("", "VSL") == :missing(:date, :message)
  expect refusal("DAT", "END") == :missing(:vessel, :message)
  expect refusal("DAT VSL", each("POD", "CON", "VSL", "END")) == :missing(:loading, :vessel)
  expect refusal("DAT VSL POL POD", "END") == :missing(:container, :vessel)
  expect refusal("{to_container} GDS", each("DGR", "GDS", "END")) == :missing(:weight, :goods)
  expect refusal("{to_container} GDS WGT", each("CON", "END")) == :missing(:weight, :container)
}

test "a segment can't go back, repeat unless it may, or join a loop that isn't open" {
  expect refusal("DAT", each("DAT", "CON", "GDS", "MSG", "FIN")) == :misplaced
  expect refusal(to_container, each("PTY", "POL", "REF", "DGR")) == :misplaced
  expect refusal("{to_container} WGT", each("GDS", "WGT", "SEL")) == :misplaced
}

test "loops are numbered within their parent, and totaled over the message" {
  walk = after("{to_container} GDS WGT WGT VSL POL POD CON WGT CON GDS WGT GDS WGT GDS")
  expect walk.place(:goods).numbers == [1, 2, 2, 3]
  expect walk.place(:vessel).numbers == [1, 2, 0, 0]
  expect Loop.all.map(kind => walk.total(kind)) == [1, 2, 3, 4]
}
