// The order of a message's segments, as README.md gives it. This is only for claims, and shares
// nothing with the table in grammar.stet, so a change to the format has to be made in both.
//
// A tag is none where a segment is faulty.

part lemmas/stages

import ./tags { Tag }

// Whether these are the tags of a whole message, each where the format allows it.
pub spec fn is_in_order(tags: [Tag?]) -> Bool { after_message(tags) == tags.size }

// Whether nothing that's required is left out. This doesn't rely on `is_in_order`, or on loops.
pub spec fn has_required(tags: [Tag?]) -> Bool {
  has(tags, 0, :opening)
    and has(tags, 1, :date)
    and (any at in 0..tags.size { has(tags, at, :vessel) })
    and has(tags, tags.size - 1, :closing)
    and every at in 0..tags.size { has_its_parts(tags, at) }
}

// Whether a vessel, a container or goods that opens here has its own required segments.
spec fn has_its_parts(tags: [Tag?], at: Int) -> Bool {
  if has(tags, at, :vessel) {
    has(tags, at + 1, :loading) and has(tags, at + 2, :discharge) and has_container(tags, at + 3)
  } else if has(tags, at, :container) {
    has_gross_weight(tags, at + 1)
  } else {
    not has(tags, at, :goods) or has(tags, at + 1, :weight)
  }
}

// Whether a container comes before any other vessel.
spec fn has_container(tags: [Tag?], at: Int) -> Bool {
  decreases tags.size - at

  if at >= tags.size or has(tags, at, :vessel) { return false }
  has(tags, at, :container) or has_container(tags, at + 1)
}

// Whether a weight that isn't the goods' comes before any other container or vessel.
spec fn has_gross_weight(tags: [Tag?], at: Int) -> Bool {
  decreases tags.size - at

  if at >= tags.size or has(tags, at, :container) or has(tags, at, :vessel) { return false }
  (has(tags, at, :weight) and not has(tags, at - 1, :goods)) or has_gross_weight(tags, at + 1)
}

// How many loops the latest segment is in, of a vessel, its container and that one's goods.
pub spec fn Stage.depth(self) -> Int {
  match self {
    :opening | :date | :party | :message_note | :closing => 0
    :vessel | :loading | :discharge | :vessel_reference | :vessel_note => 1
    :container | :seal | :gross_weight | :container_note => 2
    :goods | :net_weight | :hazard | :goods_reference | :goods_note => 3
  }
}

// The numbers of the latest vessel, container and goods, each within the loop around it.
pub spec fn latest_numbers(tags: [Tag?]) -> (Int, Int, Int) {
  last = tags.last() else return (0, 0, 0)
  counted(latest_numbers(tags[..tags.size - 1]), last)
}

pub spec fn counted(numbers: (Int, Int, Int), tag: Tag?) -> (Int, Int, Int) {
  (vessel, container, goods) = numbers
  match tag {
    some(:vessel) => (vessel + 1, 0, goods)
    some(:container) => (vessel, container + 1, 0)
    some(:goods) => (vessel, container, goods + 1)
    else => numbers
  }
}

spec fn has(tags: [Tag?], at: Int, tag: Tag) -> Bool { 0 <= at < tags.size and tags[at] == tag }

// Each of the rest takes all that it can from `at`, and returns where it stopped. It returns none
// if a required segment isn't there.

spec fn after_message(tags: [Tag?]) -> Int? {
  var at = try after_one(tags, 0, :opening)
  at = try after_one(tags, at, :date)
  at = after_many(tags, at, :party)
  if not has(tags, at, :vessel) { return none }
  at = try after_vessels(tags, at)
  at = after_optional(tags, at, :note)
  after_one(tags, at, :closing)
}

spec fn after_vessels(tags: [Tag?], from: Int) -> Int? {
  decreases tags.size - from

  var at = after_one(tags, from, :vessel) else return from
  at = try after_one(tags, at, :loading)
  at = try after_one(tags, at, :discharge)
  at = after_many(tags, at, :reference)
  if not has(tags, at, :container) { return none }
  at = try after_containers(tags, at)
  at = after_optional(tags, at, :note)
  after_vessels(tags, at)
}

spec fn after_containers(tags: [Tag?], from: Int) -> Int? {
  decreases tags.size - from
  claim if result is some(end) { end >= from }

  var at = after_one(tags, from, :container) else return from
  at = after_many(tags, at, :seal)
  at = try after_goods(tags, at)
  at = try after_one(tags, at, :weight)
  at = after_optional(tags, at, :note)
  after_containers(tags, at)
}

spec fn after_goods(tags: [Tag?], from: Int) -> Int? {
  decreases tags.size - from
  claim if result is some(end) { end >= from }

  var at = after_one(tags, from, :goods) else return from
  at = try after_one(tags, at, :weight)
  at = after_many(tags, at, :hazard)
  at = after_many(tags, at, :reference)
  at = after_optional(tags, at, :note)
  after_goods(tags, at)
}

spec fn after_one(tags: [Tag?], at: Int, tag: Tag) -> Int? {
  if has(tags, at, tag) { at + 1 } else { none }
}

spec fn after_optional(tags: [Tag?], at: Int, tag: Tag) -> Int { after_one(tags, at, tag) else at }

spec fn after_many(tags: [Tag?], at: Int, tag: Tag) -> Int {
  decreases tags.size - at
  claim result >= at

  if has(tags, at, tag) { after_many(tags, at + 1, tag) } else { at }
}
