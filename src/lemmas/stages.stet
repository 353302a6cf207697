// The format again, a tag at a time, which is how the checker meets it. This only links the proofs.

part of format

// What the latest segment was. These are in the order of the rows in grammar.stet.
pub type Stage =
  | opening
  | date
  | party
  | vessel
  | loading
  | discharge
  | vessel_reference
  | container
  | seal
  | goods
  | net_weight
  | hazard
  | goods_reference
  | goods_note
  | gross_weight
  | container_note
  | vessel_note
  | message_note
  | closing

pub spec fn Stage.next(self, tag: Tag?) -> Stage? {
  match (self, try tag) {
    (:opening, :date) => :date
    (:date | :party, :party) => :party
    (:date | :party | :gross_weight | :container_note | :vessel_note, :vessel) => :vessel
    (:vessel, :loading) => :loading
    (:loading, :discharge) => :discharge
    (:discharge | :vessel_reference, :reference) => :vessel_reference
    (:discharge | :vessel_reference | :gross_weight | :container_note, :container) => :container
    (:container | :seal, :seal) => :seal
    (:container | :seal | :net_weight | :hazard | :goods_reference | :goods_note, :goods) => :goods
    (:goods, :weight) => :net_weight
    (:net_weight | :hazard, :hazard) => :hazard
    (:net_weight | :hazard | :goods_reference, :reference) => :goods_reference
    (:net_weight | :hazard | :goods_reference, :note) => :goods_note
    (:container | :seal | :net_weight | :hazard | :goods_reference | :goods_note, :weight) =>
      :gross_weight
    (:gross_weight, :note) => :container_note
    (:container_note, :note) => :vessel_note
    (:vessel_note, :note) => :message_note
    (:gross_weight | :container_note | :vessel_note | :message_note, :closing) => :closing
    else => none
  }
}

// The stage that these tags lead to, or none if one of them can't come where it does.
pub spec fn stage_of(tags: [Tag?]) -> Stage? {
  last = try tags.last()
  if tags.size == 1 {
    return if last == :opening { :opening } else { none }
  }

  (try stage_of(tags[..tags.size - 1])).next(last)
}

pub proof fn closing_is_in_order(tags: [Tag?]) {
  claim (stage_of(tags) == :closing) == is_in_order(tags)

  if tags.size > 0 { stages_follow_order(tags, tags.size) }
}

proof fn stages_follow_order(tags: [Tag?], at: Int) {
  require 1 <= at <= tags.size
  decreases at
  claim is_in_order(tags) == (stage_of(tags[..at]) is some(stage) and can_finish(stage, tags, at))

  if at > 1 {
    stages_follow_order(tags, at - 1)
    if stage_of(tags[..at - 1]) is some(stage) { finishing_takes_a_step(stage, tags, at - 1) }
  }
}

proof fn finishing_takes_a_step(stage: Stage, tags: [Tag?], at: Int) {
  require 0 <= at < tags.size
  claim can_finish(stage, tags, at)
    == (stage.next(tags[at]) is some(next) and can_finish(next, tags, at + 1))

  cases stage
}

// Whether the tags from `at` are what `after_message` has left to take at this stage.
spec fn can_finish(stage: Stage, tags: [Tag?], at: Int) -> Bool {
  match stage {
    :opening => has(tags, at, :date) and from_parties(tags, at + 1)
    :date | :party => from_parties(tags, at)
    :vessel => has(tags, at, :loading)
      and has(tags, at + 1, :discharge)
      and from_vessel_references(tags, at + 2)
    :loading => has(tags, at, :discharge) and from_vessel_references(tags, at + 1)
    :discharge | :vessel_reference => from_vessel_references(tags, at)
    :container | :seal => from_goods(tags, after_many(tags, at, :seal))
    :goods =>
      has(tags, at, :weight) and from_goods_references(tags, after_many(tags, at + 1, :hazard))
    :net_weight | :hazard => from_goods_references(tags, after_many(tags, at, :hazard))
    :goods_reference => from_goods_references(tags, at)
    :goods_note => from_goods(tags, at)
    :gross_weight => from_containers(tags, after_optional(tags, at, :note))
    :container_note => from_containers(tags, at)
    :vessel_note => from_vessels(tags, at)
    :message_note => has(tags, at, :closing) and at + 1 == tags.size
    :closing => at == tags.size
  }
}

spec fn from_parties(tags: [Tag?], from: Int) -> Bool {
  at = after_many(tags, from, :party)
  has(tags, at, :vessel) and from_vessels(tags, at)
}

spec fn from_vessels(tags: [Tag?], from: Int) -> Bool {
  at = after_vessels(tags, from) else return false
  after_one(tags, after_optional(tags, at, :note), :closing) == tags.size
}

spec fn from_vessel_references(tags: [Tag?], from: Int) -> Bool {
  at = after_many(tags, from, :reference)
  has(tags, at, :container) and from_containers(tags, at)
}

spec fn from_containers(tags: [Tag?], from: Int) -> Bool {
  at = after_containers(tags, from) else return false
  from_vessels(tags, after_optional(tags, at, :note))
}

spec fn from_goods(tags: [Tag?], from: Int) -> Bool {
  at = after_goods(tags, from) else return false
  has(tags, at, :weight) and from_containers(tags, after_optional(tags, at + 1, :note))
}

spec fn from_goods_references(tags: [Tag?], from: Int) -> Bool {
  from_goods(tags, after_optional(tags, after_many(tags, from, :reference), :note))
}

pub proof fn order_has_required(tags: [Tag?]) {
  require is_in_order(tags)
  claim has_required(tags)

  prove every at in 0..tags.size { has_its_parts(tags, at) } by { loop_has_its_parts(tags, at) }
}

proof fn loop_has_its_parts(tags: [Tag?], at: Int) {
  require is_in_order(tags), 0 <= at < tags.size
  claim has_its_parts(tags, at)

  stages_follow_order(tags, at + 1)
  if has(tags, at, :vessel) { container_comes(tags, at + 3) }

  if has(tags, at, :container) { gross_weight_comes(:container, tags, at + 1) }
}

proof fn container_comes(tags: [Tag?], at: Int) {
  require has(tags, after_many(tags, at, :reference), :container)
  decreases tags.size - at
  claim has_container(tags, at)

  if has(tags, at, :reference) { container_comes(tags, at + 1) }
}

proof fn gross_weight_comes(stage: Stage, tags: [Tag?], at: Int) {
  require stage is :container | :seal | :goods | :net_weight | :hazard | :goods_reference
    | :goods_note
  require at >= 0, can_finish(stage, tags, at), has(tags, at - 1, :goods) == (stage == :goods)
  decreases tags.size - at
  claim has_gross_weight(tags, at)

  if stage.next(tags[at]) is some(next) and next != :gross_weight {
    gross_weight_comes(next, tags, at + 1)
  }
}
