// Judges one message. All that it's told of other messages is whether it repeats one.

must only panic explicitly

import ./contents { Value }
import ./faults { Fault, Spot }
import ./format
import ./grammar { Loop, Place, Walk }
import ./ledger { Ledger, entry_of, spelled }
import ./rules { Entry }
import ./segments { Segment }
import ./syntax { Syntax }
import ./tags { Tag, tag_count }
import ./values { ContainerNumber }

pub type Verdict = accepted(vessels: Int, containers: Int, goods: Int) | refused(Finding)

// A message's first fault. Segments count from 1, which is the opening one.
pub data Finding {
  fault: Fault,
  segment: Int,
  place: Place,
  container: ContainerNumber? = none,  // with `--values`, the one that `place` names
}

pub type Message {
  pub readonly reference: Value? = none,  // none if its opening segment is missing or damaged
  walk: Walk,
  ledger: Ledger?,             // none without `--values`
  is_slow: [Bool; tag_count],  // for each tag, whether the fast path has to leave it
  pub readonly segment_count: Int = 1,
  finding: Finding? = none,
  has_matching_end: Bool = false,  // whether it got to an END with the right count and reference
  pub readonly is_repeat: ProofOnly<Bool>,
  // of all its segments so far, with none for a faulty one
  pub readonly tags: ProofOnly<List<Tag?>>,
  // with `--values`, all the values so far that it checks, even those after a fault
  pub readonly entries: ProofOnly<List<Entry>> = proof_only([]),
}
  claim @is_slow == if @checks_values() { slow_with_values } else { slow_without_values }

  // A new message is up to date, so every message is. One with no fault has therefore left out no
  // required segment so far.
  claim every pub method {
    if (old self).is_up_to_date() { @is_up_to_date() }
  }
  claim every method {
    @reference == old @reference
      and @is_repeat == old @is_repeat
      and @checks_values() == (old self).checks_values()
  }

pub spec fn Message.checks_values(self) -> Bool { @ledger is not none }

// Its entries, once this segment has been added.
pub spec fn Message.entries_with(self, segment: Segment) -> [Entry] {
  if not (@checks_values() and rules.has_value(segment.tag)) { return @entries }
  @entries + [entry_of(segment, is_net: @tags.last() == some(:goods))]
}

// Whether this segment, after those so far, makes a sound message: one that follows the format, has
// no faulty segment, and ends with the number of its segments and the reference that it began with.
// With `--values`, its values meet the rules too.
pub spec fn Message.is_sound_with(self, last: Segment) -> Bool {
  format.is_in_order(@tags + [tag_if_faultless(last)])
    and last.closing_count() == @tags.size + 1
    and @reference is some(reference)
    and reference.bytes() == last.reference().bytes()
    and (not @checks_values() or rules.are_met(@entries))
}

pub spec fn tag_if_faultless(segment: Segment) -> Tag? {
  if segment.cut_or_byte_fault() is none { segment.tag } else { none }
}

// Whether the fields that the program keeps agree with the segments so far.
pub spec fn Message.is_up_to_date(self) -> Bool {
  stage = format.stage_of(@tags)
  @segment_count == @tags.size > 0
    and if @finding is none {
      stage == @walk.stage()
        and not @is_repeat
        and @has_matching_end == (stage == :closing)
        and @walk.total(:vessel) == @tags.count_of(:vessel)
        and @walk.total(:container) == @tags.count_of(:container)
        and @walk.total(:goods) == @tags.count_of(:goods)
        and @walk.latest_numbers() == format.latest_numbers(@tags)
        and if @ledger is some(ledger) {
          rules.are_met(@entries) and ledger.agrees_with(@entries)
        } else {
          true
        }
    } else {
      stage is none | some(:closing)
        or @is_repeat
        or (@checks_values() and not rules.are_met(@entries))
    }
}

const slow_with_values = slow_tags(true)
const slow_without_values = slow_tags(false)

fn slow_tags(checks_values: Bool) -> [Bool; tag_count] {
  var is_slow = [false; tag_count]
  for tag in Tag.all {
    is_slow[Int(tag)] =
      tag.element_count is not none or (checks_values and tag.component_count is not none)
  }

  is_slow
}

// Starts a message with its first segment, which ought to be an opening one.
pub fn Message.new(first: Segment, checks_values: Bool, is_repeat: Bool = false) -> Message {
  claim not result.has_matching_end and result.segment_count == 1
  claim result.is_up_to_date() and result.tags == [tag_if_faultless(first)]
  claim result.checks_values() == checks_values and result.entries.is_empty()
  claim result.reference
    == if tag_if_faultless(first) == :opening { first.reference() } else { none }
  claim result.is_repeat == is_repeat
  claim result.finding?.fault == opening_fault(first, is_repeat)
  claim if result.finding is some(finding) { finding.segment == 1 }

  var message = Message {
    reference: reference_in(first),
    walk: Walk(),
    ledger: if checks_values { Ledger() } else { none },
    is_slow: if checks_values { slow_with_values } else { slow_without_values },
    is_repeat: proof_only(is_repeat),
    tags: proof_only([tag_if_faultless(first)]),
  }

  if opening_fault(first, is_repeat) is some(fault) { message.refuse(fault) }
  message
}

inline fn reference_in(first: Segment) -> Value? {
  if first.tag == :opening and first.cut_or_byte_fault() is none { first.reference() } else { none }
}

// Judges a message's first segment.
inline fn opening_fault(first: Segment, is_repeat: Bool) -> Fault? {
  // Any other tag is out of place here, which comes before whatever else is wrong with its segment.
  claim if first.tag is some(tag) and tag != :opening {
    result == first.fault_at_start(:missing_segment(:opening))
  }

  // A repeat is refused at its reference, unless its MSG has a fault of its own.
  claim if first.tag == :opening and is_repeat {
    if first.cut_or_byte_fault() is some(own) {
      result == own
    } else {
      spot = Spot { byte: first.reference().start, element: 1, component: 1 }
      result == Fault { problem: :repeated_reference, spot }
    }
  }

  // A segment that's cut short before it has a tag might have been an MSG.
  if first.tag != :opening and (first.tag is not none or first.is_complete) {
    return first.fault_at_start(:missing_segment(:opening))
  }

  if first.cut_or_byte_fault() is some(fault) { return fault }
  if not is_repeat { return none }
  Fault { problem: :repeated_reference, spot: Spot { byte: first.reference().start, element: 1 } }
}

// Adds any segment after the first, up to and including the closing one.
pub fn Message.add(edit self, segment: Segment) {
  // These three only record the segment, for the rules below.
  claim @segment_count == old @segment_count + 1
  claim @tags == old @tags + [tag_if_faultless(segment)]
  claim @entries == (old self).entries_with(segment)

  // A sound message is accepted unless it's a repeat, and no other is.
  claim if (old self).is_up_to_date() {
    @is_accepted() == ((old self).is_sound_with(segment) and not @is_repeat)
  } by {
    format.closing_is_in_order(@tags)
  }

  // No message is accepted without its date, a vessel, each vessel's ports and a container, each
  // container's weight, and the weight of all its goods.
  claim if (old self).is_up_to_date() and @is_accepted() { format.has_required(@tags) } by {
    format.order_has_required(@tags)
  }

  // With `--values`, no container is accepted that weighs less than its goods.
  claim if (old self).is_up_to_date() and @checks_values() and @is_accepted() {
    not rules.has_light_container(@entries)
  } by {
    rules.no_container_is_light(@entries)
  }

  // Nothing undoes a refusal.
  claim if old @finding is not none { @finding == old @finding }

  // A fault in a segment whose tag may come next is placed in that segment's own loop.
  spec with_tag = old @tags + [segment.tag]
  claim if (old self).is_up_to_date() and old @finding is none and @finding is some(finding) {
    finding.segment == with_tag.size
      and (format.stage_of(with_tag) is none or finding.place.is_of_last(with_tag))
  }

  // It names the container that it's in, unless it's in the CON that opens it.
  claim if (old self).is_up_to_date() and old @finding is none and @finding is some(finding) {
    if segment.tag == :container and format.stage_of(with_tag) is not none {
      finding.container is none
    } else {
      (old self).names_container(finding)
    }
  }

  // This is the count in rule 2 of NOTES.md. The claim on sound messages doesn't cover it, since
  // that says nothing of `has_matching_end` in a message that has a fault.
  claim if @has_matching_end and not old @has_matching_end {
    segment.tag == :closing and segment.is_complete and segment.closing_count() == @segment_count
  }

  @entries = proof_only(@entries_with(segment))
  @tags = proof_only(@tags + [tag_if_faultless(segment)])
  @segment_count += 1
  if @finding is not none { return }

  if segment.tag is some(tag) {
    if not @follow(tag, segment.start) { return }
  } else if segment.is_complete {
    return @refuse(segment.fault_at_start(:unknown_tag))
  }

  // The walk now stands where this segment's tag has taken it.
  prove if (old self).is_up_to_date() and segment.tag is not none {
    format.stage_of(with_tag) == @walk.stage()
      and format.latest_numbers(with_tag) == @walk.latest_numbers()
  }

  if @fault_in(segment) is some(fault) { return @refuse(fault) }
  if segment.tag != :closing { return }
  if @closing_fault(segment) is some(fault) { @refuse(fault) } else { @has_matching_end = true }
}

// The fast path, which does what `add` would for a run of whole, clean segments that have no value
// to check. `bytes` starts between segments, at this offset. Returns how many bytes it took.
pub simd fn Message.add_run(edit self, bytes: [u8], offset: Size, separators: Syntax) -> Size {
  claim same as Message.plain_add_run
  claim result <= bytes.size
  claim if segments.read_tag(bytes, separators) == :closing { result == 0 and self == old self }
  claim @has_matching_end == old @has_matching_end
  claim if old @finding is not none { @finding == old @finding }

  var at: Size = 0
  loop {
    while at < bytes.size and syntax.is_blank(bytes[at]) {
      invariant if segments.read_tag(bytes, separators) == :closing { at == 0 }

      at += 1
    }

    at = @add_clean(bytes, at, offset, separators) else return at
  }
}

// Adds the segment at `at` and returns its end, unless it needs the slow path.
inline fn Message.add_clean(
  edit self,
  bytes: [u8],
  at: Size,
  offset: Size,
  separators: Syntax,
) -> Size? {
  require at <= bytes.size
  claim same as Message.plain_add_clean
  claim if (old self).is_up_to_date() { @is_up_to_date() }

  tag = try segments.read_tag(bytes[at..], separators)
  if @is_slow[Int(tag)] { return none }
  end = try segments.find_clean_end(bytes, at, separators)
  proof segments.earlier_bytes_are_ignored(bytes, at, 0, separators)

  @tags = proof_only(@tags + [tag])
  @segment_count += 1
  if @finding is none { _ = @follow(tag, faults.offset_after(offset, at)) }
  end
}

// Refuses the message because its closing segment should have come at this offset, and didn't.
pub fn Message.interrupt(edit self, offset: Size) {
  claim @finding is not none
  claim if (old self).is_up_to_date() and old @finding is none and @finding is some(finding) {
    (old self).names_container(finding)
  }

  @tags = proof_only(@tags + [none])
  @segment_count += 1
  @refuse(Fault { problem: :missing_segment(:closing), spot: Spot { byte: offset } })
}

// Whether it has the latest CON's number if it's in a container with `--values`, and otherwise
// none.
spec fn Message.names_container(self, finding: Finding) -> Bool {
  if @checks_values() and finding.place.innermost is :container | :goods {
    spelled(finding.container) == rules.latest(@entries, :container)
  } else {
    finding.container is none
  }
}

pub spec fn Message.is_accepted(self) -> Bool { @has_matching_end and @finding is none }

pub fn Message.has_verdict(self) -> Bool { @has_matching_end or @finding is not none }

pub fn Message.verdict(self) -> Verdict {
  require @has_verdict()
  claim (result is :accepted(_, _, _)) == @is_accepted()
  claim if @is_up_to_date() and result is :accepted(vessels, containers, goods) {
    vessels == @tags.count_of(:vessel)
      and containers == @tags.count_of(:container)
      and goods == @tags.count_of(:goods)
  }

  if @finding is some(finding) { return :refused(finding) }
  :accepted(@walk.total(:vessel), @walk.total(:container), @walk.total(:goods))
}

// Gives the latest segment to a loop, or else refuses the message and returns false.
inline fn Message.follow(edit self, tag: Tag, start: Size) -> Bool {
  spot = Spot { byte: start }
  refusal = @walk.step(tag) else return true
  match refusal {
    :misplaced => @refuse(Fault { problem: :misplaced_segment(tag), spot })
    :missing(due, owner) => @refuse_in(owner, Fault { problem: :missing_segment(due), spot })
  }

  false
}

// The first fault in a segment that the walk has just taken, or in one that's cut short with no
// tag.
inline fn Message.fault_in(edit self, segment: Segment) -> Fault? {
  if edit @ledger is some(ledger) {
    ledger.add(segment, @walk.innermost())
  } else {
    segment.cut_or_byte_fault()
  }
}

fn Message.closing_fault(self, closing: Segment) -> Fault? {
  if closing.count_fault(@segment_count) is some(fault) { return fault }

  repeated = closing.reference()
  if @reference is some(reference) and reference.bytes() == repeated.bytes() { return none }
  Fault { problem: :wrong_reference, spot: Spot { byte: repeated.start, element: 2 } }
}

fn Message.refuse(edit self, fault: Fault) { @refuse_in(@walk.innermost(), fault) }

fn Message.refuse_in(edit self, owner: Loop, fault: Fault) {
  if @finding is none {
    container = if owner is :container | :goods { @ledger?.container } else { none }
    @finding = Finding { fault, segment: @segment_count, place: @walk.place(owner), container }
  }
}

// What the fast path is proved to match. The program never runs these two.
fn Message.plain_add_run(edit self, bytes: [u8], offset: Size, separators: Syntax) -> Size {
  var at: Size = 0
  loop {
    while at < bytes.size and syntax.is_blank(bytes[at]) { at += 1 }
    at = @plain_add_clean(bytes, at, offset, separators) else return at
  }
}

// Scans a segment a byte at a time and passes it to `add`, as the slow path does. It asks the
// vector code only whether to go on, since it's always right to leave a segment to the slow path.
fn Message.plain_add_clean(
  edit self,
  bytes: [u8],
  at: Size,
  offset: Size,
  separators: Syntax,
) -> Size? {
  require at <= bytes.size

  (segment, size) = segments.scan_whole(bytes[at..], faults.offset_after(offset, at), separators)
  if segment.tag is none | some(:opening | :closing | :fin) { return none }
  if @ledger is not none and segment.tag?.component_count is not none { return none }
  if segments.find_clean_end(bytes, at, separators) is none { return none }

  @add(segment)
  at + size
}
