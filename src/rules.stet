// The rules for values, as README.md gives them. This is only for claims, and shares nothing with
// values.stet or ledger.stet, so a change to a rule has to be made in both.

part lemmas/weights

import ./tags { Tag }

// The value of one segment that has one to check.
pub spec data Entry {
  tag: Tag?,
  is_net: Bool,  // whether it comes just after a GDS
  first: List<u8>,
  second: List<u8>,
  has_more: Bool,  // whether it has a component too many
}

pub spec fn has_value(tag: Tag?) -> Bool {
  tag is some(:date | :vessel | :loading | :discharge | :container | :weight)
}

// Whether all of a message's values meet the rules.
pub spec fn are_met(entries: [Entry]) -> Bool {
  last = entries.last() else return true
  earlier = entries[..entries.size - 1]
  are_met(earlier) and is_met(last, latest(earlier, :loading), net_so_far(earlier))
}

// Whether one value does, given its vessel's port of loading and the goods in its container.
pub spec fn is_met(entry: Entry, loading: [u8], net: Int) -> Bool {
  text = entry.first
  not entry.has_more and match entry.tag {
    some(:date) => is_date(text)
    some(:vessel) => vessel_digit(text) is some(digit) and text[6] == 48 + digit
    some(:loading) => is_port(text)
    some(:discharge) => is_port(text) and text != loading
    some(:container) => container_digit(text) is some(digit) and text[10] == 48 + digit
    else => 0 < entry.weight() <= kilograms(100_000) and (entry.is_net or entry.weight() >= net)
  }
}

// The last value with this tag, or nothing if there's none.
pub spec fn latest(entries: [Entry], tag: Tag) -> [u8] {
  last = entries.last() else return []
  if last.tag == tag { last.first } else { latest(entries[..entries.size - 1], tag) }
}

// What the goods since the last CON weigh.
pub spec fn net_so_far(entries: [Entry]) -> Int {
  last = entries.last() else return 0
  if last.tag == :container { 0 } else { net_so_far(entries[..entries.size - 1]) + last.net() }
}

// A malformed weight counts as 0, which is out of range.
pub spec fn Entry.weight(self) -> Int { weight(@first, @second) else 0 }

pub spec fn Entry.net(self) -> Int {
  if @tag == :weight and @is_net { @weight() } else { 0 }
}

// The harm that must never happen: a gross weight is under the net weights between it and its CON.
pub spec fn has_light_container(entries: [Entry]) -> Bool {
  any from in 0..entries.size {
    any to in from + 1..entries.size {
      is_one_container(entries, from, to)
        and entries[to].tag == :weight
        and not entries[to].is_net
        and entries[to].weight() < entries[from..to].sum(entry => entry.net())
    }
  }
}

spec fn is_one_container(entries: [Entry], from: Int, to: Int) -> Bool {
  require 0 <= from < to <= entries.size

  entries[from].tag == :container and every at in from + 1..to { entries[at].tag != :container }
}

pub spec fn is_date(text: [u8]) -> Bool {
  if text.size != 8 or not are_digits(text) { return false }
  (year, month, day) = (number(text[..4]), number(text[4..6]), number(text[6..]))
  is_leap = year % 4 == 0 and (year % 100 != 0 or year % 400 == 0)
  days = if month == 2 { 28 + Int(is_leap) } else if month is 4 | 6 | 9 | 11 { 30 } else { 31 }
  2000 <= year <= 2999 and 1 <= month <= 12 and 1 <= day <= days
}

pub spec fn is_port(text: [u8]) -> Bool {
  text.size == 5 and every at in 0..5 {
    'A' <= text[at] <= 'Z' or (at >= 2 and '2' <= text[at] <= '9')
  }
}

// Each of these two is none if the number doesn't have the right form.
pub spec fn vessel_digit(text: [u8]) -> Int? {
  if text.size != 7 or not are_digits(text) { return none }
  (
    7 * worth(text[0]) + 6 * worth(text[1]) + 5 * worth(text[2]) + 4 * worth(text[3])
      + 3 * worth(text[4]) + 2 * worth(text[5])
  ) % 10
}

pub spec fn container_digit(text: [u8]) -> Int? {
  if text.size != 11 or not are_digits(text[4..]) or text[3] is not 'U' | 'J' | 'Z' { return none }
  if any at in 0..3 { text[at] is not 'A'..='Z' } { return none }
  remainder = (
    worth(text[0]) + 2 * worth(text[1]) + 4 * worth(text[2]) + 8 * worth(text[3])
      + 16 * worth(text[4]) + 32 * worth(text[5]) + 64 * worth(text[6]) + 128 * worth(text[7])
      + 256 * worth(text[8]) + 512 * worth(text[9])
  ) % 11
  if remainder == 10 { 0 } else { remainder }
}

pub spec fn worth(byte: u8) -> Int {
  if byte <= '9' { return Int(byte) - 48 }
  Int(byte) - 55 + Int(byte >= 'B') + Int(byte >= 'L') + Int(byte >= 'V')
}

// An amount, times 1000.
pub spec fn thousandths(text: [u8]) -> Int? {
  point = text.find_where(byte => byte == '.') else text.size
  if not (1 <= point <= 6 and are_digits(text[..point])) { return none }
  if point == text.size { return 1000 * number(text) }

  places = text[point + 1..]
  if not (1 <= places.size <= 3 and are_digits(places)) { return none }
  1000 * number(text[..point]) + match places.size {
    1 => 100 * number(places)
    2 => 10 * number(places)
    else => number(places)
  }
}

// A weight in 10^-11 KG, or none if its amount or its unit isn't as it should be.
pub spec fn weight(amount: [u8], unit: [u8]) -> Int? {
  count = try thousandths(amount)
  if unit == "KG".bytes { return count * 100_000_000 }
  if unit == "T".bytes { return 1000 * count * 100_000_000 }
  if unit == "LB".bytes { count * 45_359_237 } else { none }
}

pub spec fn kilograms(count: Int) -> Int { count * 100_000_000_000 }

spec fn are_digits(text: [u8]) -> Bool {
  every byte in text { '0' <= byte <= '9' }
}

spec fn number(digits: [u8]) -> Int { value_of_digits(digits, 10) }
