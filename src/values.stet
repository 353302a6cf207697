// Reads one component of a value that `--values` checks. Each comes without its escape characters.

must only panic explicitly

import time
import ./rules

pub type Digit = Int where 0 <= it <= 9

pub const container_size = 11
pub type ContainerNumber = [u8; container_size]

// Weights count in 10^-11 KG, which makes a thousandth of any unit a whole number. An Int would
// overflow at 93,000 T.
pub type Weight = i128

const kilogram = 100_000_000_000
const max_weight = 100_000 * kilogram

pub table Unit | code: Str | thousandth: Int {
  kilograms    | "KG"      | 100_000_000
  tonnes       | "T"       | 100_000_000_000
  pounds       | "LB"      | 45_359_237
}

pub fn is_date(text: [u8]) -> Bool {
  claim result == rules.is_date(text)

  if text.size != 8 { return false }
  year = text[..4].parse_digits(10) else return false
  month = text[4..6].parse_digits(10) else return false
  day = text[6..].parse_digits(10) else return false
  2000 <= year <= 2999 and time.Date.of(year, month, day) is not none
}

pub fn is_port(text: [u8]) -> Bool {
  claim result == rules.is_port(text)

  text.size == 5
    and text[..2].all(byte => byte is 'A'..='Z')
    and text[2..].all(byte => byte is 'A'..='Z' | '2'..='9')
}

// The digit that a vessel's number should end with, or none if it doesn't have the form of one.
pub fn vessel_check_digit(text: [u8]) -> Digit? {
  claim result == rules.vessel_digit(text)

  if text.size != 7 or not text.all(byte => byte.is_digit()) { return none }

  var sum = 0
  for at in 0..6 { sum += (7 - at) * worth(text[at]) }
  sum % 10
}

// The digit that a container's number should end with, or none if it doesn't have the form of one.
pub fn container_check_digit(text: [u8]) -> Digit? {
  claim result == rules.container_digit(text)

  has_form = text.size == container_size
    and text[..3].all(byte => byte is 'A'..='Z')
    and text[3] is 'U' | 'J' | 'Z'
    and text[4..].all(byte => byte.is_digit())
  if not has_form { return none }

  var sum = 0
  for at in 0..10 { sum += worth(text[at]) * (1 << at) }
  sum % 11 % 10
}

// What a digit or a capital counts for. The letters go up from 10, and skip 11, 22 and 33.
fn worth(byte: u8) -> Int {
  require byte is '0'..='9' | 'A'..='Z'
  claim result == rules.worth(byte) and 0 <= result <= 38

  if byte.is_digit() { return Int(byte - '0') }
  unskipped = 10 + Int(byte - 'A')
  unskipped + (unskipped - 1) / 10
}

// Reads a weight's amount, as thousandths of its unit.
pub fn read_amount(text: [u8]) -> Int? {
  claim result == rules.thousandths(text)

  (whole, fraction) = text.cut('.')
  if whole.size > 6 { return none }
  thousandths = 1000 * try whole.parse_digits(10)

  places = fraction else return thousandths
  if not (1 <= places.size <= 3) { return none }
  thousandths + [100, 10, 1][places.size - 1] * try places.parse_digits(10)
}

pub fn read_unit(text: [u8]) -> Unit? {
  for unit in Unit.all {
    if text == unit.code.bytes { return unit }
  }

  none
}

pub fn weight_of(thousandths: Int, unit: Unit) -> Weight { i128(thousandths) * unit.thousandth }

pub fn is_in_range(weight: Weight) -> Bool { 0 < weight <= max_weight }

pub fn kilograms_rounded_up(weight: Weight) -> i128 {
  claim rules.kilograms(result - 1) < weight <= rules.kilograms(result)

  weight / kilogram + Int(weight % kilogram > 0)
}
