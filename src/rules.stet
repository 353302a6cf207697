// The rules for values, as README.md gives them. This is only for claims, and shares nothing with
// values.stet or ledger.stet, so a change to a rule has to be made in both.

pub spec fn is_date(text: [u8]) -> Bool {
  if text.size != 8 or not are_digits(text) { return false }
  (year, month, day) = (number(text[..4]), number(text[4..6]), number(text[6..]))
  is_leap = year % 4 == 0 and (year % 100 != 0 or year % 400 == 0)
  days = if month == 2 { 28 + Int(is_leap) } else if month is 4 | 6 | 9 | 11 { 30 } else { 31 }
  2000 <= year <= 2999 and 1 <= month <= 12 and 1 <= day <= days
}

pub spec fn is_port(text: [u8]) -> Bool {
  text.size == 5 and every at in 0..5 {
    'A' <= text[at] <= 'Z' or (at >= 2 and '2' <= text[at] <= '9')
  }
}

// Each of these two is none if the number doesn't have the right form.
pub spec fn vessel_digit(text: [u8]) -> Int? {
  if text.size != 7 or not are_digits(text) { return none }
  (
    7 * worth(text[0]) + 6 * worth(text[1]) + 5 * worth(text[2]) + 4 * worth(text[3])
      + 3 * worth(text[4]) + 2 * worth(text[5])
  ) % 10
}

pub spec fn container_digit(text: [u8]) -> Int? {
  if text.size != 11 or not are_digits(text[4..]) or text[3] is not 'U' | 'J' | 'Z' { return none }
  if any at in 0..3 { text[at] is not 'A'..='Z' } { return none }
  remainder = (
    worth(text[0]) + 2 * worth(text[1]) + 4 * worth(text[2]) + 8 * worth(text[3])
      + 16 * worth(text[4]) + 32 * worth(text[5]) + 64 * worth(text[6]) + 128 * worth(text[7])
      + 256 * worth(text[8]) + 512 * worth(text[9])
  ) % 11
  if remainder == 10 { 0 } else { remainder }
}

pub spec fn worth(byte: u8) -> Int {
  if byte <= '9' { return Int(byte) - 48 }
  Int(byte) - 55 + Int(byte >= 'B') + Int(byte >= 'L') + Int(byte >= 'V')
}

// An amount, times 1000.
pub spec fn thousandths(text: [u8]) -> Int? {
  point = text.find_where(byte => byte == '.') else text.size
  if not (1 <= point <= 6 and are_digits(text[..point])) { return none }
  if point == text.size { return 1000 * number(text) }

  places = text[point + 1..]
  if not (1 <= places.size <= 3 and are_digits(places)) { return none }
  1000 * number(text[..point]) + match places.size {
    1 => 100 * number(places)
    2 => 10 * number(places)
    else => number(places)
  }
}

// A weight in 10^-11 KG, or none if its amount or its unit isn't as it should be.
pub spec fn weight(amount: [u8], unit: [u8]) -> Int? {
  count = try thousandths(amount)
  if unit == "KG".bytes { return count * 100_000_000 }
  if unit == "T".bytes { return 1000 * count * 100_000_000 }
  if unit == "LB".bytes { count * 45_359_237 } else { none }
}

pub spec fn kilograms(count: Int) -> Int { count * 100_000_000_000 }

spec fn are_digits(text: [u8]) -> Bool {
  every byte in text { '0' <= byte <= '9' }
}

spec fn number(digits: [u8]) -> Int { value_of_digits(digits, 10) }
