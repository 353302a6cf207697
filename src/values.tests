test "a date is a real one, in the years 2000 to 2999" {
  for date in "20000101 20000229 20280229 24000229 20270430 29991231".words() {
    expect is_date(date)
  }

  for date in "19991231 30000101 21000229 20270229 20270431 20271301 20270001 20270100".words() {
    expect not is_date(date)
  }

  expect not is_date(each("", "2027011", "202701011", "2027-1-1", "2027+1+1", "2027 1 1"))
}

test "a port has two letters, and three letters or digits from 2 to 9" {
  expect is_port(each("MAPTM", "USNY2", "AZ9A2"))
  expect not is_port(
    each("", "MAPT", "MAPTMA", "M2PTM", "ESAL1", "ES0LG", "maptm", "MA@TM", "M[PTM")
  )
}

test vessel_check_digit {
  "9321483"  => 3
  "9321484"  => 3
  "9074729"  => 9
  "0000000"  => 0
  "932148"   => none
  "93214833" => none
  "932148A"  => none
}

test container_check_digit {
  "CSQU3054383"  => 3
  "CSQU3045383"  => 1
  "ATLU0000050"  => 0  // the remainder is 10
  "CSQA3054383"  => none
  "C5QU3054383"  => none
  "csqU3054383"  => none
  "CSQU305438X"  => none
  "CSQU305438"   => none
  "CSQU30543833" => none
}

test "the letters count up from 10, and skip 11, 22 and 33" {
  expect "ABKLUVZ".bytes.map(letter => worth(letter)) == [10, 12, 21, 23, 32, 34, 38]
}

test "an amount has one to six digits, and up to three places" {
  (text, thousandths) =
    each(("7", 7000), ("0.5", 500), ("1.05", 1050), ("000000.001", 1), ("999999.999", 999_999_999))
  expect read_amount(text) == thousandths
}

test "an amount with a sign, a bare point, other bytes or too many digits is refused" {
  text = each("", ".", ".5", "5.", "0000001", "1.0000", "1.2.3", "-1", "+1", "1.-1", "1,5", "1e3")
  expect read_amount(text) is none
}

test "a unit is KG, T or LB" {
  expect ["KG", "T", "LB"].map(code => read_unit(code)) == [:kilograms, :tonnes, :pounds]
  expect read_unit(each("", "kg", "K", "TT", "LBS")) is none
}

test "weights are exact" {
  expect weight_of(100_000_000, :pounds) == weight_of(45_359_237, :kilograms)
  expect weight_of(1, :tonnes) == weight_of(1000, :kilograms)
  expect kilograms_rounded_up(weight_of(1, :pounds)) == 1
  expect kilograms_rounded_up(weight_of(999_999_999, :tonnes)) == 999_999_999
}

test "a weight is over zero, and at most 100 T" {
  expect is_in_range(weight_of(1, :pounds)) and not is_in_range(weight_of(0, :tonnes))
  expect is_in_range(weight_of(100_000, :tonnes)) and is_in_range(weight_of(220_462_262, :pounds))
  expect not is_in_range(weight_of(100_000_001, :kilograms))
  expect not is_in_range(weight_of(220_462_263, :pounds))
}
