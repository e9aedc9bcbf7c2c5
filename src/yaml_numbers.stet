// Says which values with no quotes YAML takes for numbers or times, and not for strings.
//
// Reading and writing ask different questions on purpose. `is_float` is exact, since a cover that
// was taken for a number would be left behind by a rename. `could_be_number_or_time` errs toward
// yes, since a needless `./` does no harm. So `1.2.3` is read as a path, and written as `./1.2.3`.

import time { Date }
import ./byte_sets { digit }

const in_digits = ascii_set("0123456789_")
const sign = ascii_set("+-")
const in_number = ascii_set("0123456789+-_.:eE")
const in_time = ascii_set("0123456789+-.: TtZ")

// Returns true for a number with a point in it, in YAML 1.1 or 1.2.
pub fn is_float(value: [u8]) -> Bool {
  unsigned = without_sign(value)
  if unsigned.utf8() is some(".inf" | ".Inf" | ".INF") { return true }
  if value.utf8() is some(".nan" | ".NaN" | ".NAN") { return true }

  (whole, after) = unsigned.cut('.')
  rest = after else return false
  size = rest.skip(0, in_digits)
  (fraction, exponent) = (rest[..size], rest[size..])
  starts_well = (if whole.is_empty() { fraction } else { whole }).first() is some('0'..='9')
  if not starts_well or not (exponent.is_empty() or is_exponent(exponent)) { return false }
  if whole.skip(0, digit) == whole.size and not fraction.has('_') { return true }

  // Only 1.1 has `1_000.5` and `1:30.5`, and it's stricter about signs.
  (first, sixties) = whole.cut(':')
  first.skip(0, in_digits) == first.size
    and if sixties is some(parts) {
      exponent.is_empty()
        and parts.split(':').all(part => part is ['0'..='9'] | ['0'..='5', '0'..='9'])
    } else {
      exponent.get(1) is none | some('+' | '-') and not (whole.is_empty() and unsigned != value)
    }
}

fn is_exponent(text: [u8]) -> Bool {
  ['e' | 'E', ..] = text else return false
  digits = without_sign(text[1..])
  not digits.is_empty() and digits.skip(0, digit) == digits.size
}

fn without_sign(number: [u8]) -> [u8] {
  if number is ['+' | '-', ..] { number[1..] } else { number }
}

// Given a value with a point in it, returns true if some reader might not take it for a string.
pub fn could_be_number_or_time(value: Str) -> Bool {
  unsigned = value.trim_start_chars(sign)
  if unsigned.lower_ascii() is ".inf" | ".nan" { return true }
  unsigned.trim_prefix(".").get(0) is some(first)
    and first.is_digit()
    and (value.skip(0, in_number) == value.size
      or value.has(':') and value.skip(0, in_time) == value.size)
}

// Some readers give up on the whole text at a date such as 2027-31-01.
pub fn is_false_date(value: Str) -> Bool {
  value.bytes.map(byte => if byte.is_digit() { u8('0') } else { byte }) == "0000-00-00".bytes
    and Date.parse(value) is none
}
