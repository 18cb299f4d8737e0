// Finds the numbers that are written in digits.
//
// "1,234" may be a thousand and more, a little over one, or two cells of a CSV file. Guessing wrong
// would let a figure out, so this reports every reading.
import ./ascii { digits, is_digit_at }
import ./fractions
import ./number { Number }
import ./reading { Reading }
import ./words { scale_word_at }

const group_separators = ascii_set(",. '_")

// A Number is full after this many groups. Stopping there keeps a long row of cells from taking
// quadratic time.
const max_groups = 9

// Returns where the next run of digits starts, at `from` or after it.
pub fn next_start(text: [u8], from: Size) -> Size? {
  require from <= text.size
  claim if result is some(start) { from <= start and is_start(text, start) }
  claim every at in from..(result else text.size) { not is_start(text, at) }

  after_run = if is_digit_at(text, from - 1) { text.skip(from, digits) } else { from }
  after_run + try text[after_run..].find_in(digits)
}

pub spec fn is_start(text: [u8], at: Int) -> Bool {
  0 <= at < text.size and text[at].is_digit() and (at == 0 or not text[at - 1].is_digit())
}

// Returns the readings of the number whose first digit is at `start`. A long row of cells has
// too many to list at once. `text` is in lower case, with single spaces.
pub fn readings_at(text: [u8], start: Size) -> List<Reading> {
  require start < text.size

  // A number is read at its value, whichever separator and decimal mark it has.
  claim every groups in 0..=5 {
    first_end = text.skip(start, digits)
    separator = if groups > 0 { text.get(first_end) } else { none }
    is_decimals = text.get(start - 1) == '.' and text.get(start - 2) is some('0'..='9')
    if not is_decimals and has_groups(text, start, groups) {
      has_number(result, text, start, first_end + 4 * groups, separator)
    }
  }

  if is_decimal_point(text, start - 1) { return [] }

  var readings = List<Reading>()
  if text.get(start - 1) == '.' and not is_digit_at(text, start - 2) {
    no_whole = Reading { number: Number {}, start: start - 1, end: start - 1 }
    read_decimals(text, no_whole, edit readings)
  }

  end = text.skip(start, digits)
  first = with_whole_digits(text, Reading { number: Number {}, start, end: start }, end)
  read_ending(text, first, none, edit readings)
  if end - start <= 3 { read_groups(text, first, edit readings) }
  readings
}

fn is_dot_between_digits(text: [u8], at: Int) -> Bool {
  text.get(at) == '.' and is_digit_at(text, at - 1) and is_digit_at(text, at + 1)
}

// The dot in 4.7 never stands between two numbers, as those in 4.7.2027 may.
fn is_decimal_point(text: [u8], at: Int) -> Bool {
  if not is_dot_between_digits(text, at) { return false }

  var before = at - 1
  while is_digit_at(text, before) { before -= 1 }
  not is_dot_between_digits(text, before)
    and not is_dot_between_digits(text, text.skip(at + 1, digits))
}

// Reads on up to `end`, past any separator.
fn with_whole_digits(text: [u8], whole: Reading, end: Size) -> Reading {
  proved require is_whole(whole, text) and whole.end <= end <= text.size
  claim is_whole(result, text) and result.start == whole.start and result.end == end

  var number = whole.number
  for at in whole.end..end {
    if text[at].is_digit() { number.push_whole(Int(text[at] - '0')) }
  }

  Reading { ..whole, number, end }
}

// Reads on through groups of three digits. Groups of two may come first, as in India's 12,34,567.
fn read_groups(text: [u8], first: Reading, edit readings: List<Reading>) {
  proved require is_whole(first, text) and first.end == text.skip(first.start, digits)
  claim (old readings).is_prefix_of(readings)
  claim every groups in 1..=5 {
    if has_groups(text, first.start, groups) {
      has_number(readings, text, first.start, first.end + 4 * groups, text.get(first.end))
    }
  }

  separator = text.get(first.end) else return
  if not group_separators.has(separator) { return }

  // Some typists put a space after every comma.
  gap = if text[first.end..].starts_with(", ") { 2 } else { 1 }
  var reading = first, allows_pairs = true
  for next in 1..max_groups {
    invariant is_whole(reading, text) and reading.start == first.start
    invariant if has_groups(text, first.start, next - 1) {
      reading.end == first.end + 4 * (next - 1)
    }

    invariant every groups in 1..next {
      if has_groups(text, first.start, groups) {
        has_number(readings, text, first.start, first.end + 4 * groups, separator)
      }
    }

    prove if has_groups(text, first.start, next) {
      gap == 1
        and text.get(reading.end) == separator
        and text.skip(reading.end + 1, digits) == reading.end + 4
    }

    if not text[reading.end..].starts_with(text[first.end..first.end + gap]) { return }
    end = text.skip(reading.end + gap, digits)
    group = text[reading.end + gap..end]
    if not (group.size == 3 or (group.size == 2 and allows_pairs)) { return }

    reading = with_whole_digits(text, reading, end)
    if group.size == 3 {
      allows_pairs = false
      read_ending(text, reading, separator, edit readings)
    }
  }
}

// Reports a whole number as it stands, and with any decimals that follow it.
fn read_ending(text: [u8], whole: Reading, separator: u8?, edit readings: List<Reading>) {
  proved require is_whole(whole, text)
  claim (old readings).is_prefix_of(readings)
  claim has_number(readings, text, whole.start, whole.end, separator)

  read_scale(text, whole, edit readings)
  readings.append(with_spelled_fraction(text, whole))

  mark = text.get(whole.end) else return
  if mark is '.' | ',' and separator != mark and is_digit_at(text, whole.end + 1) {
    read_decimals(text, whole, edit readings)
  }
}

// Reads "4 and a quarter", and "2 million and a quarter".
fn with_spelled_fraction(text: [u8], whole: Reading) -> List<Reading> {
  (power, end) = scale_word_at(text, whole.end) else (0, whole.end)
  fractions.with_fraction(text, Reading { ..whole, number: whole.number.scaled(power), end })
}

// The decimal mark is at `whole.end`.
fn read_decimals(text: [u8], whole: Reading, edit readings: List<Reading>) {
  require whole.end < text.size
  claim (old readings).is_prefix_of(readings)
  claim if is_whole(whole, text) and not text[whole.end].is_digit() {
    last = text.skip(whole.end + 1, digits)
    has_value(readings, text, whole.start, last, last - whole.end - 1)
  }

  var reading = Reading { ..whole, end: text.skip(whole.end + 1, digits) }
  for at in whole.end + 1..reading.end {
    invariant if is_whole(whole, text) and not text[whole.end].is_digit() {
      spells(text[whole.start..at], reading.number, at - whole.end - 1)
    }

    reading.number.push_decimal(Int(text[at] - '0'))
  }

  read_scale(text, reading, edit readings)
}

// Reports the number with its scale, and then by itself, since the m of 1.2m may mean metres.
fn read_scale(text: [u8], reading: Reading, edit readings: List<Reading>) {
  claim (old readings).is_prefix_of(readings)
  claim is_dot_between_digits(text, reading.end) or readings.has(reading)

  if is_decimal_point(text, reading.end) { return }

  if (exponent_at(text, reading.end) else scale_word_at(text, reading.end)) is some((power, end)) {
    readings.push(Reading { ..reading, number: reading.number.scaled(power), end })
  }

  readings.push(reading)
}

// Reads the e+06 of 1.2e+06, and returns its power of ten and its end.
fn exponent_at(text: [u8], at: Size) -> (Int, Size)? {
  if text.get(at) != 'e' { return none }

  first_digit = if text.get(at + 1) is some('+' | '-') { at + 2 } else { at + 1 }
  end = text.skip(first_digit, digits)
  if end - first_digit > 3 { return none }  // It's part of a hash or an id.
  (try text[at + 1..end].to_int(), end)
}

// What some bytes' digits spell, leaving out whatever stands between them.
spec fn value_of(bytes: [u8]) -> Int {
  claim result >= 0

  last = bytes.last() else return 0
  earlier = value_of(bytes[..bytes.size - 1])
  if last.is_digit() { 10 * earlier + Int(last - '0') } else { earlier }
}

// Whether the digits at `start` are followed by this many groups of three, with one separator.
spec fn has_groups(text: [u8], start: Size, groups: Int) -> Bool {
  first_end = text.skip(start, digits)
  every group in 0..groups {
    at = first_end + 4 * group
    first_end - start <= 3
      and at < text.size
      and text[at] is ',' | '.' | ' ' | '\'' | '_'
      and text[at] == text[first_end]
      and text.skip(at + 1, digits) == at + 4
  }
}

// Whether a reading has the value of text[start..end], which ends in this many decimals. That isn't
// asked of the 4 in 4.7.
spec fn has_value(readings: [Reading], text: [u8], start: Int, end: Int, decimals: Int) -> Bool {
  if not (0 <= start <= end <= text.size) { return false }
  if text.get(end) == '.' and text.get(end + 1) is some('0'..='9') { return true }

  any reading in readings { spells(text[start..end], reading.number, decimals) }
}

// Whether the whole number at text[start..end] has been read, both with any decimals and without.
spec fn has_number(readings: [Reading], text: [u8], start: Int, end: Int, separator: u8?) -> Bool {
  has_decimals = text.get(end) is some('.' | ',')
    and text.get(end) != separator
    and text.get(end + 1) is some('0'..='9')
  if has_decimals {
    last = text.skip(end + 1, digits)
    if not has_value(readings, text, start, last, last - end - 1) { return false }
  }

  has_value(readings, text, start, end, 0)
}

// Whether this is the number that those bytes spell, if it has room for all their digits.
spec fn spells(bytes: [u8], number: Number, decimals: Int) -> Bool {
  value_of(bytes) >= 1_000_000_000_000_000_000
    or (number.digits == value_of(bytes) and number.exponent == -decimals)
}

spec fn is_whole(reading: Reading, text: [u8]) -> Bool {
  reading.start <= reading.end <= text.size
    and spells(text[reading.start..reading.end], reading.number, 0)
}
