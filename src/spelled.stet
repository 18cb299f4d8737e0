// Finds the numbers that need words to be read. They may be all in English, as "four point seven"
// is, or have digits between their scales, as "1 million 234 thousand" has.
//
// "Two hundred and three" may be one number or two, so this too reports every reading.
import ./ascii { is_digit_at, small_letters }
import ./fractions { with_fraction }
import ./number { Number, scale_of }
import ./reading { Reading }
import ./sums { number_word }
import ./words { Word, next_word, push_with_scale, word_at }

// `text` is in lower case, with single spaces.
pub fn readings_in(text: Str) -> List<Reading> {
  var readings = List<Reading>(), at: Size = 0, previous = Word { text: "", end: 0 }
  while text.bytes[at..].find_in(small_letters) is some(gap) {
    start = at + gap
    word = word_at(text, start)
    at = word.end
    if word.text is "half" | "quarter" | "quarters" {
      fractions.read_fraction(text, previous, word, edit readings)
    }

    previous = word
    if word.text == "point" {
      _ = read_point(text, Reading { number: Number {}, start, end: start }, word, edit readings)
    }

    if digits_before(text, start) is some(first) and scale_of(word.text) is not none {
      _ = read_number(text, first, edit readings)
    }

    if number_word(word.text) is none and word.text != "a" { continue }

    // The seven of "four point seven" isn't a number of its own, but that of "at one point seven
    // ships" is.
    decimals_end = read_number(text, start, edit readings) else continue
    if not (text[..start].ends_with("at ") and word.text == "one") { at = decimals_end }
  }

  readings
}

// Reports the whole number that starts here, as it stands after each of its parts. Returns where
// its decimals end, if it has any.
fn read_number(text: Str, start: Size, edit readings: List<Reading>) -> Size? {
  totals = sums.running_totals(text, start)

  // The longer readings of a mixed number come first, so that a note shows one of those in a tie.
  for total in totals {
    if total.is_mixed {
      readings.push(Reading { number: total.number(), start, end: total.end })
    }
  }

  for total in totals {
    if not total.is_in_words { break }

    whole = Reading { number: total.number(), start, end: total.end }
    if next_word(text, whole.end) is some(word)
        and word.text == "point"
        and read_point(text, whole, word, edit readings) is some(end) {
      return end
    }

    readings.push(whole)
    readings.append(with_fraction(text, whole))
    if total.in_last_scale() is some(number) {
      readings.append(with_fraction(text, Reading { ..whole, number }))
    }
  }

  none
}

// Returns where the whole number that's just before this word starts.
fn digits_before(text: [u8], word_start: Size) -> Size? {
  end = if text.get(word_start - 1) is some(' ' | '-') { word_start - 1 } else { word_start }
  var start = end
  while is_digit_at(text, start - 1) { start -= 1 }
  is_decimals = text.get(start - 1) == '.' and is_digit_at(text, start - 2)
  if start == end or is_decimals { none } else { start }
}

// Reads the "two million" of "one point two million", and returns where the digits end. That's none
// for "point seventy-three" too, since those words may well be a number of their own.
fn read_point(text: Str, whole: Reading, point: Word, edit readings: List<Reading>) -> Size? {
  var reading = Reading { ..whole, end: point.end }
  first = try next_word(text, point.end)
  pair = number_word(first.text) else 0
  if pair >= 10 {
    reading.number.push_decimal(pair / 10)
    if pair % 10 != 0 { reading.number.push_decimal(pair % 10) }
    reading.end = first.end
  }

  while next_word(text, reading.end) is some(word) and decimal_of(word.text) is some(digit) {
    reading.number.push_decimal(digit)
    reading.end = word.end
  }

  if reading.end == point.end { return none }

  push_with_scale(text, reading, edit readings)
  if pair >= 10 { none } else { reading.end }
}

fn decimal_of(word: Str) -> Int? {
  value = if word == "oh" { 0 } else { try number_word(word) }
  if value <= 9 { value } else { none }
}
