// Finds the numbers that need words to be read. They may be all in English, as "four point seven"
// is, or have digits between their scales, as "1 million 234 thousand" has.
//
// "Two hundred and three" may be one number or two, so this too reports every reading.
import ./ascii { digits, is_digit_at, small_letters }
import ./fractions { with_fraction }
import ./number { Number, scale_of }
import ./reading { Reading }
import ./words { Word, next_word, push_with_scale, word_at }

// `text` is in lower case, with single spaces.
pub fn readings_in(text: Str) -> List<Reading> {
  var readings = List<Reading>(), at: Size = 0, previous = Word { text: "", end: 0 }
  while text.bytes[at..].find_in(small_letters) is some(gap) {
    start = at + gap
    word = word_at(text, start)
    at = word.end
    if word.text == "half" { fractions.read_half(text, start, word.end, edit readings) }
    if word.text is "half" | "quarter" | "quarters" {
      fractions.read_fraction(text, previous, word, edit readings)
    }

    previous = word
    if word.text == "point" {
      _ = read_point(text, Reading { number: Number {}, start, end: start }, word, edit readings)
    }

    if digits_before(text, start) is some(first) and scale_of(word.text) is not none {
      read_parts(text, first, edit readings)
    }

    if number_word(word.text) is none and word.text != "a" { continue }

    read_parts(text, start, edit readings)

    // The seven of "four point seven" isn't a number of its own, but that of "at one point seven
    // ships" is.
    decimals_end = read_whole(text, start, edit readings) else continue
    if not (text[..start].ends_with("at ") and word.text == "one") { at = decimals_end }
  }

  readings
}

// Reports the number so far after each of its words. Returns where its decimals end, if it has any.
fn read_whole(text: Str, start: Size, edit readings: List<Reading>) -> Size? {
  var sum = Sum {}, word = word_at(text, start)
  if word.text == "a" {
    sum.rest = 1  // This only counts before a scale, as in "a million".
    word = try next_word(text, word.end)
  }

  while sum.add(word.text) {
    reading = Reading { number: Number { digits: sum.scaled + sum.rest }, start, end: word.end }
    has_comma = sum.ends_in_scale() and text.get(word.end) == ','
    gap = if has_comma { word.end + 1 } else { word.end }
    word = next_word(text, gap) else Word { text: "", end: word.end }
    if word.text == "point"
        and not has_comma
        and read_point(text, reading, word, edit readings) is some(end) {
      return end
    }

    readings.push(reading)
    readings.append(with_fraction(text, reading))
    if sum.in_last_scale() is some(number) {
      readings.append(with_fraction(text, Reading { ..reading, number }))
    }

    if word.text == "and" { word = try next_word(text, word.end) }
  }

  none
}

// Returns where the whole number that's just before this word starts.
fn digits_before(text: [u8], word_start: Size) -> Size? {
  end = if text.get(word_start - 1) is some(' ' | '-') { word_start - 1 } else { word_start }
  var start = end
  while is_digit_at(text, start - 1) { start -= 1 }
  is_decimals = text.get(start - 1) == '.' and is_digit_at(text, start - 2)
  if start == end or is_decimals { none } else { start }
}

// Reads "1 million 234 thousand 567", where some of the parts may be in words. A number that's all
// in words, or that ends at its first scale, is read elsewhere.
fn read_parts(text: Str, start: Size, edit readings: List<Reading>) {
  var sum = Sum {}, part = part_at(text, start), has_digits = false
  if part.text == "a" {
    sum.rest = 1
    part = next_part(text, part.end)
  }

  loop {
    follows_scale = sum.last_power is not none
    if is_digit_at(part.text, 0) {
      if not sum.add_digits(part.text) { return }
      has_digits = true
    } else if not sum.add(part.text) {
      return
    }

    if has_digits and follows_scale {
      readings.push(Reading {
        number: Number { digits: sum.scaled + sum.rest },
        start,
        end: part.end,
      })
    }

    var end = part.end
    if text.get(end) == ',' {
      // The comma of "1 million 234,567" stands for a thousand.
      is_group =
        follows_scale and is_digit_at(text, end - 1) and text.skip(end + 1, digits) == end + 4
      if sum.ends_in_scale() or (is_group and sum.add("thousand")) { end += 1 }
    }

    part = next_part(text, end)
    if part.text == "and" { part = next_part(text, part.end) }
  }
}

// A part is a word or a run of digits. It's empty if neither starts here.
fn part_at(text: Str, start: Size) -> Word {
  end = text.skip(start, if is_digit_at(text, start) { digits } else { small_letters })
  Word { text: text[start..end], end }
}

fn next_part(text: Str, end: Size) -> Word {
  part_at(text, if text.get(end) is some(' ' | '-') { end + 1 } else { end })
}

// Reads the "two million" of "one point two million", and returns where the digits end. That's none
// for "point seventy-three" too, since those words may well be a number of their own.
fn read_point(text: Str, whole: Reading, point: Word, edit readings: List<Reading>) -> Size? {
  var reading = Reading { ..whole, end: point.end }
  first = try next_word(text, point.end)
  pair = number_word(first.text) else 0
  if pair >= 10 {
    reading.number.push_decimal(pair / 10)
    if pair % 10 != 0 { reading.number.push_decimal(pair % 10) }
    reading.end = first.end
  }

  while next_word(text, reading.end) is some(word) and decimal_of(word.text) is some(digit) {
    reading.number.push_decimal(digit)
    reading.end = word.end
  }

  if reading.end == point.end { return none }

  push_with_scale(text, reading, edit readings)
  if pair >= 10 { none } else { reading.end }
}

fn decimal_of(word: Str) -> Int? {
  value = if word == "oh" { 0 } else { try number_word(word) }
  if value <= 9 { value } else { none }
}

// The words of a whole number so far. In "two million forty", `scaled` is 2,000,000, `last_power`
// is 6 and `rest` is 40.
type Sum { scaled: Int = 0, last_power: Int? = none, rest: Int = 0, is_zero: Bool = false }

// Returns false if the word can't come next. Scales only get smaller, but for one step up as in
// "two thousand million", so the sum stays in range.
fn Sum.add(edit self, word: Str) -> Bool {
  if @is_zero { return false }

  if number_word(word) is some(value) {
    follows_tens = @rest % 100 >= 20 and @rest % 10 == 0
    if not (@rest % 100 == 0 or (follows_tens and value <= 9)) { return false }
    @rest += value
    @is_zero = value == 0
  } else if word == "hundred" and 1 <= @rest <= 99 {
    @rest *= 100
  } else if scale_of(word) is some(power) {
    if @rest > 0 and power < (@last_power else power + 1) {
      @scaled += @rest * 10.pow(power)
    } else if 0 < @scaled < 1_000_000 and 6 <= power <= 9 {
      @scaled = (@scaled + @rest) * 10.pow(power)
    } else {
      return false
    }

    (@last_power, @rest) = (power, 0)
  } else {
    return false
  }

  true
}

// Returns false unless these digits are one group, which comes first or after a scale.
fn Sum.add_digits(edit self, group: Str) -> Bool {
  if @is_zero or @rest != 0 or group.size > 3 { return false }

  @rest = group.to_int() else panic("it's one to three digits")
  @rest > 0
}

fn Sum.ends_in_scale(self) -> Bool { @last_power is not none and @rest == 0 }

// The half of "a million and a half" may be half a million.
fn Sum.in_last_scale(self) -> Number? {
  if @rest != 0 { return none }

  power = try @last_power
  Number { digits: @scaled / 10.pow(power), exponent: power }
}

pub table number_word(word: Str) -> Int? {
  "zero" or "nought" => 0
  "one"              => 1
  "two"              => 2
  "three"            => 3
  "four"             => 4
  "five"             => 5
  "six"              => 6
  "seven"            => 7
  "eight"            => 8
  "nine"             => 9
  "ten"              => 10
  "eleven"           => 11
  "twelve"           => 12
  "thirteen"         => 13
  "fourteen"         => 14
  "fifteen"          => 15
  "sixteen"          => 16
  "seventeen"        => 17
  "eighteen"         => 18
  "nineteen"         => 19
  "twenty"           => 20
  "thirty"           => 30
  "forty"            => 40
  "fifty"            => 50
  "sixty"            => 60
  "seventy"          => 70
  "eighty"           => 80
  "ninety"           => 90
  else               => none
}
