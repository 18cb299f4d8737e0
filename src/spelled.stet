// Finds the numbers that are spelled out in English, such as "four point seven".
//
// "Two hundred and three" may be one number or two, so this too reports every reading.
import ./number { Number, scale_of }
import ./numerals { Reading }

const letters = ascii_set_where(c => c is 'a'..='z')
const digits = ascii_set("0123456789")

data Word { text: Str, end: Size }

// `text` is in lower case, with single spaces.
pub fn readings_in(text: Str) -> List<Reading> {
  var readings = List<Reading>(), at: Size = 0, previous = Word { text: "", end: 0 }
  while text.bytes[at..].find_in(letters) is some(gap) {
    start = at + gap
    word = word_at(text, start)
    at = word.end
    if word.text == "half" { read_half(text, start, word.end, edit readings) }
    if word.text is "half" | "quarter" | "quarters" {
      read_fraction(text, previous, word, edit readings)
    }

    previous = word
    if word.text == "point" {
      _ = read_decimals(text, Reading { number: Number {}, start, end: start }, word, edit readings)
    }

    if digits_before(text, start) is some(first) and scale_of(word.text) is not none {
      read_parts(text, first, edit readings)
    }

    if value_of(word.text) is none and word.text != "a" { continue }

    read_parts(text, start, edit readings)

    // The seven of "four point seven" isn't a number of its own, but that of "at one point seven
    // ships" is.
    decimals_end = read_whole(text, start, edit readings) else continue
    if not (text[..start].ends_with("at ") and word.text == "one") { at = decimals_end }
  }

  readings
}

fn word_at(text: Str, start: Size) -> Word {
  end = text.skip(start, letters)
  Word { text: text[start..end], end }
}

// Returns the word that follows a single space or hyphen at `end`.
fn next_word(text: Str, end: Size) -> Word? {
  if text.get(end) is some(' ' | '-') { word_at(text, end + 1) } else { none }
}

// Returns where these words end, if they come next.
fn skip_words(text: [u8], end: Size, words: [Str]) -> Size? {
  var at = end
  for expected in words {
    if text.get(at) is not some(' ' | '-') { return none }
    start = at + 1
    at = text.skip(start, letters)
    if text[start..at] != expected.bytes { return none }
  }

  at
}

// Reports the number so far after each of its words. Returns where its decimals end, if it has any.
fn read_whole(text: Str, start: Size, edit readings: List<Reading>) -> Size? {
  var sum = Sum {}, word = word_at(text, start)
  if word.text == "a" {
    sum.rest = 1  // This only counts before a scale, as in "a million".
    word = try next_word(text, word.end)
  }

  while sum.add(word.text) {
    reading = Reading { number: Number { digits: sum.scaled + sum.rest }, start, end: word.end }
    has_comma = sum.ends_in_scale() and text.get(word.end) == ','
    gap = if has_comma { word.end + 1 } else { word.end }
    word = next_word(text, gap) else Word { text: "", end: word.end }
    if word.text == "point"
        and not has_comma
        and read_decimals(text, reading, word, edit readings) is some(end) {
      return end
    }

    readings.push(reading)
    readings.append(with_fraction(text, reading))
    if sum.in_last_scale() is some(number) {
      readings.append(with_fraction(text, Reading { ..reading, number }))
    }

    if word.text == "and" { word = try next_word(text, word.end) }
  }

  none
}

// Returns where the whole number that's just before this word starts.
fn digits_before(text: [u8], word_start: Size) -> Size? {
  end = if text.get(word_start - 1) is some(' ' | '-') { word_start - 1 } else { word_start }
  var start = end
  while is_digit_at(text, start - 1) { start -= 1 }
  is_decimals = text.get(start - 1) == '.' and is_digit_at(text, start - 2)
  if start == end or is_decimals { none } else { start }
}

fn is_digit_at(text: [u8], at: Int) -> Bool { text.get(at) is some('0'..='9') }

// Reads "1 million 234 thousand 567", where some of the parts may be in words. A number that's all
// in words, or that ends at its first scale, is read elsewhere.
fn read_parts(text: Str, start: Size, edit readings: List<Reading>) {
  var sum = Sum {}, part = part_at(text, start), has_digits = false
  if part.text == "a" {
    sum.rest = 1
    part = next_part(text, part.end)
  }

  loop {
    follows_scale = sum.last_power is not none
    if is_digit_at(part.text, 0) {
      if not sum.add_digits(part.text) { return }
      has_digits = true
    } else if not sum.add(part.text) {
      return
    }

    if has_digits and follows_scale {
      readings.push(Reading {
        number: Number { digits: sum.scaled + sum.rest },
        start,
        end: part.end,
      })
    }

    var end = part.end
    if text.get(end) == ',' {
      // The comma of "1 million 234,567" stands for a thousand.
      is_group =
        follows_scale and is_digit_at(text, end - 1) and text.skip(end + 1, digits) == end + 4
      if sum.ends_in_scale() or (is_group and sum.add("thousand")) { end += 1 }
    }

    part = next_part(text, end)
    if part.text == "and" { part = next_part(text, part.end) }
  }
}

// A part is a word or a run of digits. It's empty if neither starts here.
fn part_at(text: Str, start: Size) -> Word {
  end = text.skip(start, if is_digit_at(text, start) { digits } else { letters })
  Word { text: text[start..end], end }
}

fn next_part(text: Str, end: Size) -> Word {
  part_at(text, if text.get(end) is some(' ' | '-') { end + 1 } else { end })
}

// Reads the "two million" of "one point two million", and returns where the digits end. That's none
// for "point seventy-three" too, since those words may well be a number of their own.
fn read_decimals(text: Str, whole: Reading, point: Word, edit readings: List<Reading>) -> Size? {
  var reading = Reading { ..whole, end: point.end }
  first = try next_word(text, point.end)
  pair = value_of(first.text) else 0
  if pair >= 10 {
    reading.number.push_decimal(pair / 10)
    if pair % 10 != 0 { reading.number.push_decimal(pair % 10) }
    reading.end = first.end
  }

  while next_word(text, reading.end) is some(word) and decimal_of(word.text) is some(digit) {
    reading.number.push_decimal(digit)
    reading.end = word.end
  }

  if reading.end == point.end { return none }

  read_scale(text, reading, edit readings)
  if pair >= 10 { none } else { reading.end }
}

fn decimal_of(word: Str) -> Int? {
  value = if word == "oh" { 0 } else { try value_of(word) }
  if value <= 9 { value } else { none }
}

// Reads "half a million", and passes over the half of "the first half".
fn read_half(text: Str, start: Size, end: Size, edit readings: List<Reading>) {
  if skip_words(text, end, ["a"]) is some(article_end) {
    half = Number { digits: 5, exponent: -1 }
    read_scale(text, Reading { number: half, start, end: article_end }, edit readings)
  }
}

table Fraction   | count: Str | noun: Str  | decimals: Str {
  half           | "a"        | "half"     | "5"
  one_half       | "one"      | "half"     | "5"
  quarter        | "a"        | "quarter"  | "25"
  one_quarter    | "one"      | "quarter"  | "25"
  three_quarters | "three"    | "quarters" | "75"
  three_quarter  | "three"    | "quarter"  | "75"
}

fn Fraction.added_to(self, whole: Number) -> Number {
  var number = whole
  for digit in @decimals.bytes { number.push_decimal(Int(digit - '0')) }
  number
}

// Reads "three quarters of a million" and "the half-million mark". With no scale, these words are
// parts of the year.
fn read_fraction(text: Str, previous: Word, noun: Word, edit readings: List<Reading>) {
  if scale_after(text, noun.end) is none { return }

  counted = Fraction.all.first_where(
    it => it.count == previous.text and skip_words(text, previous.end, [it.noun]) == noun.end
  )
  bare = Fraction.all.first_where(it => it.count == "a" and it.noun == noun.text)
  fraction = counted else bare else return

  first = if counted is none { noun } else { previous }
  number = fraction.added_to(Number {})
  start = first.end - first.text.size
  read_scale(text, Reading { number, start, end: noun.end }, edit readings)
}

// Returns the readings of a whole number with the "and a quarter" that follows it, if one does. The
// fraction is of the number's last place.
pub fn with_fraction(text: [u8], whole: Reading) -> List<Reading> {
  var readings = List<Reading>()
  after_and = skip_words(text, whole.end, ["and"]) else return readings
  for fraction in Fraction.all {
    end = skip_words(text, after_and, [fraction.count, fraction.noun]) else continue
    number = fraction.added_to(whole.number)
    read_scale(text, Reading { ..whole, number, end }, edit readings)
  }

  readings
}

// Reports the number with any scale that follows it, and then by itself.
fn read_scale(text: [u8], reading: Reading, edit readings: List<Reading>) {
  if scale_after(text, reading.end) is some((power, end)) {
    readings.push(Reading { ..reading, number: reading.number.scaled(power), end })
  }

  readings.push(reading)
}

// Reads " million" or " of a million", and returns its power of ten and its end.
fn scale_after(text: [u8], end: Size) -> (Int, Size)? {
  numerals.scale_word_at(text, skip_words(text, end, ["of", "a"]) else end)
}

// The words of a whole number so far. In "two million forty", `scaled` is 2,000,000, `last_power`
// is 6 and `rest` is 40.
type Sum { scaled: Int = 0, last_power: Int? = none, rest: Int = 0, is_zero: Bool = false }

// Returns false if the word can't come next. Scales only get smaller, but for one step up as in
// "two thousand million", so the sum stays in range.
fn Sum.add(edit self, word: Str) -> Bool {
  if @is_zero { return false }

  if value_of(word) is some(value) {
    follows_tens = @rest % 100 >= 20 and @rest % 10 == 0
    if not (@rest % 100 == 0 or (follows_tens and value <= 9)) { return false }
    @rest += value
    @is_zero = value == 0
  } else if word == "hundred" and 1 <= @rest <= 99 {
    @rest *= 100
  } else if scale_of(word) is some(power) {
    if @rest > 0 and power < (@last_power else power + 1) {
      @scaled += @rest * 10.pow(power)
    } else if 0 < @scaled < 1_000_000 and 6 <= power <= 9 {
      @scaled = (@scaled + @rest) * 10.pow(power)
    } else {
      return false
    }

    (@last_power, @rest) = (power, 0)
  } else {
    return false
  }

  true
}

// Returns false unless these digits are one group, which comes first or after a scale.
fn Sum.add_digits(edit self, group: Str) -> Bool {
  if @is_zero or @rest != 0 or group.size > 3 { return false }

  @rest = group.to_int() else panic("it's one to three digits")
  @rest > 0
}

fn Sum.ends_in_scale(self) -> Bool { @last_power is not none and @rest == 0 }

// The half of "a million and a half" may be half a million.
fn Sum.in_last_scale(self) -> Number? {
  if @rest != 0 { return none }

  power = try @last_power
  Number { digits: @scaled / 10.pow(power), exponent: power }
}

pub table value_of(word: Str) -> Int? {
  "zero" or "nought" => 0
  "one"              => 1
  "two"              => 2
  "three"            => 3
  "four"             => 4
  "five"             => 5
  "six"              => 6
  "seven"            => 7
  "eight"            => 8
  "nine"             => 9
  "ten"              => 10
  "eleven"           => 11
  "twelve"           => 12
  "thirteen"         => 13
  "fourteen"         => 14
  "fifteen"          => 15
  "sixteen"          => 16
  "seventeen"        => 17
  "eighteen"         => 18
  "nineteen"         => 19
  "twenty"           => 20
  "thirty"           => 30
  "forty"            => 40
  "fifty"            => 50
  "sixty"            => 60
  "seventy"          => 70
  "eighty"           => 80
  "ninety"           => 90
  else               => none
}
