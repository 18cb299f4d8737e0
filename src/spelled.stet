// Finds the numbers that are spelled out in English, such as "four point seven".
//
// "Two hundred and three" may be one number or two, so this too reports every reading.
import ./number { Number, scale_of }
import ./numerals { Reading }

const letters = ascii_set_where(c => c is 'a'..='z')

const and_a_half = " and a half"

data Word { text: Str, end: Size }

// `text` is in lower case, with single spaces.
pub fn readings_in(text: Str) -> List<Reading> {
  var readings = List<Reading>(), at: Size = 0
  while text.bytes[at..].find_in(letters) is some(gap) {
    start = at + gap
    word = word_at(text, start)
    at = word.end
    if word.text == "half" { read_half(text, start, word.end, edit readings) }
    if value_of(word.text) is none and word.text != "a" { continue }

    // The seven of "four point seven" isn't a number of its own.
    if read_whole(text, start, edit readings) is some(decimals_end) { at = decimals_end }
  }

  readings
}

fn word_at(text: Str, start: Size) -> Word {
  end = text.skip(start, letters)
  Word { text: text[start..end], end }
}

// Returns the word that follows a single space or hyphen at `end`.
fn next_word(text: Str, end: Size) -> Word? {
  if text.get(end) is some(' ' | '-') { word_at(text, end + 1) } else { none }
}

// Reports the number so far after each of its words. Returns where its decimals end, if it has any.
fn read_whole(text: Str, start: Size, edit readings: List<Reading>) -> Size? {
  var sum = Sum {}, word = word_at(text, start)
  if word.text == "a" {
    sum.rest = 1  // This only counts before a scale, as in "a million".
    word = try next_word(text, word.end)
  }

  while sum.add(word.text) {
    reading = Reading { number: Number { digits: sum.scaled + sum.rest }, start, end: word.end }
    word = next_word(text, word.end) else Word { text: "", end: word.end }
    if word.text == "point" and read_decimals(text, reading, word, edit readings) is some(end) {
      return end
    }

    readings.push(reading)
    if text[reading.end..].starts_with(and_a_half) {
      var more = Reading { ..reading, end: reading.end + and_a_half.size }
      more.number.push_decimal(5)
      read_scale(text, more, edit readings)
    }

    if word.text == "and" { word = try next_word(text, word.end) }
  }

  none
}

// Reads the "two million" of "one point two million", and returns where the digits end.
fn read_decimals(text: Str, whole: Reading, point: Word, edit readings: List<Reading>) -> Size? {
  var reading = Reading { ..whole, end: point.end }
  while next_word(text, reading.end) is some(word) and value_of(word.text) is some(n) and n <= 9 {
    reading.number.push_decimal(n)
    reading.end = word.end
  }

  if reading.end == point.end { return none }

  read_scale(text, reading, edit readings)
  reading.end
}

// Reads "half a million", and passes over the half of "the first half".
fn read_half(text: Str, start: Size, end: Size, edit readings: List<Reading>) {
  if next_word(text, end) is some(article) and article.text == "a" {
    half = Number { digits: 5, exponent: -1 }
    read_scale(text, Reading { number: half, start, end: article.end }, edit readings)
  }
}

// Reports the number with any scale that follows it, and then by itself.
fn read_scale(text: Str, reading: Reading, edit readings: List<Reading>) {
  if next_word(text, reading.end) is some(word) and scale_of(word.text) is some(power) {
    readings.push(Reading { ..reading, number: reading.number.scaled(power), end: word.end })
  }

  readings.push(reading)
}

// The words of a whole number so far. In "two million forty", `scaled` is 2,000,000, `last_power`
// is 6 and `rest` is 40.
type Sum { scaled: Int = 0, last_power: Int? = none, rest: Int = 0, is_zero: Bool = false }

// Returns false if the word can't come next. Scales only get smaller, so the sum stays in range.
fn Sum.add(edit self, word: Str) -> Bool {
  if @is_zero { return false }

  if value_of(word) is some(value) {
    follows_tens = @rest % 100 >= 20 and @rest % 10 == 0
    if not (@rest % 100 == 0 or (follows_tens and value <= 9)) { return false }
    @rest += value
    @is_zero = value == 0
  } else if word == "hundred" and 1 <= @rest <= 99 {
    @rest *= 100
  } else if scale_of(word) is some(power) and @rest > 0 {
    if @last_power is some(last) and power >= last { return false }
    (@scaled, @last_power, @rest) = (@scaled + @rest * 10.pow(power), power, 0)
  } else {
    return false
  }

  true
}

table value_of(word: Str) -> Int? {
  "zero" or "nought" => 0
  "one"              => 1
  "two"              => 2
  "three"            => 3
  "four"             => 4
  "five"             => 5
  "six"              => 6
  "seven"            => 7
  "eight"            => 8
  "nine"             => 9
  "ten"              => 10
  "eleven"           => 11
  "twelve"           => 12
  "thirteen"         => 13
  "fourteen"         => 14
  "fifteen"          => 15
  "sixteen"          => 16
  "seventeen"        => 17
  "eighteen"         => 18
  "nineteen"         => 19
  "twenty"           => 20
  "thirty"           => 30
  "forty"            => 40
  "fifty"            => 50
  "sixty"            => 60
  "seventy"          => 70
  "eighty"           => 80
  "ninety"           => 90
  else               => none
}
