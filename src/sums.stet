// Adds up the parts of a whole number, such as "two million forty" or "1 million 234 thousand 567".
import ./ascii { digits, is_digit_at, small_letters }
import ./number { Number, scale_of }
import ./words { Word }

// The number so far, after the part that ends at `end`.
pub type Total {
  sum: Sum,
  pub end: Size,
  pub is_in_words: Bool,  // Each part is a word, with a space or a hyphen before the next.
  pub is_mixed: Bool,     // It has digits, and goes on past its first scale, unlike a numeral.
}

pub fn Total.number(self) -> Number { Number { digits: @sum.scaled + @sum.rest } }

// The half of "a million and a half" may be half a million.
pub fn Total.in_last_scale(self) -> Number? {
  if @sum.rest != 0 { return none }

  power = try @sum.last_power
  Number { digits: @sum.scaled / 10.pow(power), exponent: power }
}

// Returns a total for each part of the number that starts here.
pub fn running_totals(text: Str, start: Size) -> List<Total> {
  var totals = List<Total>(), sum = Sum {}, part = part_at(text, start)
  var has_digits = false, is_spaced = true
  totals.reserve(8)
  if part.text == "a" {
    sum.rest = 1  // This only counts before a scale, as in "a million".
    part = next_part(text, part.end)
  }

  loop {
    follows_scale = sum.last_power is not none
    is_digits = is_digit_at(part.text, 0)
    fits = if is_digits { sum.add_digits(part.text) } else { sum.add(part.text) }
    if not fits { return totals }

    has_digits = has_digits or is_digits
    totals.push(Total {
      sum,
      end: part.end,
      is_in_words: is_spaced and not has_digits,
      is_mixed: has_digits and follows_scale,
    })

    var end = part.end
    if text.get(end) == ',' {
      // The comma of "1 million 234,567" stands for a thousand.
      is_group = follows_scale and is_digits and text.skip(end + 1, digits) == end + 4
      if sum.ends_in_scale() or (is_group and sum.add("thousand")) { end += 1 }
    }

    is_spaced = is_spaced and text.get(end) is some(' ' | '-')
    part = next_part(text, end)
    if part.text == "and" { part = next_part(text, part.end) }
  }
}

// A part is a word or a run of digits. It's empty if neither starts here.
fn part_at(text: Str, start: Size) -> Word {
  end = text.skip(start, if is_digit_at(text, start) { digits } else { small_letters })
  Word { text: text[start..end], end }
}

fn next_part(text: Str, end: Size) -> Word {
  part_at(text, if text.get(end) is some(' ' | '-') { end + 1 } else { end })
}

// The parts of a whole number so far. In "two million forty", `scaled` is 2,000,000, `last_power`
// is 6 and `rest` is 40.
type Sum { scaled: Int = 0, last_power: Int? = none, rest: Int = 0, is_zero: Bool = false }

// Returns false if the word can't come next. Scales only get smaller, but for one step up as in
// "two thousand million", so the sum stays in range.
fn Sum.add(edit self, word: Str) -> Bool {
  if @is_zero { return false }

  if number_word(word) is some(value) {
    follows_tens = @rest % 100 >= 20 and @rest % 10 == 0
    if not (@rest % 100 == 0 or (follows_tens and value <= 9)) { return false }
    @rest += value
    @is_zero = value == 0
  } else if word == "hundred" and 1 <= @rest <= 99 {
    @rest *= 100
  } else if scale_of(word) is some(power) {
    if @rest > 0 and power < (@last_power else power + 1) {
      @scaled += @rest * 10.pow(power)
    } else if 0 < @scaled < 1_000_000 and 6 <= power <= 9 {
      @scaled = (@scaled + @rest) * 10.pow(power)
    } else {
      return false
    }

    (@last_power, @rest) = (power, 0)
  } else {
    return false
  }

  true
}

// Returns false unless these digits are one group, which comes first or after a scale.
fn Sum.add_digits(edit self, group: Str) -> Bool {
  if @is_zero or @rest != 0 or group.size > 3 { return false }

  @rest = group.to_int() else panic("it's one to three digits")
  @rest > 0
}

fn Sum.ends_in_scale(self) -> Bool { @last_power is not none and @rest == 0 }

pub table number_word(word: Str) -> Int? {
  "zero" or "nought" => 0
  "one"              => 1
  "two"              => 2
  "three"            => 3
  "four"             => 4
  "five"             => 5
  "six"              => 6
  "seven"            => 7
  "eight"            => 8
  "nine"             => 9
  "ten"              => 10
  "eleven"           => 11
  "twelve"           => 12
  "thirteen"         => 13
  "fourteen"         => 14
  "fifteen"          => 15
  "sixteen"          => 16
  "seventeen"        => 17
  "eighteen"         => 18
  "nineteen"         => 19
  "twenty"           => 20
  "thirty"           => 30
  "forty"            => 40
  "fifty"            => 50
  "sixty"            => 60
  "seventy"          => 70
  "eighty"           => 80
  "ninety"           => 90
  else               => none
}
