// Reads halves and quarters that are in words, by themselves or after a whole number.
import ./number { Number }
import ./reading { Reading }
import ./words { Word, push_with_scale, scale_after, skip_words }

// Reads "half a million", and passes over the half of "the first half".
pub fn read_half(text: Str, start: Size, end: Size, edit readings: List<Reading>) {
  if skip_words(text, end, ["a"]) is some(article_end) {
    half = Number { digits: 5, exponent: -1 }
    push_with_scale(text, Reading { number: half, start, end: article_end }, edit readings)
  }
}

table Fraction   | count: Str | noun: Str  | decimals: Str {
  half           | "a"        | "half"     | "5"
  one_half       | "one"      | "half"     | "5"
  quarter        | "a"        | "quarter"  | "25"
  one_quarter    | "one"      | "quarter"  | "25"
  three_quarters | "three"    | "quarters" | "75"
  three_quarter  | "three"    | "quarter"  | "75"
}

fn Fraction.added_to(self, whole: Number) -> Number {
  var number = whole
  for digit in @decimals.bytes { number.push_decimal(Int(digit - '0')) }
  number
}

// Reads "three quarters of a million" and "the half-million mark". With no scale, these words are
// parts of the year.
pub fn read_fraction(text: Str, previous: Word, noun: Word, edit readings: List<Reading>) {
  if scale_after(text, noun.end) is none { return }

  counted = Fraction.all.first_where(
    it => it.count == previous.text and skip_words(text, previous.end, [it.noun]) == noun.end
  )
  bare = Fraction.all.first_where(it => it.count == "a" and it.noun == noun.text)
  fraction = counted else bare else return

  first = if counted is none { noun } else { previous }
  number = fraction.added_to(Number {})
  start = first.end - first.text.size
  push_with_scale(text, Reading { number, start, end: noun.end }, edit readings)
}

// Returns the readings of a whole number with the "and a quarter" that follows it, if one does. The
// fraction is of the number's last place.
pub fn with_fraction(text: [u8], whole: Reading) -> List<Reading> {
  var readings = List<Reading>()
  after_and = skip_words(text, whole.end, ["and"]) else return readings
  for fraction in Fraction.all {
    end = skip_words(text, after_and, [fraction.count, fraction.noun]) else continue
    number = fraction.added_to(whole.number)
    push_with_scale(text, Reading { ..whole, number, end }, edit readings)
  }

  readings
}
