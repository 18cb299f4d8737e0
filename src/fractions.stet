// Reads halves and quarters that are in words, by themselves or after a whole number.
import ./number { Number }
import ./reading { Reading }
import ./words { Word, push_with_scale, scale_after, skip_words }

// Each way to say a fraction. The first row that fits is the one that's read. Most need a scale to
// be a number by themselves, since "the first half" and "three quarters" may be parts of the year.
// Those come last.
table Fraction   | count: Str? | noun: Str  | ending: Str? | decimals: Str | needs_scale: Bool {
  half_a         | none        | "half"     | "a"          | "5"           | false
  a_half         | "a"         | "half"     | none         | "5"           | true
  one_half       | "one"       | "half"     | none         | "5"           | true
  half           | none        | "half"     | none         | "5"           | true
  a_quarter      | "a"         | "quarter"  | none         | "25"          | true
  one_quarter    | "one"       | "quarter"  | none         | "25"          | true
  three_quarters | "three"     | "quarters" | none         | "75"          | true
  three_quarter  | "three"     | "quarter"  | none         | "75"          | true
  quarter        | none        | "quarter"  | none         | "25"          | true
}

fn Fraction.added_to(self, whole: Number) -> Number {
  var number = whole
  for digit in @decimals.bytes { number.push_decimal(Int(digit - '0')) }
  number
}

// Reads "half a million", "three quarters of a million" and "the half-million mark".
pub fn read_fraction(text: Str, previous: Word, noun: Word, edit readings: List<Reading>) {
  has_scale = scale_after(text, noun.end) is not none
  for fraction in Fraction.all {
    if fraction.needs_scale and not has_scale { return }

    push_with_scale(text, fraction.around(text, previous, noun) else continue, edit readings)
    return
  }
}

// Returns none unless this fraction's words are there.
fn Fraction.around(self, text: Str, previous: Word, noun: Word) -> Reading? {
  if noun.text != @noun { return none }

  var first = noun
  if @count is some(count) {
    if previous.text != count or skip_words(text, previous.end, [@noun]) != noun.end { return none }
    first = previous
  }

  end = if @ending is some(word) { try skip_words(text, noun.end, [word]) } else { noun.end }
  Reading { number: @added_to(Number {}), start: first.end - first.text.size, end }
}

// Returns the readings of a whole number with the "and a quarter" that follows it, if one does. The
// fraction is of the number's last place.
pub fn with_fraction(text: [u8], whole: Reading) -> List<Reading> {
  var readings = List<Reading>()
  after_and = skip_words(text, whole.end, ["and"]) else return readings
  for fraction in Fraction.all {
    count = fraction.count else continue
    end = skip_words(text, after_and, [count, fraction.noun]) else continue
    number = fraction.added_to(whole.number)
    push_with_scale(text, Reading { ..whole, number, end }, edit readings)
  }

  readings
}
