// Reduces the many ways to type a text to one, so that it can be searched.
import unicode

// Makes digits and separators ASCII, turns each run of spaces into one, and drops accents and
// invisible characters. ASCII letters keep their case, so that a note can quote the result.
pub fn simplify(text: Str) -> Text {
  var simple = ""
  for char in text.chars {
    if Int(char) < 128 {
      add_char(edit simple, char)
    } else if unicode.digit_value(char) is some(digit) {
      simple.add_int(digit)
    } else if ascii_for(char) is some(ascii) {
      simple.add(ascii)
    } else if unicode.category(char) is :other_number {
      simple.push_char(char)  // A footnote's ¹ mustn't become one more digit.
    } else {
      for part in unicode.nfkd(unicode.fold_full("{char}")).chars { add_char(edit simple, part) }
    }
  }

  simple
}

// This stands for the edge of a cell or a block. It's a space, but not one inside "4 ½".
pub const block_edge = '\u{c}'

// Turns "4 ½" into "4½". Returns none if the text has nothing like that.
pub fn close_up_fractions(text: Str) -> Text? {
  if not ["¼", "½", "¾"].any(sign => text.contains(sign)) { return none }

  var closed = "", digits_end: Size? = none
  for char in text.chars {
    if char is '¼' | '½' | '¾' and digits_end is some(end) { closed.truncate(end) }
    closed.push_char(char)
    if unicode.digit_value(char) is not none {
      digits_end = closed.size
    } else if char == block_edge or not (char.is_space() or is_dropped(char)) {
      digits_end = none
    }
  }

  if closed.size < text.size { closed } else { none }
}

fn add_char(edit simple: Text, char: Char) {
  if char is '!'..='~' {
    simple.push_char(char)
  } else if char is ' ' | '\t'..='\r' | '\u{85}' | '\u{2028}' | '\u{2029}' {
    if not simple.is_empty() and not simple.ends_with(" ") { simple.push(' ') }
  } else if not is_dropped(char) {
    simple.push_char(char)
  }
}

fn is_dropped(char: Char) -> Bool {
  is_accent = char is '\u{300}'..='\u{36f}'
  is_accent or unicode.category(char) is :control or unicode.is_default_ignorable(char)
}

// U+066B and U+066C are Arabic's decimal mark and thousands separator.
table ascii_for(char: Char) -> Str? {
  '‘' or '’' or 'ʼ' or '´' or '′' or '\u{66c}' => "'"
  '·' or '∙' or '⋅' or '\u{66b}'        => "."
  '\u{2010}'..='\u{2015}' or '\u{2212}' => "-"
  '¼'                                   => ".25"
  '½'                                   => ".5"
  '¾'                                   => ".75"
  else                                  => none
}
