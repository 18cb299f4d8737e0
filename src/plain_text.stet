// Reduces the many ways to encode and type a text to one, so that it can be searched.
import unicode

// Reads UTF-8, or UTF-16 with a byte-order mark. A byte that isn't UTF-8 is taken as Windows-1252,
// so a page that mixes the two still has its no-break spaces and apostrophes.
pub fn decode(bytes: [u8]) -> Text {
  (order, rest) = cut_mark(bytes) else return decode_8_bit(bytes)
  Text.from_utf16(List.filled_by(rest.size / 2, i => order.unit(rest[2 * i], rest[2 * i + 1])))
}

type ByteOrder = little | big

fn cut_mark(bytes: [u8]) -> (ByteOrder, [u8])? {
  if bytes.strip_prefix([0xff, 0xfe]) is some(rest) { return (:little, rest) }
  (:big, try bytes.strip_prefix([0xfe, 0xff]))
}

fn ByteOrder.unit(self, first: u8, second: u8) -> u16 {
  match self {
    :little => u16(second) * 256 + u16(first)
    :big => u16(first) * 256 + u16(second)
  }
}

// Reads a UTF-16 file that may have had 8-bit text added to it. Returns none if it isn't UTF-16.
// Chinese looks like such text too, so this is no substitute for `decode`.
pub fn decode_as_mixed(bytes: [u8]) -> Text? {
  (order, body) = try cut_mark(bytes)
  var units = List<u16>(), rest = body

  // Only UTF-16 has zeros, so they show where its pairs are, even after an odd number of bytes.
  while not rest.is_empty() {
    end = match order {
      :little => min(rest.find_or_end(0) + 1, rest.size)
      :big => rest[1..].find_or_end(0) + 1
    }

    add_run(edit units, rest[..end], order)
    rest = rest[end..]
  }

  Text.from_utf16(units)
}

// The run's only zero, if any, is the high byte of its last character, or in big-endian its first.
fn add_run(edit units: List<u16>, run: [u8], order: ByteOrder) {
  if looks_8_bit(run) {
    units.extend(decode_8_bit(run.trim_chars("\0")).to_utf16())
    return
  }

  // A byte that's left over is at the end that's away from the zero.
  has_odd = run.size % 2 == 1
  start = if has_odd and order is :little { 1 } else { 0 }
  if start > 0 and run[0] != 0 { units.push(run[0]) }
  for at in start..run.size - 1 by 2 { units.push(order.unit(run[at], run[at + 1])) }
  if has_odd and order is :big and run.last() is some(last) and last != 0 { units.push(last) }
}

// In UTF-16, every other byte of Hindi, Arabic or curly quotes is a space, a tab or a control code.
fn looks_8_bit(run: [u8]) -> Bool {
  for at in 1..run.size {
    if run[at - 1..=at].all(byte => byte > ' ' or byte is '\r' | '\n') { return true }
  }

  false
}

fn decode_8_bit(bytes: [u8]) -> Text {
  if bytes.utf8() is some(valid) { return valid }

  var text = "", at = 0
  while at < bytes.size {
    (char, size) = bytes.decode_char(at) else (from_windows_1252(bytes[at]), 1)
    text.push_char(char)
    at += size
  }

  text
}

// The bytes from 0x80 to 0x9f, which are control characters in Latin-1.
const windows_extras = "€\u{81}‚ƒ„…†‡ˆ‰Š‹Œ\u{8d}Ž\u{8f}\u{90}‘’“”•–—˜™š›œ\u{9d}žŸ".char_list()

fn from_windows_1252(byte: u8) -> Char {
  if 0x80 <= byte <= 0x9f { windows_extras[byte - 0x80] } else { Char(byte) }
}

// Undoes the %20 of a URL, and the \u00a0, \xa0, \n and \/ of a script.
pub fn unescape(text: [u8]) -> Text {
  var bytes = List<u8>(), at = 0
  while at < text.size {
    if text[at] == '%' and hex_at(text, at + 1, 2) is some(code) {
      bytes.push(u8(code))
      at += 3
    } else if text[at] == '\\' and script_escape(text, at) is some((char, size)) {
      bytes.extend("{char}")
      at += size
    } else {
      bytes.push(text[at])
      at += 1
    }
  }

  decode(bytes)
}

fn script_escape(text: [u8], at: Size) -> (Char, Int)? {
  letter = try text.get(at + 1)
  size = match letter {
    'u' => 4
    'x' => 2
    'n' | 'r' | 't' => return (' ', 2)
    '\\' | '/' | '"' | '\'' => return (Char(letter), 2)
    else => return none
  }

  (try Char.of(try hex_at(text, at + 2, size)), size + 2)
}

fn hex_at(text: [u8], at: Int, size: Int) -> u32? {
  u32.of(try (try text.slice(at, at + size)).parse_digits(16))
}

// Makes digits and separators ASCII, turns each run of spaces into one, and drops accents and
// invisible characters. ASCII letters keep their case, so that a note can quote the result.
pub fn simplify(text: Str) -> Text {
  var simple = ""
  for char in text.chars {
    if Int(char) < 128 {
      add_char(edit simple, char)
    } else if unicode.digit_value(char) is some(digit) {
      simple.add_int(digit)
    } else if stand_in(char) is some(ascii) {
      simple.add(ascii)
    } else if unicode.category(char) is :other_number {
      simple.push_char(char)  // A footnote's ¹ mustn't become one more digit.
    } else {
      for part in unicode.nfkd(unicode.fold_full("{char}")).chars { add_char(edit simple, part) }
    }
  }

  simple
}

// This stands for the edge of a cell or a block. It's a space, but not one inside "4 ½".
pub const block_edge = '\u{c}'

// Turns "4 ½" into "4½". Returns none if the text has nothing like that.
pub fn close_up_fractions(text: Str) -> Text? {
  if not ["¼", "½", "¾"].any(sign => text.contains(sign)) { return none }

  var closed = "", digits_end: Size? = none
  for char in text.chars {
    if char is '¼' | '½' | '¾' and digits_end is some(end) { closed.truncate(end) }
    closed.push_char(char)
    if unicode.digit_value(char) is not none {
      digits_end = closed.size
    } else if char == block_edge or not (char.is_space() or is_dropped(char)) {
      digits_end = none
    }
  }

  if closed.size < text.size { closed } else { none }
}

const digits = ascii_set("0123456789")

fn is_mark(char: Char) -> Bool { char is '\\' | '{' | '}' | '~' | '*' | '_' | '`' | '\u{60c}' }

fn is_in_gap(char: Char) -> Bool {
  is_mark(char) or char is ',' | '.' | '\'' | ' ' | ';' | ':' | '!'
}

// Turns LaTeX's 78{,}412 and Markdown's 78,**412** into 78,412. Returns none if the simplified text
// has nothing like that.
pub fn without_marks(simple: Str) -> Text? {
  var plain = "", copied: Size = 0, end: Size = 0
  while simple.bytes[end..].find_in(digits) is some(offset) {
    start = simple.skip(end + offset, digits)
    gap = unicode.split_prefix_where(simple[start..], is_in_gap).0
    end = start + gap.size
    if simple.get(end) is not some('0'..='9') or not gap.chars.any(is_mark) { continue }

    separator = separator_in(gap) else continue
    plain.add("{simple[copied..start]}{separator}")
    copied = end
  }

  if copied == 0 { none } else { plain + simple[copied..] }
}

// The marks of LaTeX, RTF and Markdown, and Arabic's comma, with what each shows as. The longer
// ones come first.
const shown_as: List<(Text, Text)> = [
  (`{\,}`, " "),
  (`{,}`, ","),
  (`{.}`, "."),
  (`\,`, " "),
  (`\;`, " "),
  (`\:`, " "),
  (`\ `, " "),
  (`\~`, " "),
  (`\.`, "."),
  (`\!`, ""),
  ("~~", ""),
  ("~", " "),
  ("*", ""),
  ("_", ""),
  ("`", ""),
  ("\u{60c}", ","),
]

// With no separator, only bold joins digits, since 78*412 is a product.
fn separator_in(gap: Str) -> Text? {
  var shown = Text(gap)
  for (mark, text) in shown_as { shown = shown.replace(mark, text) }
  if shown is "," | ", " | "." | " " | "'" or gap == "**" { shown } else { none }
}

pub const non_letters = ascii_set_where(c => c is not 'a'..='z' | 'A'..='Z')

const joiners = ascii_set(" -_")

// Puts a simplified text in lower case, with one space for whatever joins two of its words. A
// figure's words and a page are compared in this form.
pub fn as_words(simple: Str) -> Text {
  var words = List<u8>()
  words.reserve(simple.size)
  for byte in simple.trim_chars(joiners).bytes {
    if not joiners.has(byte) {
      words.push(byte.lower_ascii())
    } else if words.last() != ' ' {
      words.push(' ')
    }
  }

  words.into_text() else panic("only ASCII bytes were changed")
}

fn add_char(edit simple: Text, char: Char) {
  if char is '!'..='~' {
    simple.push_char(char)
  } else if char is ' ' | '\t'..='\r' | '\u{85}' | '\u{2028}' | '\u{2029}' {
    if not simple.is_empty() and not simple.ends_with(" ") { simple.push(' ') }
  } else if not is_dropped(char) {
    simple.push_char(char)
  }
}

fn is_dropped(char: Char) -> Bool {
  is_accent = char is '\u{300}'..='\u{36f}'
  is_accent or unicode.category(char) is :control or unicode.is_default_ignorable(char)
}

// U+066B and U+066C are Arabic's decimal mark and thousands separator.
table stand_in(char: Char) -> Str? {
  '‘' or '’' or 'ʼ' or '´' or '′' or '\u{66c}' => "'"
  '·' or '∙' or '⋅' or '\u{66b}'        => "."
  '\u{2010}'..='\u{2015}' or '\u{2212}' => "-"
  '¼'                                   => ".25"
  '½'                                   => ".5"
  '¾'                                   => ".75"
  else                                  => none
}
