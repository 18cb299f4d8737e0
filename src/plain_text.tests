import html
import ./samples { Encoding }

test "UTF-16 is read in either order" {
  expect decode([0xff, 0xfe, '4', 0, 0xb7, 0, '7', 0]) == "4·7"
  expect decode([0xfe, 0xff, 0, '4', 0x20, 0x2f, 0, '7']) == "4\u{202f}7"
}

test "UTF-16 in an alphabet has no second reading" {
  text = "“16%” शेष – ٧٨ шесть café 78\u{202f}412…\r\nश"
  bytes = each(Encoding.utf16_le, :utf16_be).file_of(text)
  expect decode_as_mixed(bytes) == decode(bytes)
}

test "any bytes can be read as mixed, and that gives no zeros" (bytes: List<u8>) {
  marked = concat([each(Encoding.utf16_le, :utf16_be).file_of(""), bytes])
  expect decode_as_mixed(marked) is some(text) and not text.has('\0')
}

test "a stray byte doesn't spoil the UTF-8 around it" {
  expect decode(['1', 0xa0, '2', 0xc2, 0xa0, '3', 0x92, '4']) == "1\u{a0}2\u{a0}3’4"
}

// HTML reads the references from &#128; to &#255; as Windows-1252.
test "a file in Windows-1252 is searched as the same text in UTF-8 is" {
  for code in 128..=255 {
    expect simplify(decode(['1', u8(code), '2'])) == simplify(html.unescape("1&#{code};2"))
  }
}

test "escapes are undone, and what only looks like one is kept" {
  expect unescape(`1%2C234%C2%A05 1\u202f234\xa0`) == "1,234\u{a0}5 1\u{202f}234\u{a0}"
  expect unescape(`4.7% up \under \ud800 %2`) == `4.7% up \under \ud800 %2`
}

test "other scripts' digits and separators become ASCII" {
  expect simplify("४.७ ٤٫٧ ４．７ 𝟒·𝟕 4½ 1’234") == "4.7 4.7 4.7 4.7 4.5 1'234"
}

test "every kind of space is one space, and invisible characters go" {
  expect simplify(" 1\u{a0}234\u{202f}567\r\n\t 8\u{200b}9\u{ad}0\u{1b}") == "1 234 567 890"
}

test "accents go, and footnote marks stay" {
  expect simplify("Café Économie 1,234¹") == "Cafe economie 1,234¹"
}

test "any bytes can be simplified" (bytes: List<u8>) {
  simple = simplify(unescape(decode(bytes)))
  expect not simple.contains("  ") and not simple.contains("\n")
}

test "a text's words are in lower case, with one space between them" (parts: List<Text>) {
  text = parts.join(each("", " ", "-", "_ -"))
  words = text.split_in(ascii_set(" -_")).filter(word => not word.is_empty())
  expect as_words(text) == words.join(" ").lower_ascii()
}
