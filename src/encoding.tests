import html
import ./plain_text { simplify }
import ./samples { Encoding }

test "UTF-16 is read in either order" {
  expect decode([0xff, 0xfe, '4', 0, 0xb7, 0, '7', 0]) == "4·7"
  expect decode([0xfe, 0xff, 0, '4', 0x20, 0x2f, 0, '7']) == "4\u{202f}7"
}

test "UTF-16 in an alphabet has no second reading" {
  text = "“16%” शेष – ٧٨ шесть café 78\u{202f}412…\r\nश"
  bytes = each(Encoding.utf16_le, :utf16_be).file_of(text)
  expect decode_as_mixed(bytes) == decode(bytes)
}

test "any bytes can be read as mixed, and that gives no zeros" (bytes: List<u8>) {
  marked = concat([each(Encoding.utf16_le, :utf16_be).file_of(""), bytes])
  expect decode_as_mixed(marked) is some(text) and not text.has('\0')
}

test "a stray byte doesn't spoil the UTF-8 around it" {
  expect decode(['1', 0xa0, '2', 0xc2, 0xa0, '3', 0x92, '4']) == "1\u{a0}2\u{a0}3’4"
}

// HTML reads the references from &#128; to &#255; as Windows-1252.
test "a file in Windows-1252 is searched as the same text in UTF-8 is" {
  for code in 128..=255 {
    expect simplify(decode(['1', u8(code), '2'])) == simplify(html.unescape("1&#{code};2"))
  }
}
