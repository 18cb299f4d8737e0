import ./encoding { decode }
import ./escapes { unescape }

test "other scripts' digits and separators become ASCII" {
  expect simplify("४.७ ٤٫٧ ４．７ 𝟒·𝟕 4½ 1’234") == "4.7 4.7 4.7 4.7 4.5 1'234"
}

test "every kind of space is one space, and invisible characters go" {
  expect simplify(" 1\u{a0}234\u{202f}567\r\n\t 8\u{200b}9\u{ad}0\u{1b}") == "1 234 567 890"
}

test "accents go, and footnote marks stay" {
  expect simplify("Café Économie 1,234¹") == "Cafe economie 1,234¹"
}

test "any bytes can be simplified" (bytes: List<u8>) {
  simple = simplify(unescape(decode(bytes)))
  expect not simple.contains("  ") and not simple.contains("\n")
}
