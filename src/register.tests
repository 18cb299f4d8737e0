import ./samples { register_of }

const header = "figure,value,words,release\n"

fn with_row(row: Str) -> List<Figure> { parse(register_of([row])) }

test "a row gives a figure" {
  [figure] = with_row("March CPI, -4.70% ,Inflation; consumer  prices;,2027-03-15 10:00")
    else panic("there's one row")
  expect figure.name == "March CPI" and figure.words[..2] == ["inflation", "consumer prices"]
  expect figure.words[2..] == ["consumerprices"]
  expect figure.value == Value {
    as_listed: "-4.70%",
    number: Number { digits: 470, exponent: -2 },
    has_decimals: true,
    suffix: :percent,
  }

  expect "{figure.release}" == "2027-03-14T22:00:00.000Z"
  expect in_fiji(figure.release) == "2027-03-15 10:00:00 Fiji time"
}

test "a spreadsheet's file is read, with its columns in any order" {
  text = "\u{feff}Release,Owner,Figure,Words,Value\r\n"
    + "2027-03-15 10:00,Mere,Visitors,\"a, b\",\"1,234,567\"\r\n,,,,\r\nEnd of register,,,,\r\n,,,,\r\n"
  [figure] = parse(text) else panic("there's one row")
  expect figure.value.number == Number { digits: 1_234_567 } and figure.words == ["a", "b"]
}

// With so few choices, rows often share a name, a word or a time.
type Topic = prices | wages
data Row { name: Topic, word: Topic, tenths: u32, is_past: Bool, follows_blank: Bool }

test "every row gives its own figure, in order, however alike the rows are" (rows: List<Row>) {
  var text = copy header
  for row in rows {
    if row.follows_blank { text.add(",,,\n") }
    value = "{Int(row.tenths / 10).with_commas()}.{row.tenths % 10}"
    year = if row.is_past { 1970 } else { 9999 }
    text.add("{row.name.name},\"{value}\",{row.word.name},{year}-06-01 12:00\n")
  }

  figures = parse("{text}end of register")
  expect figures.size == rows.size
  for at, row in rows {
    figure = figures[at]
    expect figure.name == row.name.name and figure.words == [row.word.name]
    expect figure.value.number == Number { digits: row.tenths, exponent: -1 }
    expect "{figure.release}" == "{if row.is_past { 1970 } else { 9999 }}-06-01T00:00:00.000Z"
  }
}

test "a register may list nothing" { expect parse("{header}end of register").is_empty() }

test "a value may have a scale" {
  expect parse_value("$1.2 Million")?.number == Number { digits: 12, exponent: 5 }
}

test "a value that could be misread is refused" {
  value = each("", "4,7", "1.234,5", "1.2.3", "1 234", "1234,567", ",123", "4.", "4.7 t", "TBC")
  expect with_row("a,\"{value}\",,2027-03-15 10:00") fails Unreadable {
    line: 2,
    problem: :bad_value,
  }
}

test "a release time may have its own offset" {
  expect parse_release("2027-03-15T10:00:00+13:00") == parse_release("2027-03-15 09:00")
  expect parse_release("2027-03-14 22:00Z") == parse_release("2027-03-15 10:00")
}

test "an hour that Fiji's clocks repeated is the later one" {
  expect parse_release("2021-01-17 02:30") == parse_release("2021-01-17 02:30+12:00")
}

test "a release time that could be misread is refused" {
  release = each(
    "",
    "2027-03-15",
    "2027-03-15 10",
    "03/04/2027 10:00",
    "2027-02-30 10:00",
    "2027-03-15 02:00 pm",
    "2027-03-15T10:00[Europe/London]",
  )
  expect with_row("a,1,,{release}") fails Unreadable { line: 2, problem: :bad_release }
}

test "each other mistake is reported with its line" {
  expect parse("") fails Unreadable { line: 1, problem: :missing_column }
  expect parse("figure,value,value,words,release\nend of register") fails Unreadable {
    problem: :missing_column,
    ..,
  }

  expect with_row(",1,,2027-03-15 10:00") fails Unreadable { line: 2, problem: :no_name }
  expect with_row("a,1,234,,2027-03-15 10:00") fails Unreadable { line: 2, problem: :bad_csv }
  expect with_row("a,\"1") fails Unreadable { problem: :bad_csv, .. }
  expect with_row("end of register\na,1,,2027-03-15 10:00") fails Unreadable {
    line: 3,
    problem: :row_after_end,
  }
}

test "a register that's cut short anywhere is unreadable" {
  text = "{header}a,1,,2027-03-15 10:00\nendowments,2,,2027-03-15 10:00\nend,3,,2027-03-15 10:00\nend of register"
  expect parse(text).size == 3
  for size in 0..text.size { expect parse(text[..size]) fails Unreadable { .. } }
}

test "damage never crashes the reader" (position: u16, byte: u8) {
  var bytes = copy "{header}a,\"1,234.5 m\",x;y,2027-03-15 10:00+12:00\nend of register\n".bytes
  bytes[Int(position) % bytes.size] = byte
  _ = parse(bytes) catch _ {}
}
