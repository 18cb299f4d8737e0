// Reads the register, a CSV file with a row for each confidential figure.
//
// A row that was skipped or misread would leave its figure unprotected. So anything doubtful makes
// the whole register unreadable.
import csv
import tzdata
import zone
import ./encoding
import ./number { Number, scale_of }
import ./phrases
import ./plain_text

pub data Figure {
  name: Text,
  value: Value,
  // What pages are searched for. These are as `phrases.as_words` leaves them, and none is empty.
  words: List<Text>,
  // These only tell whether an older sign-off is for this figure, and play no part in a search.
  old_record_words: List<Text>,
  release: Moment,
}

pub data Value {
  as_listed: Text,
  number: Number,
  has_decimals: Bool,  // If it has none, its last zeros may only be there because it was rounded.
  suffix: Suffix,
}

pub type Suffix = bare | percent | scale

// It quotes no cell, since it goes to the log.
pub data Unreadable { line: Int, problem: Problem }

pub table Problem | message: LogLine {
  bad_csv         | "expected a row of CSV, with a cell for each column"
  missing_column  | "expected the columns figure, value, words and release"
  no_name         | "the figure has no name"
  bad_value       | "expected a value such as 4.7%, 1,234,567 or $1.2 million"
  bad_release     | "expected a release time such as 2027-03-15 10:00"
  no_end          | "the last row isn't `end of register`, so some of the register may be missing"
  row_after_end   | "there's a row after `end of register`"
}

pub Unreadable is Shown {
  fn text(self) -> LogLine { "line {@line}: {@problem.message}" }
}

const fiji: zone.Zone = tzdata.load("Pacific/Fiji") else panic("the time zones include Fiji's")

pub fn in_fiji(moment: Moment) -> Text { fiji.format("%Y-%m-%d %H:%M:%S Fiji time", moment) }

// A register that was cut short between two rows would look fine, so it has to say where it ends.
pub fn parse(bytes: [u8]) -> List<Figure> {
  text = encoding.decode(bytes)
  var reader = csv.reader(text, ','), figures = List<Figure>()
  _ = next_row(edit reader)
  header = reader.row.map(cell => cell.trim().lower_ascii())
  columns = Columns.find(header) else fail Unreadable { line: 1, problem: :missing_column }

  while next_row(edit reader) {
    if is_end(reader.row) {
      if next_row(edit reader) {
        fail Unreadable { line: reader.line, problem: :row_after_end }
      }

      return figures
    }

    if reader.row.size != header.size { fail Unreadable { line: reader.line, problem: :bad_csv } }
    figures.push(columns.figure_in(reader.row) catch problem {
      fail Unreadable { line: reader.line, problem }
    })
  }

  fail Unreadable { line: reader.line, problem: :no_end }
}

// Moves to the next row that isn't blank, if there is one.
fn next_row(edit reader: csv.Reader) -> Bool {
  while reader.next() catch e { fail Unreadable { line: e.line, problem: :bad_csv } } {
    if not reader.row.all(cell => cell.is_blank()) { return true }
  }

  false
}

// Only the start of the row counts, so that no other row can be cut down to this one.
fn is_end(row: [Text]) -> Bool { row[0].trim().lower_ascii().starts_with("end of register") }

data Columns { figure: Size, value: Size, words: Size, release: Size }

fn Columns.find(header: [Text]) -> Columns? {
  Columns {
    figure: try only_column(header, "figure"),
    value: try only_column(header, "value"),
    words: try only_column(header, "words"),
    release: try only_column(header, "release"),
  }
}

fn only_column(header: [Text], name: Str) -> Size? {
  if header.count(cell => cell == name) == 1 {
    header.find_where(cell => cell == name)
  } else {
    none
  }
}

fn Columns.figure_in(self, row: [Text]) -> Figure {
  name = row[@figure].trim()
  if name.is_empty() { fail Problem.no_name }

  Figure {
    name,
    value: parse_value(row[@value]) else fail Problem.bad_value,
    words: phrases.parse(row[@words]),
    old_record_words: phrases.as_in_old_records(row[@words]),
    release: parse_release(row[@release].trim()) else fail Problem.bad_release,
  }
}

// The sign is dropped, since a page would say "fell by 4.7".
fn parse_value(cell: Str) -> Value? {
  simple = plain_text.simplify(cell).lower_ascii()
  text = simple.trim().trim_prefix("+").trim_prefix("-").trim_prefix("$")
  end = text.skip(0, ascii_set("0123456789,."))
  number = try parse_number(text[..end])
  unit = text[end..].trim()
  (suffix, power) = match unit {
    "" => (Suffix.bare, 0)
    "%" => (Suffix.percent, 0)
    else => (Suffix.scale, try scale_of(unit))
  }

  Value {
    as_listed: cell.trim(),
    number: number.scaled(power),
    has_decimals: text[..end].has('.'),
    suffix,
  }
}

// Commas may only group thousands, so that 4,7 isn't taken for 47.
fn parse_number(text: Str) -> Number? {
  (whole, decimals) = text.cut('.')
  groups = whole.split(',').list()
  if groups.size > 1 and (groups[0].size > 3 or groups[1..].any(group => group.size != 3)) {
    return none
  }

  if groups[0].is_empty() or decimals == "" { return none }

  var number = Number {}
  for group in groups {
    for byte in group.bytes { number.push_whole(try byte.to_digit(10)) }
  }

  for byte in (decimals else "").bytes { number.push_decimal(try byte.to_digit(10)) }
  number
}

// A time with no offset is Fiji's. If a change of the clocks makes it ambiguous, it's the later
// one.
fn parse_release(text: Str) -> Moment? {
  // A bare date would mean midnight, which is hours too early for most releases.
  if text.get(13) != ':' { return none }

  parsed = try zone.parse_iso8601(text)
  if parsed.offset is none and text.has('[') { return none }  // A zone's name would be ignored.

  match parsed.moment_in(fiji) {
    :unique(moment) | :ambiguous(_, moment) | :skipped(_, moment) => moment
  }
}
