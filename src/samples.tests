// Helpers that build registers and files for any test.
import ./register { Figure }
import ./search { Index }

// Each row has a figure's name, value, words and release.
pub fn register_of(rows: [Str]) -> Text {
  "figure,value,words,release\n{rows.join("\n")}\nend of register\n"
}

pub fn figures_of(rows: [Str]) -> List<Figure> {
  register.parse(register_of(rows)) catch e { panic("{e}") }
}

// These rows have no release, since it makes no difference to a search.
pub fn index_of(rows: [Text]) -> Index {
  dated = rows.map(row => "{row},2027-03-15 10:00")
  Index(figures_of(dated.map(row => row[..])))
}

pub type Encoding = utf16_le | utf16_be | utf8

pub fn Encoding.encode(self, text: Str) -> List<u8> {
  match self {
    :utf16_le => text.to_utf16().flat_map(unit => unit.le_bytes())
    :utf16_be => text.to_utf16().flat_map(unit => unit.be_bytes())
    :utf8 => copy text.bytes
  }
}

// Encodes a whole file, which begins with a byte-order mark.
pub fn Encoding.file_of(self, text: Str) -> List<u8> { @encode("\u{feff}{text}") }
