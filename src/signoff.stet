// What a person signs: that one page, with just these bytes, gives away none of some figures.
import codec
import json { Json }
import sha256
import ./register { Figure }
import ./search { Match }

pub data Signoff { page: Text, sha256: Text, figures: List<Identity>, by: Text, at: Moment }

Signoff is Json { is_saved = true }

// A figure stays the same one while these do, even if its release time moves.
pub data Identity { name: Text, value: Text, words: List<Text> }

Identity is Json { is_saved = true }

pub fn Identity.of(figure: Figure) -> Identity {
  Identity { name: figure.name, value: figure.value.as_listed, words: figure.words.sorted() }
}

// Records from before punctuation was ignored in the register's words name a figure like this.
fn Identity.in_old_records(figure: Figure) -> Identity {
  Identity {
    name: figure.name,
    value: figure.value.as_listed,
    words: figure.old_record_words.sorted(),
  }
}

spec fn Signoff.names(self, figure: Figure) -> Bool {
  @figures.has(Identity.of(figure)) or @figures.has(Identity.in_old_records(figure))
}

// Whether one of these is for this very page and this very figure.
pub spec fn frees(signoffs: [Signoff], page: Str, bytes: [u8], figure: Figure) -> Bool {
  any one in signoffs {
    one.page == page and one.sha256 == digest(bytes) and one.names(figure)
  }
}

// Returns those that are for this page with these bytes. Most pages have none, and aren't hashed.
pub fn for_bytes(signoffs: [Signoff], page: Str, bytes: [u8]) -> List<Signoff> {
  claim every one in result { one.page == page and one.sha256 == digest(bytes) }
  claim every figure: Figure {
    is_listed(result, figure) == frees(signoffs, page, bytes, figure)
  }

  if signoffs.is_empty() { return [] }

  page_digest = digest(bytes)
  signoffs.filter(one => one.page == page and one.sha256 == page_digest)
}

pub spec fn is_listed(signoffs: [Signoff], figure: Figure) -> Bool {
  any one in signoffs { one.names(figure) }
}

// Returns the matches whose figures are in none of these sign-offs.
pub fn unsigned(matches: [Match], signoffs: [Signoff]) -> List<Match> {
  claim every found in result { matches.has(found) and not is_listed(signoffs, found.figure) }
  claim every found in matches { result.has(found) or is_listed(signoffs, found.figure) }

  matches.filter(found => not signoffs.any(one => one.lists(found.figure)))
}

// Returns the sign-offs that have the figure of one of these matches.
pub fn used_by(matches: [Match], signoffs: [Signoff]) -> List<Signoff> {
  claim every one in result { signoffs.has(one) }
  claim every found in matches {
    is_listed(result, found.figure) == is_listed(signoffs, found.figure)
  }

  signoffs.filter(one => matches.any(found => one.lists(found.figure)))
}

fn Signoff.lists(self, figure: Figure) -> Bool {
  @figures.has(Identity.of(figure)) or @figures.has(Identity.in_old_records(figure))
}

// A record is JSON and then a checksum, since damage could otherwise name another page or figure.
pub fn Signoff.as_record(self) -> Text {
  body = json.pretty(json.encode(self))
  "{body}{checksum_line(body)}"
}

// Returns none if the record is damaged or cut short.
pub fn Signoff.parse(record: [u8]) -> Signoff? {
  body = record[..try record.find_bytes(checksum_label)]
  if record[body.size..] != checksum_line(body).bytes { return none }
  json.decode_saved<Signoff>(body) catch _ { none }
}

pub spec fn records(bytes: [u8], one: Signoff) -> Bool {
  Signoff.parse(bytes) returns _ and Signoff.parse(bytes) == one
}

const checksum_label = "\nChecksum: "

fn checksum_line(body: [u8]) -> Text { "{checksum_label}{digest(body)}\n" }

// This is what `sha256sum` prints.
pub fn digest(bytes: [u8]) -> Text { codec.hex(sha256.sha256(bytes)) }

const code_size = 20

// Stands for all that a note was about, so that nobody can sign what they haven't seen.
pub fn code(page: Str, page_digest: Str, listed: [Match]) -> Text {
  var figures = listed.map(found => json.encode(Identity.of(found.figure))).sorted()
  figures.dedup()
  digest("{json.quote(page)} {page_digest} {figures.join(" ")}").first_bytes(code_size)
}
