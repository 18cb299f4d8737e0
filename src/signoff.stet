// What a person signs: that one page, with just these bytes, gives away none of some figures.
import codec
import json { Json }
import sha256
import ./register { Figure }
import ./search { Match }

// A figure stays the same one while these do, even if its release time moves.
pub data Identity { name: Text, value: Text, words: List<Text> }

Identity is Json { is_saved = true }

pub fn Identity.of(figure: Figure) -> Identity {
  Identity { name: figure.name, value: figure.value.as_listed, words: figure.words.sorted() }
}

// This is what `sha256sum` prints.
pub fn digest(bytes: [u8]) -> Text { codec.hex(sha256.sha256(bytes)) }

const code_size = 20

// Stands for all that a note was about, so that nobody can sign what they haven't seen.
pub fn code(page: Str, page_digest: Str, listed: [Match]) -> Text {
  var figures = listed.map(found => json.encode(Identity.of(found.figure))).sorted()
  figures.dedup()
  digest("{json.quote(page)} {page_digest} {figures.join(" ")}").first_bytes(code_size)
}
