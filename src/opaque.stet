// Tells whether a file has more in it than can be searched, such as a picture or compressed data.
import ./encoding

// The start of a video is enough to show that it's binary, and decoding the rest would take
// seconds.
const head_bytes = 65_536

// Returns none for a binary file.
pub fn readable_text(bytes: [u8]) -> Text? {
  if bytes.size > head_bytes and is_binary(encoding.decode(bytes[..head_bytes])) { return none }

  source = encoding.decode(bytes)
  if is_binary(source) { none } else { source }
}

fn is_binary(text: Str) -> Bool { text.has('\0') or text.first_bytes(1024).contains("%PDF-") }

const control_characters = ascii_set_where(c => c < ' ' and c is not '\t'..='\r')

pub fn has_control_characters(text: Str) -> Bool { text.find_in(control_characters) is not none }

// Looks for the label of a data URL, or of a part of a saved mail or a single-file web page.
pub fn has_encoded_data(text: Str) -> Bool {
  lower = text.lower_ascii()
  if not lower.contains("base64") and not lower.contains("quoted-printable") { return false }

  unspaced = lower.replace(" ", "")
  [";base64,", "transfer-encoding:base64", "transfer-encoding:quoted-printable"].any(
    label => unspaced.contains(label)
  )
}

const base64_characters = ascii_set_where(c => c is 'a'..='z' | 'A'..='Z' | '0'..='9' | '+' | '/')
const min_base64_run = 1_000

// A notebook's picture has no label. This isn't for passages, where the values of a data file may
// have been joined into one run.
pub fn has_base64_run(text: [u8]) -> Bool {
  // A run that's long enough has to cover one of these places.
  for at in 0..text.size by min_base64_run {
    end = text.skip(at, base64_characters)
    if end >= min_base64_run and text.skip(end - min_base64_run, base64_characters) == end {
      return true
    }
  }

  false
}
