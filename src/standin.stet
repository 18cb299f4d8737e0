// The page that's public in a held draft's place, until the draft goes out.
import error
import io
import ./gate { Places }
import ./register_file

pub type Standin { pub readonly bytes: List<u8> }

pub fn Standin.load(path: Path, places: Places) -> Standin {
  bytes = register_file.read_regular(path) catch e { fail error.other("can't read --standin: {e}") }

  // These are never published, even once their figures are out.
  if io.is_same_file(path, places.register)
      or io.is_within(path, places.notes)
      or (places.signoffs is some(folder) and io.is_within(path, folder)) {
    fail error.other("--standin can't be the register, or inside --notes or --signoffs")
  }

  Standin { bytes }
}
