// The folder of sign-offs, if the gate was given one.
import ./search { Match }
import ./signoff

pub type Ledger { path: Path? }

pub fn Ledger.new(path: Path?) -> Ledger { Ledger { path } }

// With no folder, nothing can be signed, so a note has no code.
pub fn Ledger.code_for(self, name: Str, bytes: [u8], listed: [Match]) -> Text? {
  if @path is none { none } else { signoff.code(name, signoff.digest(bytes), listed) }
}
