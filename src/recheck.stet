// The last look at the register and the sign-offs, just before a page or a stand-in is saved.
import ./ledger { Ledger }
import ./register_file { Edition }
import ./verdict { Cleared }

// The register is no longer the one that a page was checked against.
pub data RegisterChanged {}

// A round can be long, and someone may have withdrawn a sign-off or listed a figure since it began.
pub fn is_still_clear(cleared: Cleared, edition: Edition, ledger: Ledger) -> Bool {
  for one in cleared.signoffs {
    if not ledger.still_has(one) { return false }
  }

  if not edition.is_current() { fail RegisterChanged {} }
  true
}
