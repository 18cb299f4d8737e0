// The `sign` command. It works a page's note out afresh, so it doesn't need the gate to be running.
import error
import io
import unicode
import ./gate { Places }
import ./ledger { Ledger }
import ./page { Page }
import ./register_file { Edition }
import ./search { Index, Match }
import ./signoff { Identity, Signoff }
import ./verdict
import ./wording

pub data Request { page: Text, code: Text, by: Text, keep: List<Text> }

type Side = draft | public_page

// The note that a code was read from.
data Note {
  sha256: Text,
  listed: List<Match>,
  unsigned: List<Match>,  // what's left of those, if someone else has signed since
}

// Saves one record, and returns what to tell the signer.
pub fn sign(places: Places, folder: Path, request: Request) -> Text {
  claim never uses files except [files.read, ledger.save]

  if unicode.trim(request.by).is_empty() { fail error.other("--by can't be blank") }

  var known = Ledger(folder)
  known.refresh()
  earlier = known.for_page(request.page)
  edition = Edition.load(places.register) catch e {
    fail error.other("can't read the register: {e}")
  }

  note = find_note(:draft, places.staging, edition.index, earlier, request)
    else find_note(:public_page, places.public, edition.index, earlier, request)
    else fail error.other("that code fits neither the draft nor the public page as they are now")

  made = note.sign(request, Clock.now())
  file = ledger.save(folder, made) catch e { fail error.other("can't save the record: {e}") }
  wording.signed(made, file, signoff.unsigned(note.unsigned, [made]))
}

fn find_note(side: Side, top: Path, index: Index, earlier: [Signoff], request: Request) -> Note? {
  bytes = io.Folder.open_to_read(top).read(request.page) catch e {
    if e.reason is not :missing { Log.line("embargo: can't read {e}") }
    return none
  }

  page = Page(request.page, bytes)
  matches = match side {
    :draft => verdict.possible_matches(index, page)
    :public_page => index.matches(page)
  }

  early = verdict.under_embargo(matches, Clock.now())
  sha256 = signoff.digest(bytes)
  own = signoff.for_bytes(earlier, request.page, bytes)

  // Two people may sign from one note, so each that the page has had between signings is tried.
  for count in reverse 0..=own.size {
    listed = signoff.unsigned(early, own[..count])
    if signoff.code(request.page, sha256, listed) == request.code {
      return Note { sha256, listed, unsigned: signoff.unsigned(listed, own) }
    }
  }

  none
}

fn Note.sign(self, request: Request, at: Moment) -> Signoff {
  for name in request.keep {
    if not @listed.any(found => found.figure.name == name) {
      fail error.other("the note lists no figure called {name}")
    }
  }

  if @unsigned.all(found => request.keep.has(found.figure.name)) {
    fail error.other("nothing is left to sign")
  }

  signed = @listed.filter(found => not request.keep.has(found.figure.name))
  figures = signed.map(found => Identity.of(found.figure))
  Signoff { page: request.page, sha256: @sha256, figures, by: request.by, at }
}
