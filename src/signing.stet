// The `sign` command. It works a page's note out afresh, so it doesn't need the gate to be running.
import error
import io
import unicode
import ./ledger { Ledger }
import ./page { Page }
import ./places { Places }
import ./register_file { Edition }
import ./search { Index, Match }
import ./signoff { Identity, Signoff }
import ./verdict
import ./wording

pub data Request { page: Text, code: Text, by: Text, keep: List<Text> }

type Side = draft | public_page

// The note that a code was read from.
data Note {
  sha256: Text,
  listed: List<Match>,
  unsigned: List<Match>,  // what's left of those, if someone else has signed since
}

// Saves one record, and returns what to tell the signer.
pub fn sign(places: Places, folder: Path, request: Request) -> Text {
  claim never uses files except [files.read, ledger.save]

  // The record is for the page that was named, as it was read.
  claim before ledger.save(_, made) {
    made.page == request.page and any io.Folder.read(_, path, _) returned bytes {
      path == request.page and made.sha256 == signoff.digest(bytes)
    }
  }

  // It has just the figures of a note with the code that was given, less those kept.
  claim before ledger.save(_, made) {
    any find_note returned found {
      found is some(note)
        and signoff.code(made.page, made.sha256, note.listed) == request.code
        and is_all_but(made, note.listed, request.keep)
    }
  }

  if unicode.trim(request.by).is_empty() { fail error.other("--by can't be blank") }

  var known = Ledger(folder)
  known.refresh()
  earlier = known.for_page(request.page)
  edition = Edition.load(places.register) catch e {
    fail error.other("can't read the register: {e}")
  }

  note = find_note(:draft, places.staging, edition.index, earlier, request)
    else find_note(:public_page, places.public, edition.index, earlier, request)
    else fail error.other("that code fits neither the draft nor the public page as they are now")

  made = note.sign(request, Clock.now())
  file = ledger.save(folder, made) catch e { fail error.other("can't save the record: {e}") }
  wording.signed(made, file, signoff.unsigned(note.unsigned, [made]))
}

spec fn is_all_but(made: Signoff, listed: [Match], keep: [Text]) -> Bool {
  every figure: Identity {
    made.figures.has(figure)
      == (not keep.has(figure.name) and any found in listed { Identity.of(found.figure) == figure })
  }
}

fn find_note(side: Side, top: Path, index: Index, earlier: [Signoff], request: Request) -> Note? {
  claim if result is some(note) {
    signoff.code(request.page, note.sha256, note.listed) == request.code
      and any io.Folder.read(_, path, _) returned bytes {
        path == request.page and note.sha256 == signoff.digest(bytes)
      }
  }

  bytes = io.Folder.open_to_read(top).read(request.page) catch e {
    if e.reason is not :missing { Log.line("embargo: can't read {e}") }
    return none
  }

  page = Page(request.page, bytes)
  matches = match side {
    :draft => verdict.possible_matches(index, page)
    :public_page => index.matches(page)
  }

  early = verdict.under_embargo(matches, Clock.now())
  sha256 = signoff.digest(bytes)
  own = signoff.for_bytes(earlier, request.page, bytes)

  // Two people may sign from one note, so each that the page has had between signings is tried.
  for count in reverse 0..=own.size {
    listed = signoff.unsigned(early, own[..count])
    if signoff.code(request.page, sha256, listed) == request.code {
      return Note { sha256, listed, unsigned: signoff.unsigned(listed, own) }
    }
  }

  none
}

fn Note.sign(self, request: Request, at: Moment) -> Signoff {
  claim if succeeds {
    result.page == request.page
      and result.sha256 == @sha256
      and is_all_but(result, @listed, request.keep)
  }

  for name in request.keep {
    if not @listed.any(found => found.figure.name == name) {
      fail error.other("the note lists no figure called {name}")
    }
  }

  if @unsigned.all(found => request.keep.has(found.figure.name)) {
    fail error.other("nothing is left to sign")
  }

  signed = @listed.filter(found => not request.keep.has(found.figure.name))
  figures = signed.map(found => Identity.of(found.figure))
  Signoff { page: request.page, sha256: @sha256, figures, by: request.by, at }
}
