// The page that's public in a held draft's place, until the draft goes out.
import error
import io
import ./ledger { Ledger }
import ./places { Places }
import ./public { Public }
import ./recheck
import ./register_file { Edition, lists }
import ./verdict

pub type Standin { pub readonly bytes: List<u8> }

pub fn Standin.load(path: Path, places: Places) -> Standin {
  bytes = register_file.read_regular(path) catch e { fail error.other("can't read --standin: {e}") }

  // These are never published, even once their figures are out.
  if io.is_same_file(path, places.register)
      or io.is_within(path, places.notes)
      or (places.signoffs is some(folder) and io.is_within(path, folder)) {
    fail error.other("--standin can't be the register, or inside --notes or --signoffs")
  }

  Standin { bytes }
}

pub type Outcome = put_up | try_again | waiting(until: Moment)

// It's checked as a draft is, since its text or the page's name may give a figure away.
pub fn Standin.put_up(self, name: Str, edition: Edition, ledger: Ledger, site: Public) -> Outcome {
  // It replaces nothing, since its one way to save a file needs the name to be free.
  claim never uses files except [files.read, io.Folder.make_folders, io.Folder.save_new]
  claim (succeeds and result is :put_up) == (Public.add returned _)

  // What goes up is the stand-in, under this name, as it was cleared by the real clock.
  claim before Public.add(_, cleared) {
    cleared.name == name and cleared.bytes == @bytes and last Clock.now returned cleared.at
  }

  // After the check, the register was read again, and had just the figures that were searched for.
  claim before Public.add(_, cleared) {
    verdict.judge returned _ and after verdict.judge returned _ {
      any io.read(path, _) returned bytes { path == edition.path and lists(bytes, cleared.index) }
    }
  }

  // So was each sign-off that it goes up on.
  claim before Public.add(_, cleared) {
    verdict.judge returned _ and after verdict.judge returned _ {
      every one in cleared.signoffs {
        any Ledger.still_has(_, asked) returned true { asked == one }
      }
    }
  }

  if site.stat(name) is not none { return :try_again }

  match verdict.judge(edition.index, ledger.for_page(name), name, @bytes, Clock.now()) {
    :held(hold) => {
      reason: LogLine = if hold.page.is_opaque {
        "it can't be searched"
      } else {
        "it or that name has a figure"
      }

      Log.line("can't use --standin as {name} until {hold.until}: {reason}")
      :waiting(hold.until)
    }
    :cleared(cleared) => {
      if not recheck.is_still_clear(cleared, edition, ledger) { return :try_again }

      site.add(cleared)
      Log.line("put up a stand-in for {name}")
      :put_up
    }
  }
}
