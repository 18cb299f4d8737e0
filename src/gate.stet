// One round of the gate's work brings the public folder and the notes into line with the drafts,
// the register and the clock.
import ./drafts { Drafts, RegisterChanged }
import ./notes { Notes, Section, Wanted }
import ./public { Public }
import ./register_file { Edition }
import ./wording

pub data Places { register: Path, staging: Path, public: Path, notes: Path }

pub type Gate {
  places: Places,
  drafts: Drafts,
  site: Public,
  notes: Notes,
  register: RegisterState = :not_read,
}

type RegisterState = not_read | readable(Edition) | unreadable(reason: Text)

pub fn Gate.open(places: Places) -> Gate {
  Gate {
    drafts: Drafts.open(places.staging),
    site: Public.open(places.public),
    notes: Notes.open(places.notes),
    places,
  }
}

pub fn Gate.run_round(edit self) {
  @refresh_register()
  var stopped: Wanted = Map()
  if @register is :unreadable(reason) { stopped[Section.stopped.path] = wording.stopped(reason) }
  @notes.show(:stopped, stopped)

  :readable(edition) = @register else return
  @drafts.update(edition, @site, @site.list()) catch RegisterChanged(_) {}
  @notes.show(:held, @drafts.notes())
}

fn Gate.refresh_register(edit self) {
  if @register is :readable(edition) and edition.is_current() { return }

  @drafts.register_changed()
  loaded = Edition.load(@places.register) catch e {
    if not (@register is :unreadable(known) and known == "{e}") {
      Log.line("STOPPED: can't read the register: {e}")
    }

    @register = :unreadable("{e}")
    return
  }

  Log.line("figures in the register: {loaded.index.figures.size}")
  @register = :readable(loaded)
}
