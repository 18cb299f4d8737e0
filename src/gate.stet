// One round of the gate's work brings the public folder and the notes into line with the drafts,
// the register and the clock.
import ./audit { Audit }
import ./drafts { Drafts, RegisterChanged }
import ./notes { Notes, Section, Wanted }
import ./public { Public }
import ./register_file { Edition }
import ./wording

pub data Places { register: Path, staging: Path, public: Path, notes: Path }

pub type Gate {
  places: Places,
  drafts: Drafts,
  site: Public,
  notes: Notes,
  audit: Audit = Audit.new(),
  register: RegisterState = :not_read,
}

type RegisterState = not_read | readable(Edition) | unreadable(reason: Text)

pub fn Gate.open(places: Places) -> Gate {
  Gate {
    drafts: Drafts.open(places.staging),
    site: Public.open(places.public),
    notes: Notes.open(places.notes),
    places,
  }
}

// Returns whether there's more to do right away.
pub fn Gate.run_round(edit self) -> Bool {
  @refresh_register()
  var stopped: Wanted = Map()
  if @register is :unreadable(reason) { stopped[Section.stopped.path] = wording.stopped(reason) }
  @notes.show(:stopped, stopped)

  :readable(edition) = @register else return false
  pages = @site.list()
  @drafts.update(edition, @site, pages) catch RegisterChanged(_) { return true }
  @notes.show(:held, @drafts.notes())

  is_complete = @audit.update(edition.index, @site, pages)
  @notes.show(:warnings, @audit.warnings(pages))
  if is_complete { @notes.show(:unsearched, @audit.unsearched(pages)) }
  not is_complete
}

fn Gate.refresh_register(edit self) {
  if @register is :readable(edition) and edition.is_current() { return }

  @drafts.register_changed()
  @audit.register_changed()
  loaded = Edition.load(@places.register) catch e {
    if not (@register is :unreadable(known) and known == "{e}") {
      Log.line("STOPPED: can't read the register: {e}")
    }

    @register = :unreadable("{e}")
    return
  }

  Log.line("figures in the register: {loaded.index.figures.size}")
  @register = :readable(loaded)
}
