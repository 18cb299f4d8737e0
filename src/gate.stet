// One round of the gate's work brings the public folder and the notes into line with the drafts,
// the register and the clock.
import io
import system
import unix { Change }
import ./audit { Audit }
import ./drafts { Drafts }
import ./ledger { Ledger }
import ./notes { Notes, Section, Wanted }
import ./places { Places }
import ./public { Public }
import ./recheck { RegisterChanged }
import ./register_file { Edition }
import ./standin { Standin }
import ./standin_schedule { StandinSchedule }
import ./tree
import ./wording

// When the next round is due, if nothing changes first.
pub data Alarm { after: Duration, release: Moment? = none }

// The kernel doesn't report every change, as on a network disk, so a round is never far off.
const sweep_interval = 10s

// There may be no register to watch.
const stopped_interval = 1s

pub type Gate {
  places: Places,
  drafts: Drafts,
  standins: StandinSchedule?,
  site: Public,
  notes: Notes,
  ledger: Ledger,
  audit: Audit = Audit.new(),
  register: RegisterState = :not_read,
}
  claim if @register is :readable(edition) { edition.path == @places.register }
  // A newly listed figure has every public page searched again.
  claim if @register is :readable(edition) { @audit.is_from(edition.index) }

type RegisterState = not_read | readable(Edition) | unreadable(reason: Text)

pub fn Gate.open(places: Places, take standin: Standin? = none) -> Gate {
  Gate {
    drafts: Drafts.open(places.staging),
    standins: if take standin is some(page) { StandinSchedule(page) } else { none },
    site: Public.open(places.public),
    notes: Notes.open(places.notes),
    ledger: Ledger(places.signoffs),
    places,
  }
}

// An edit can leave a file's size and time as they were, so a reported change always counts.
pub fn Gate.notice(edit self, staging: [Change], pages: [Change]) {
  for change in staging { @drafts.notice(change) }
  for change in pages { @audit.notice(change) }
}

pub fn Gate.run_round(edit self) -> Alarm {
  // Drafts and stand-ins are checked against the register that the gate was given.
  claim before drafts.examine(edition: edition) { edition.path == old @places.register }
  claim before Standin.put_up(edition: edition) { edition.path == old @places.register }
  claim if old @standins is none { Public.add never called }

  // Unless it asks for another round at once, it has tried each page that it listed, and has had a
  // warning written for each one with a figure under embargo that isn't signed off.
  claim if succeeds and result.after > 0s and @register is :readable(edition) {
    @audit.follows(@ledger)
      and last Public.list returned pages
      and any Clock.now returned now {
        any Notes.show(_, section, wanted) returned _ {
          section is :warnings and every name, stat in pages.files {
            @audit.has_seen(name, stat)
              and if @audit.leaks(edition.index, name, now) {
                wanted.get(section.path_for(name)) is some(some(_))
              }
          }
        }
      }
  }

  check_in_place(@places.staging, @drafts.folder_stat())
  check_in_place(@places.public, @site.stat(""))
  check_in_place(@places.notes, @notes.folder_stat())

  @refresh_register()
  var stopped: Wanted = Map()
  if @register is :unreadable(reason) { stopped[Section.stopped.path] = wording.stopped(reason) }
  @notes.show(:stopped, stopped)

  @ledger.refresh()
  @notes.show(:signoffs, @ledger.notes())

  :readable(edition) = @register else return Alarm { after: stopped_interval }
  pages = @site.list()

  // Deleting or editing a stand-in mustn't put off its page.
  if @standins is not none { @drafts.recheck_promptly(pages, standin_schedule.is_html) }
  @drafts.update(edition, @ledger, @site, pages) catch RegisterChanged(_) {
    return Alarm { after: 0s }
  }

  @notes.show(:held, @drafts.notes())
  var are_standins_up = true
  if edit @standins is some(schedule) {
    are_standins_up = schedule.update(
      edit @drafts,
      edition,
      @ledger,
      @site,
    ) catch RegisterChanged(_) {
      return Alarm { after: 0s }
    }
  }

  is_complete = @audit.update(edition.index, @ledger, @site, pages, Clock.now())
  @notes.show(:warnings, @audit.warnings(pages))
  if not (is_complete and are_standins_up) { return Alarm { after: 0s } }

  @notes.show(:unsearched, @audit.unsearched(pages))
  until_check = @drafts.next_check().map(time => max(time - Clock.monotonic(), 0s)) else forever
  release = [@drafts.next_release(), @standins?.next_release(), @audit.next_release()]
    .filter_map(it => it)
    .min()
  Alarm { after: min(until_check, sweep_interval), release }
}

// The gate would otherwise carry on in a folder that nobody is looking at.
fn check_in_place(path: Path, opened: system.Stat?) {
  if not (io.stat(path) is some(now) and opened is some(then) and now.is_same_file(then)) {
    fail tree.moved(path.display())
  }
}

fn Gate.refresh_register(edit self) {
  if @register is :readable(edition) and edition.is_current() { return }

  @drafts.register_changed()
  @audit.register_changed()
  loaded = Edition.load(@places.register) catch e {
    if not (@register is :unreadable(known) and known == "{e}") {
      Log.line("STOPPED: can't read the register: {e}")
    }

    @register = :unreadable("{e}")
    return
  }

  Log.line("figures in the register: {loaded.index.figures.size}")
  @register = :readable(loaded)
}
