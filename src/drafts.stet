// Follows each draft in the staging folder, until it's published.
import io
import system { Stat }
import unix { Change }
import ./ledger { Ledger }
import ./notes { Section, Wanted }
import ./public { Public }
import ./recheck
import ./register_file { Edition, lists }
import ./retry { Retry, retry_delay }
import ./signoff { Signoff }
import ./tree { Listing }
import ./verdict { Span }
import ./wording
import ./writers { Writers }

pub type Drafts {
  staging: io.Folder,
  by_name: Map<Text, Draft> = Map(),
  unreadable_folders: List<Text> = [],
  writers: Writers = Writers.new(),
  checks_made: Int = 0,
}

// What was decided, which stands while the draft and its public page stay as they were.
data Draft {
  stat: Stat,
  public_stat: Stat?,
  state: State,
  check: Int = 0,  // the number of its last check, among those of all drafts
}

type State = unchecked(check_at: MonotonicTime) | published | held(Held) | stuck(Retry)

// It's checked again when any of its page's sign-offs comes or goes.
data Held { until: Moment, note: Text, span: Span, signoffs: List<Signoff> }

// A held draft that has nothing public under its name. Each check that holds it gives a new one.
pub data Vacancy { name: Text, check: Int }

// A draft has to stay as it is for this long, in case it's being saved in several goes.
const settling_time = 1s

pub fn Drafts.open(path: Path) -> Drafts { Drafts { staging: io.Folder.open_to_read(path) } }

pub fn Drafts.folder_stat(self) -> Stat? { @staging.stat() }

// A published draft needs nothing, since its bytes are out whatever the register now says.
pub fn Drafts.register_changed(edit self) {
  for _, edit draft in @by_name {
    if draft.state is :held(_) { draft.state = :unchecked(Clock.monotonic()) }
  }
}

pub fn Drafts.notice(edit self, change: Change) {
  @writers.notice(change)
  if change.kind is :events_lost { @by_name.clear() }
  _ = @by_name.swap_remove(system.decode_file_name(change.name))
}

pub fn Drafts.next_release(self) -> Moment? {
  @by_name
    .filter_map((_, draft) => if draft.state is :held(held) { held.span.until } else { none })
    .min()
}

pub fn Drafts.next_check(self) -> MonotonicTime? {
  @by_name
    .filter_map((_, draft) => match draft.state {
      :unchecked(check_at) => some(check_at)
      :stuck(retry) => some(retry.at)
      :published | :held(_) => none
    })
    .min()
}

// Publishes or holds each draft that's new, has changed or is due.
pub fn Drafts.update(edit self, edition: Edition, ledger: Ledger, site: Public, pages: Listing) {
  @take_stock(pages)
  for name, edit draft in @by_name {
    if not draft.is_due(name, ledger) {
      // This only needs a new note, so it waits for the pages that the same release lets out.
      if draft.has_stale_note() { draft.state = settling() }
      continue
    }

    @checks_made += 1
    draft.check = @checks_made
    draft.state = examine(
      @staging,
      edit @writers,
      name,
      draft,
      edition,
      ledger,
      site,
    ) catch io.Error(failure) {
      draft.state.stuck_on(name, "{failure}")
    }

    if draft.state is :published {
      draft.public_stat = site.stat(name) catch _ { none }
    }
  }
}

// If the public page of one of these drafts has changed, the next update checks the draft without
// waiting for it to settle again.
pub fn Drafts.recheck_promptly(edit self, pages: Listing, applies_to: fn(Str) -> Bool) {
  for name, edit draft in @by_name {
    public_stat = pages.files.get(name)
    if draft.public_stat == public_stat or not applies_to(name) { continue }

    draft.public_stat = public_stat
    draft.state = draft.state.prompt_recheck()
  }
}

pub fn Drafts.vacancies(self) -> List<Vacancy> {
  claim every vacancy in result { @holds(vacancy.name) }

  @by_name.filter_map((name, draft) => draft.vacancy(name))
}

pub fn Drafts.has(self, vacancy: Vacancy) -> Bool {
  @by_name.get(vacancy.name)?.vacancy(vacancy.name) == vacancy
}

// The gate's own page isn't a change that the draft has to be checked again for.
pub fn Drafts.note_filled(edit self, vacancy: Vacancy, public_stat: Stat?) {
  claim @has_states_of(old self)

  if edit @by_name.get(vacancy.name) is some(draft) { draft.public_stat = public_stat }
}

pub spec fn Drafts.holds(self, name: Str) -> Bool {
  @by_name.get(name) is some(draft) and draft.state is :held(_)
}

// A held draft's state includes its release time and its note.
pub spec fn Drafts.has_states_of(self, other: Drafts) -> Bool {
  every name: Text {
    @by_name.get(name).map(draft => draft.state)
      == other.by_name.get(name).map(draft => draft.state)
  }
}

// Every draft that isn't public has a note that says why.
pub fn Drafts.notes(self) -> Wanted {
  var wanted: Wanted = Map()
  for name, draft in @by_name {
    text: Text? = match draft.state {
      :published => continue
      :unchecked(_) => none
      :held(held) => held.note
      :stuck(retry) => wording.stuck(name, retry.reason)
    }

    notes.want(edit wanted, Section.held.path_for(name), text)
  }

  for name in @unreadable_folders {
    text = wording.stuck(name, "the folder can't be read")
    notes.want(edit wanted, Section.held.path_for(name), text)
  }

  wanted
}

fn Drafts.take_stock(edit self, pages: Listing) {
  listing = tree.list(@staging, tree.is_ignored)
  @unreadable_folders = listing.unreadable_folders
  @by_name.retain((name, _) => listing.files.has(name))
  for name, stat in listing.files {
    public_stat = pages.files.get(name)
    if @by_name.get(name) is some(known)
        and known.stat == stat
        and known.public_stat == public_stat {
      continue
    }

    @by_name[name] = Draft { stat, public_stat, state: settling() }
  }
}

fn Draft.vacancy(self, name: Str) -> Vacancy? {
  if @state is :held(_) and @public_stat is none { Vacancy { name, check: @check } } else { none }
}

fn Draft.is_due(self, name: Str, ledger: Ledger) -> Bool {
  match @state {
    :unchecked(check_at) => Clock.monotonic() >= check_at
    :published => false
    :held(held) => Clock.now() >= held.until or held.signoffs != ledger.for_page(name)
    :stuck(retry) => Clock.monotonic() >= retry.at
  }
}

fn Draft.has_stale_note(self) -> Bool {
  now = Clock.now()
  @state is :held(held) and now < held.until and not held.span.has(now)
}

fn settling() -> State { :unchecked(Clock.monotonic() + settling_time) }

// A draft that has settled, or begun to, needn't do so again.
fn State.prompt_recheck(self) -> State {
  match self {
    :held(_) => :unchecked(Clock.monotonic())
    :unchecked(check_at) => :unchecked(check_at)
    :published | :stuck(_) => settling()
  }
}

fn State.stuck_on(self, name: Str, reason: Str, delay: Duration = retry_delay) -> State {
  earlier: Retry? = if self is :stuck(retry) { retry } else { none }
  :stuck(Retry.after(earlier, "publish {name}", reason, delay))
}

// Publishes the draft if it may go out, and returns its new state.
fn examine(
  staging: io.Folder,
  edit writers: Writers,
  name: Str,
  draft: Draft,
  edition: Edition,
  ledger: Ledger,
  site: Public,
) -> State {
  // What's published is this draft, as it was read and then cleared by the real clock.
  claim before Public.publish(_, cleared) {
    cleared.name == name and last Clock.now returned cleared.at
  }

  claim before Public.publish(_, cleared) {
    any io.Folder.read(folder, path, _) returned bytes {
      folder.name == staging.name and path == name and bytes == cleared.bytes
    }
  }

  // Its writer was found to have finished.
  claim before Public.publish(_, _) {
    any Writers.check(name: asked) returned writing { asked == name and writing is :finished }
  }

  // After the check, the register was read again and found to be the one that the check used.
  claim before Public.publish(_, cleared) {
    identical(cleared.index, edition.index) and after verdict.judge returned _ {
      any Edition.is_current(asked) returned true { identical(asked, edition) }
    }
  }

  // What it held then was a readable register, of just the figures that the page was searched for.
  claim before Public.publish(_, cleared) {
    verdict.judge returned _ and after verdict.judge returned _ {
      any io.read(path, _) returned bytes { path == edition.path and lists(bytes, cleared.index) }
    }
  }

  // Each sign-off that it goes out on was also read from a whole record after the check.
  claim before Public.publish(_, cleared) {
    verdict.judge returned _ and after verdict.judge returned _ {
      every one in cleared.signoffs {
        any Ledger.still_has(_, asked) returned true { asked == one }
      }
    }
  }

  // The tests come after the read, so that they cover a write that began during it.
  bytes = staging.read(name)
  writing = writers.check(staging, name, draft.stat)
  if writing is :open {
    return draft.state.stuck_on(name, "it's still being written")
  }

  if staging.stat(name) != draft.stat { return settling() }
  if site.has(name, bytes) { return :published }

  signoffs = ledger.for_page(name)
  match verdict.judge(edition.index, signoffs, name, bytes, Clock.now()) {
    :held(hold) => {
      Log.line("held {name} until {hold.until}")
      note = wording.held(name, hold, ledger.code_for(name, bytes, hold.matches))
      :held(Held { until: hold.until, note, span: hold.span, signoffs })
    }
    :cleared(cleared) => {
      // Only publishing waits for this, so a held draft gets its note and its stand-in at once.
      if writing is :unsure(until) {
        delay = until - Clock.monotonic()
        return draft.state.stuck_on(name, "its writer may not have finished", delay)
      }

      if not recheck.is_still_clear(cleared, edition, ledger) { return settling() }

      site.publish(cleared)
      Log.line("published {name}")
      for one in cleared.signoffs {
        Log.line("the page {name} went out on a sign-off by {one.by}")
      }

      :published
    }
  }
}
