// Searches the public folder for figures that are still under embargo, whoever put them there.
import io
import system { Stat }
import unix { Change }
import ./ledger { Ledger }
import ./notes { Section, Wanted }
import ./page { Page }
import ./public { Public }
import ./retry { retry_delay }
import ./search { Index }
import ./signoff { Signoff, frees }
import ./tree { Listing }
import ./verdict { Span }
import ./wording

pub type Audit { by_name: Map<Text, Finding> = Map() }

data Finding {
  stat: Stat,
  is_opaque: Bool,
  signoffs: List<Signoff>,  // those for the page's name, when it was searched
  // The latest release time of the figures in the page that aren't signed off, even if that has
  // passed. The clock may yet be put back.
  latest: Moment?,
  warning: Text?,
  span: Span = Span {},
  retry_at: MonotonicTime? = none,  // It's set if the page couldn't be read.
  as_read: ProofOnly<PageRead?> = proof_only(none),
}

data PageRead { name: Text, bytes: List<u8>, page: Page }

// Whether a number in the page gives away a figure that's under embargo at this time, and isn't
// signed off for it.
spec fn Finding.leaks(self, index: Index, time: Moment) -> Bool {
  @as_read is some(searched) and any position, figure in index.figures {
    index.is_in(searched.page, position)
      and time < figure.release
      and not frees(@signoffs, searched.name, searched.bytes, figure)
  }
}

spec fn Finding.is_from(self, index: Index) -> Bool {
  (@as_read is none) == (@retry_at is not none) and every time: Moment {
    @leaks(index, time) == (@latest is some(release) and time < release)
  }
}

// Whether nothing is remembered from a search for another register's figures.
pub spec fn Audit.is_from(self, index: Index) -> Bool {
  every _, finding in @by_name { finding.is_from(index) }
}

// Whether reading the page has been tried since it got this size, time and inode.
pub spec fn Audit.has_seen(self, name: Str, stat: Stat) -> Bool {
  @by_name.get(name) is some(finding) and finding.stat == stat
}

// Whether nothing is remembered from before a sign-off came or went.
pub spec fn Audit.follows(self, ledger: Ledger) -> Bool {
  every name, finding in @by_name { finding.signoffs == ledger.for_page(name) }
}

pub spec fn Audit.leaks(self, index: Index, name: Str, time: Moment) -> Bool {
  @by_name.get(name) is some(finding) and finding.leaks(index, time)
}

pub spec fn Audit.warns_of(self, name: Str) -> Bool {
  @by_name.get(name) is some(finding) and finding.retry_at is none and finding.warning is not none
}

// A large site is searched a little at a time, so that it doesn't delay a release.
const time_per_round = 500ms

pub fn Audit.new() -> Audit { Audit {} }

pub fn Audit.register_changed(edit self) { @by_name.clear() }

pub fn Audit.notice(edit self, change: Change) {
  if change.kind is :events_lost { @by_name.clear() }
  _ = @by_name.swap_remove(system.decode_file_name(change.name))
}

pub fn Audit.next_release(self) -> Moment? {
  @by_name.filter_map((_, finding) => finding.span.until).min()
}

// Searches the pages that need it. Returns false if it ran out of time, and some are left.
pub fn Audit.update(
  edit self,
  index: Index,
  ledger: Ledger,
  site: Public,
  pages: Listing,
  now: Moment,
) -> Bool {
  proved require @is_from(index)
  claim @is_from(index) and @follows(ledger)
  claim if result {
    every name, stat in pages.files { @has_seen(name, stat) }
  }

  // A page has a warning just when it has a figure that's under embargo, and isn't signed off.
  claim every name, _ in @by_name { @warns_of(name) == @leaks(index, name, now) }

  started = Clock.monotonic()
  @by_name.retain((name, finding) => {
    pages.files.get(name) == finding.stat
      and finding.signoffs == ledger.for_page(name)
      and finding.stands(now, started)
  })

  deadline = started + time_per_round
  for name, stat in pages.files {
    invariant @is_from(index) and @follows(ledger)
    invariant every done, its_stat in pages.files {
      @has_seen(done, its_stat) or (_rest.has(done) and not @by_name.has(done))
    }

    invariant every done, _ in @by_name { @warns_of(done) == @leaks(index, done, now) }

    if @by_name.has(name) { continue }
    if Clock.monotonic() >= deadline { return false }

    @by_name[name] = search_page(index, ledger, site, name, stat, now)
  }

  true
}

fn Finding.stands(self, now: Moment, monotonic: MonotonicTime) -> Bool {
  if @retry_at is some(time) and monotonic >= time { return false }
  if not @span.has(now) { return false }

  is_under_embargo = @latest is some(release) and now < release
  is_under_embargo == (@warning is not none)
}

fn search_page(
  index: Index,
  ledger: Ledger,
  site: Public,
  name: Str,
  stat: Stat,
  now: Moment,
) -> Finding {
  // The finding is about this very page, unless that couldn't be read.
  claim if result.retry_at is none {
    any io.Folder.read(_, path, _) returned bytes {
      path == name
        and result.as_read is some(searched)
        and searched.name == name
        and searched.bytes == bytes
        and searched.page == Page(name, bytes)
    }
  } else {
    result.is_opaque and io.Folder.read failed _
  }

  claim result.stat == stat and result.signoffs == ledger.for_page(name) and result.is_from(index)
  claim (result.warning is not none) == result.leaks(index, now)

  signoffs = ledger.for_page(name)
  bytes = site.read(name) catch io.Error(_) {
    retry_at = Clock.monotonic() + retry_delay
    return Finding { stat, is_opaque: true, signoffs, latest: none, warning: none, retry_at }
  }

  page = Page(name, bytes)
  matches = signoff.unsigned(index.matches(page), signoff.for_bytes(signoffs, name, bytes))
  early = verdict.under_embargo(matches, now)
  for found in early {
    Log.line("WARNING: the public page {name} contains {found.figure.name}, which is under embargo")
  }

  Finding {
    stat,
    is_opaque: page.is_opaque,
    signoffs,
    latest: verdict.latest_release(matches),
    span: Span.around(now, matches),
    warning: if early.is_empty() {
      none
    } else {
      wording.warning(name, page, early, ledger.code_for(name, bytes, early))
    },
    as_read: proof_only(some(PageRead { name, bytes, page })),
  }
}

// An earlier warning stays until its page has been searched again.
pub fn Audit.warnings(self, pages: Listing) -> Wanted {
  claim every name, _ in pages.files {
    if @warns_of(name) { result.get(Section.warnings.path_for(name)) is some(some(_)) }
  }

  var wanted: Wanted = Map()
  for folder in pages.unreadable_folders { wanted["{Section.warnings.path}/{folder}"] = none }
  for name, _ in pages.files {
    invariant every done, _ in pages.files {
      if not _rest.has(done) and @warns_of(done) {
        wanted.get(Section.warnings.path_for(done)) is some(some(_))
      }
    }

    path = Section.warnings.path_for(name)
    if @by_name.get(name) is some(finding) and finding.retry_at is none {
      if finding.warning is some(text) { notes.want(edit wanted, path, text) }
    } else {
      notes.want(edit wanted, path, none)
    }
  }

  wanted
}

// Lists what the warnings don't cover: pictures, links, and whatever the gate may not read.
pub fn Audit.unsearched(self, pages: Listing) -> Wanted {
  var names = copy pages.unreadable_folders
  for name, finding in @by_name {
    if finding.is_opaque { names.push(name) }
  }

  if names.is_empty() { return Map() }
  Map.of_pairs([(Text(Section.unsearched.path), some(wording.unsearched(names.sorted())))])
}
