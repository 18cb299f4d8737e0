// Searches the public folder for figures that are still under embargo, whoever put them there.
import io
import system { Stat }
import unix { Change }
import ./notes { Section, Wanted }
import ./page { Page }
import ./public { Public }
import ./search { Index }
import ./tree { Listing }
import ./verdict
import ./wording

pub type Audit { by_name: Map<Text, Finding> = Map() }

data Finding {
  stat: Stat,
  is_opaque: Bool,
  // The latest release time of the figures in the page, even if that has passed. The clock may yet
  // be put back.
  latest: Moment?,
  warning: Text?,
  retry_at: MonotonicTime? = none,  // It's set if the page couldn't be read.
}

// A large site is searched a little at a time, so that it doesn't delay a release.
const time_per_round = 500ms
const retry_delay = 10s

pub fn Audit.new() -> Audit { Audit {} }

pub fn Audit.register_changed(edit self) { @by_name.clear() }

pub fn Audit.notice(edit self, change: Change) {
  if change.kind is :events_lost { @by_name.clear() }
  _ = @by_name.swap_remove(system.decode_file_name(change.name))
}

// Searches the pages that need it. Returns false if it ran out of time, and some are left.
pub fn Audit.update(edit self, index: Index, site: Public, pages: Listing) -> Bool {
  @by_name.retain((name, finding) => pages.files.get(name) == finding.stat and finding.stands())
  deadline = Clock.monotonic() + time_per_round
  for name, stat in pages.files {
    if @by_name.has(name) { continue }
    if Clock.monotonic() >= deadline { return false }

    @by_name[name] = search_page(index, site, name, stat)
  }

  true
}

fn Finding.stands(self) -> Bool {
  if @retry_at is some(time) and Clock.monotonic() >= time { return false }

  is_under_embargo = @latest is some(release) and Clock.now() < release
  is_under_embargo == (@warning is not none)
}

fn search_page(index: Index, site: Public, name: Str, stat: Stat) -> Finding {
  bytes = site.read(name) catch io.Error(_) {
    retry_at = Clock.monotonic() + retry_delay
    return Finding { stat, is_opaque: true, latest: none, warning: none, retry_at }
  }

  page = Page(name, bytes)
  matches = index.matches(page)
  early = verdict.under_embargo(matches, Clock.now())
  for found in early {
    Log.line("WARNING: the public page {name} contains {found.figure.name}, which is under embargo")
  }

  Finding {
    stat,
    is_opaque: page.is_opaque,
    latest: matches.map(found => found.figure.release).max(),
    warning: if early.is_empty() { none } else { wording.warning(name, early) },
  }
}

// An earlier warning stays until its page has been searched again.
pub fn Audit.warnings(self, pages: Listing) -> Wanted {
  var wanted: Wanted = Map()
  for folder in pages.unreadable_folders { wanted["{Section.warnings.path}/{folder}"] = none }
  for name, _ in pages.files {
    path = Section.warnings.path_for(name)
    if @by_name.get(name) is some(finding) and finding.retry_at is none {
      if finding.warning is some(text) { notes.want(edit wanted, path, text) }
    } else {
      notes.want(edit wanted, path, none)
    }
  }

  wanted
}

// Lists what the warnings don't cover: pictures, links, and whatever the gate may not read.
pub fn Audit.unsearched(self, pages: Listing) -> Wanted {
  var names = copy pages.unreadable_folders
  for name, finding in @by_name {
    if finding.is_opaque { names.push(name) }
  }

  if names.is_empty() { return Map() }
  Map.of_pairs([(Text(Section.unsearched.path), some(wording.unsearched(names.sorted())))])
}
