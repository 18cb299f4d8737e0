// Decides which held drafts get the stand-in, and when each is tried.
import io
import ./drafts { Drafts, Vacancy }
import ./ledger { Ledger }
import ./public { Public }
import ./register_file { Edition }
import ./retry { Retry }
import ./standin { Standin }

// A draft that's checked again has a new vacancy, so its stand-in is tried again too.
pub type StandinSchedule { page: Standin, attempts: Map<Vacancy, Attempt> = Map() }

// When a vacancy's stand-in is next tried.
type Attempt = due | waiting(until: Moment) | failed(Retry)

// Many stand-ins are saved a few at a time, so that they don't delay a page that's signed or
// mended.
const time_per_round = 250ms

pub fn StandinSchedule.new(take page: Standin) -> StandinSchedule { StandinSchedule { page } }

pub fn is_html(name: Str) -> Bool {
  lower = name.lower_ascii()
  lower.ends_with(".html") or lower.ends_with(".htm")
}

pub fn StandinSchedule.next_release(self) -> Moment? {
  @attempts.filter_map((_, attempt) => if attempt is :waiting(until) { until } else { none }).min()
}

// Gives a stand-in to each held page that has nothing public under its name. Returns false if it
// gave way to other work, and some are left.
pub fn StandinSchedule.update(
  edit self,
  edit drafts: Drafts,
  edition: Edition,
  ledger: Ledger,
  site: Public,
) -> Bool {
  claim before Standin.put_up(_, name) { is_html(name) and (old drafts).holds(name) }

  // No draft's state, release time or note is changed by this.
  claim drafts.has_states_of(old drafts)

  @attempts.retain((vacancy, _) => drafts.has(vacancy))
  vacancies = drafts.vacancies()
  release = drafts.next_release()
  deadline = Clock.monotonic() + time_per_round
  for vacancy in vacancies {
    name = vacancy.name
    if not is_html(name) { continue }

    edit attempt = @attempts.get_or_insert(vacancy, :due)
    if not attempt.is_due() { continue }
    if Clock.monotonic() >= deadline or (release is some(time) and Clock.now() >= time) {
      return false
    }

    outcome = @page.put_up(name, edition, ledger, site) catch io.Error(failure) {
      attempt = attempt.failed_on(name, "{failure}")
      continue
    }

    attempt = if outcome is :waiting(until) { :waiting(until) } else { :due }
    if outcome is :put_up {
      drafts.note_filled(vacancy, site.stat(name) catch _ { none })
    }
  }

  true
}

fn Attempt.is_due(self) -> Bool {
  match self {
    :due => true
    :waiting(until) => Clock.now() >= until
    :failed(retry) => Clock.monotonic() >= retry.at
  }
}

fn Attempt.failed_on(self, name: Str, reason: Str) -> Attempt {
  earlier: Retry? = if self is :failed(retry) { retry } else { none }
  :failed(Retry.after(earlier, "save --standin as {name}", reason))
}
