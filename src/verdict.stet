// Decides whether a draft may go public yet.
import ./occurrences { Hits }
import ./page { Page }
import ./register { Figure }
import ./search { Index, Match }
import ./signoff { Signoff, frees }

pub type Verdict = cleared(Cleared) | held(Hold)

// Publishing takes one of these and nothing else, so it writes the very bytes that were checked.
pub type Cleared {
  pub readonly name: Str,
  pub readonly bytes: [u8],
  pub readonly at: Moment,
  pub readonly index: read Index,
  pub readonly signoffs: List<Signoff>,  // those that it goes out on
}
  // No figure that's found in these bytes is still under embargo, unless it's signed off for them.
  claim every found in @index.matches(Page(@name, @bytes)) {
    found.figure.release <= @at or frees(@signoffs, @name, @bytes, found.figure)
  }
  // Nor is any that one of their numbers gives away, whatever the search returned.
  claim every position, figure in @index.figures {
    if @index.is_in(Page(@name, @bytes), position) {
      figure.release <= @at or frees(@signoffs, @name, @bytes, figure)
    }
  }
  // For a file that can't be searched, that goes for every figure.
  claim if Page(@name, @bytes).is_opaque {
    every figure in @index.figures {
      figure.release <= @at or frees(@signoffs, @name, @bytes, figure)
    }
  }

pub data Hold {
  until: Moment,
  matches: List<Match>,  // the figures that it waits for
  span: Span,
  page: Page,
}

// The time between two releases, for which a note's list of figures stays right.
pub data Span { from: Moment? = none, until: Moment? = none }

pub fn Span.around(now: Moment, matches: [Match]) -> Span {
  releases = matches.map(found => found.figure.release)
  Span {
    from: releases.filter(release => release <= now).max(),
    until: releases.filter(release => release > now).min(),
  }
}

pub fn Span.has(self, time: Moment) -> Bool {
  not (@from is some(start) and time < start) and not (@until is some(end) and time >= end)
}

pub fn judge(index: Index, signoffs: [Signoff], name: Str, bytes: [u8], now: Moment) -> Verdict {
  claim if result is :cleared(cleared) {
    cleared.name == name
      and cleared.bytes == bytes
      and cleared.at == now
      and identical(cleared.index, index)
  }

  // A page waits for the latest release time among its matches that aren't signed off.
  claim if result is :held(hold) {
    every found in index.matches(Page(name, bytes)) {
      found.figure.release <= hold.until or frees(signoffs, name, bytes, found.figure)
    }
  }

  // It's never held for nothing, or for longer than that.
  claim if result is :held(hold) { now < hold.until }
  claim if result is :held(hold) {
    any found in hold.matches { found.figure.release == hold.until }
  }

  claim if result is :held(hold) {
    every found in hold.matches {
      is_possible(index, Page(name, bytes), found.figure)
        and now < found.figure.release
        and not frees(signoffs, name, bytes, found.figure)
    }
  }

  // Its note is given each figure that it waits for.
  claim if result is :held(hold) {
    every position, figure in index.figures {
      may_be_in = Page(name, bytes).is_opaque or index.is_in(Page(name, bytes), position)
      if may_be_in and now < figure.release and not frees(signoffs, name, bytes, figure) {
        any found in hold.matches { found.figure == figure }
      }
    }
  }

  page = Page(name, bytes)
  matches = possible_matches(index, page)
  early = under_embargo(matches, now)
  own = signoff.for_bytes(signoffs, name, bytes)
  waiting = signoff.unsigned(early, own)
  if latest_release(waiting) is some(until) {
    return :held(Hold { until, matches: waiting, span: Span.around(now, matches), page })
  }

  used = signoff.used_by(early, own)
  prove every found in early { frees(used, name, bytes, found.figure) }

  :cleared(Cleared { name, bytes, at: now, index, signoffs: used })
}

spec fn is_possible(index: Index, page: Page, figure: Figure) -> Bool {
  any position, listed in index.figures {
    listed == figure and (page.is_opaque or index.is_in(page, position))
  }
}

// A draft that can't be searched may have any figure, so each counts as a match with no hits.
pub fn possible_matches(index: Index, page: Page) -> List<Match> {
  claim every found in result { is_possible(index, page, found.figure) }
  claim every position, figure in index.figures {
    if page.is_opaque or index.is_in(page, position) {
      any found in result { found.figure == figure }
    }
  }

  var matches = index.matches(page)
  if not page.is_opaque { return matches }

  for figure in index.figures {
    if not matches.any(found => found.figure == figure) {
      matches.push(Match { figure, hits: Hits.new() })
    }
  }

  matches
}

pub fn latest_release(matches: [Match]) -> Moment? {
  claim every found in matches { result is some(latest) and found.figure.release <= latest }
  claim if result is some(latest) {
    any found in matches { found.figure.release == latest }
  }

  matches.map(found => found.figure.release).max()
}

pub fn under_embargo(matches: [Match], now: Moment) -> List<Match> {
  claim every found in matches { result.has(found) == (now < found.figure.release) }

  matches.filter(found => now < found.figure.release)
}
