// Decides whether a draft may go public yet.
import ./page { Page }
import ./search { Index, Match }

pub type Verdict = cleared(Cleared) | held(Hold)

// Publishing takes one of these and nothing else, so it writes the very bytes that were checked.
pub type Cleared {
  pub readonly name: Str,
  pub readonly bytes: [u8],
  pub readonly at: Moment,
  pub readonly index: read Index,
}
  // No figure that's found in these bytes is still under embargo.
  claim every found in @index.matches(Page(@name, @bytes)) { found.figure.release <= @at }
  // Nor is any that one of their numbers gives away, whatever the search returned.
  claim every position, figure in @index.figures {
    if @index.is_in(Page(@name, @bytes), position) { figure.release <= @at }
  }
  // A file that can't be searched gives nothing away, since no figure at all is under embargo.
  claim if Page(@name, @bytes).is_opaque {
    every figure in @index.figures { figure.release <= @at }
  }

pub data Hold {
  until: Moment,
  matches: List<Match>,  // those that are under embargo
  page: Page,
}

pub fn judge(index: Index, name: Str, bytes: [u8], now: Moment) -> Verdict {
  claim if result is :cleared(cleared) {
    cleared.name == name
      and cleared.bytes == bytes
      and cleared.at == now
      and identical(cleared.index, index)
  }

  // A page waits for the latest release time among its matches.
  claim if result is :held(hold) {
    every found in index.matches(Page(name, bytes)) { found.figure.release <= hold.until }
  }

  // It's never held for nothing, or for longer than that.
  claim if result is :held(hold) { now < hold.until }
  claim if result is :held(hold) {
    (any found in index.matches(Page(name, bytes)) { found.figure.release == hold.until })
      or (Page(name, bytes).is_opaque
        and any figure in index.figures { figure.release == hold.until })
  }

  // Its note is given each figure in it that's under embargo.
  claim if result is :held(hold) {
    every position, figure in index.figures {
      if index.is_in(Page(name, bytes), position) and now < figure.release {
        any found in hold.matches { found.figure == figure }
      }
    }
  }

  page = Page(name, bytes)
  matches = index.matches(page)
  var until = now
  for found in matches { until = max(until, found.figure.release) }
  if page.is_opaque {
    spec for_matches = until
    for figure in index.figures {
      invariant until == for_matches or any listed in index.figures { listed.release == until }

      until = max(until, figure.release)
    }
  }

  if until == now { return :cleared(Cleared { name, bytes, at: now, index }) }

  :held(Hold { until, matches: under_embargo(matches, now), page })
}

pub fn under_embargo(matches: [Match], now: Moment) -> List<Match> {
  claim every found in matches { result.has(found) == (now < found.figure.release) }

  matches.filter(found => now < found.figure.release)
}
