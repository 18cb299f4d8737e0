// What the notes and `sign` say.
import ./occurrences { Locator }
import ./page { Page }
import ./register
import ./search { Match }
import ./signoff { Signoff }
import ./verdict { Hold }

pub fn held(name: Str, hold: Hold, code: Str?) -> Text {
  var note = "{name} is held until {register.in_fiji(hold.until)}.\n"
  if hold.page.is_opaque {
    note.add("\nIt has a picture or other data that can't be searched, ")
    note.add("so it waits for every figure below.\n")
  }

  note + describe(hold.page, hold.matches, code)
}

pub fn stuck(name: Str, reason: Str) -> Text { "{name} can't be published yet: {reason}\n" }

pub fn stopped(reason: Str) -> Text {
  "Nothing is being published, because the register can't be read.\n{reason}\n"
}

pub fn warning(name: Str, page: Page, matches: [Match], code: Str?) -> Text {
  heading = "WARNING: {name} is public, and contains a figure that's under embargo.\n"
  heading + describe(page, matches, code)
}

pub fn unsearched(names: [Text]) -> Text {
  "These public files can't be fully searched, so check them by hand.\n\n{names.join("\n")}\n"
}

pub fn no_signoffs(reason: Str) -> Text {
  "No sign-off counts, because their folder can't be read.\n{reason}\n"
}

pub fn bad_records(damaged: [Text], unreadable: [Text]) -> Text {
  lines = damaged.map(file => "{file}: it's damaged or cut short") + unreadable
  "These sign-off records count for nothing.\n\n{lines.join("\n")}\n"
}

pub fn signed(made: Signoff, record: Str, left: [Match]) -> Text {
  names = left.map(found => found.figure.name)
  """
    {made.by} signed off {made.page}.
    Signed:       {made.figures.map(figure => figure.name).join("; ")}
    Still counts: {if names.is_empty() { "nothing" } else { names.join("; ") }}
    Record:       {record}
    """
}

// The latest release comes first.
fn describe(page: Page, matches: [Match], code: Str?) -> Text {
  var text = "", locator = Locator(page)
  for found in matches.sorted_by(found => -found.figure.release.ms()) {
    text.add("""

      Figure:   {found.figure.name} ({found.figure.value.as_listed})
      Release:  {register.in_fiji(found.figure.release)}

      """)
    places = locator.locate(found.hits)
    for place in places.shown {
      text.add("Found as: {place.written}\nIn:       {place.excerpt}\n")
    }

    if places.has_more { text.add("It's in more places, which aren't shown.\n") }
  }

  if code is some(given) { text.add("\nCode: {given}\n") }
  text
}
