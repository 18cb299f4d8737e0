// What the notes say.
import ./register
import ./search { Match }
import ./verdict { Hold }

pub fn held(name: Str, hold: Hold) -> Text {
  var note = "{name} is held until {register.in_fiji(hold.until)}.\n"
  if hold.is_opaque {
    note.add("\nIt has a picture or other data that can't be searched, ")
    note.add("so it waits for every figure in the register.\n")
  }

  note + describe(hold.matches)
}

pub fn stuck(name: Str, reason: Str) -> Text { "{name} can't be published yet: {reason}\n" }

pub fn stopped(reason: Str) -> Text {
  "Nothing is being published, because the register can't be read.\n{reason}\n"
}

pub fn warning(name: Str, matches: [Match]) -> Text {
  "WARNING: {name} is public, and contains a figure that's under embargo.\n{describe(matches)}"
}

pub fn unsearched(names: [Text]) -> Text {
  "These public files can't be fully searched, so check them by hand.\n\n{names.join("\n")}\n"
}

// The latest release comes first.
fn describe(matches: [Match]) -> Text {
  var text = ""
  for found in matches.sorted_by(found => -found.figure.release.ms()) {
    text.add("""

      Figure:   {found.figure.name} ({found.figure.value.as_listed})
      Release:  {register.in_fiji(found.figure.release)}
      Found as: {found.written}
      In:       {found.excerpt}

      """)
  }

  text
}
