import server/scenarios {
  CommandResult, read_file, remove_file, run_command, start_command, wait, write_file,
}
import ./signing_scene { archive, arguments, chart, code_in, old_page, start_gate, with_signoffs }

with scenarios

test "each note that lists figures ends with its own code, which survives a restart" {
  with_signoffs(() => {
    for name in ["old.html", "copy.html"] { write_file("staging/{name}", old_page) }
    write_file("staging/chart.png", chart)
    write_file("public/archive.html", archive)
    notes = ["held/old.html", "held/copy.html", "held/chart.png", "warnings/archive.html"]
    gate = start_gate()
    codes = notes.map(note => code_in(note))
    expect Set.of(codes).size == notes.size

    gate.signal(:kill)
    _again = start_gate()
    expect notes.map(note => code_in(note)) == codes
  })
}

test "the folder is kept apart from the other places" {
  with_signoffs(() => {
    outer = each("staging", "public", "notes")
    expect run_command(arguments.replace("signoffs signoffs", "signoffs {outer}/s"))
      == CommandResult { exit_code: 2, stderr: "embargo: --signoffs can't be inside --{outer}\n" }
    expect run_command(arguments.replace(" {outer}", " signoffs/{outer}"))
      == CommandResult { exit_code: 2, stderr: "embargo: --{outer} can't be inside --signoffs\n" }
  })
}

test "a note names each record that's damaged or can't be read, for as long as it's there" {
  with_signoffs(() => {
    _gate = start_gate()
    for name in ["cut.txt", "backup.txt~", "folder/a"] { write_file("signoffs/{name}", "\{") }
    write_file("staging/clear", "Bula")
    wait(3s)
    expect read_file("public/clear") == "Bula"
    expect read_file("notes/signoffs.txt") == """
      These sign-off records count for nothing.

      cut.txt: it's damaged or cut short
      "signoffs/folder": it's a folder

      """

    remove_file("signoffs/cut.txt")
    wait(3s)
    expect read_file("notes/signoffs.txt") is some(note) and not note.contains("cut.txt")
  })
}

test "a note says when the folder is missing, and other pages go out as usual" {
  with_signoffs(() => {
    write_file("staging/clear", "Bula")
    _gate = start_command(arguments.replace("signoffs signoffs", "signoffs later"))
    wait(3s)
    expect read_file("public/clear") == "Bula"
    expect read_file("notes/signoffs.txt") is some(note) and note.contains("No sign-off counts")

    write_file("later/.keep", "")
    wait(3s)
    expect read_file("notes/signoffs.txt") is none
  })
}
