import file_details
import server/scenarios {
  CommandResult, checkpoint, main_host, read_file, remove_file, run_command, start_command, wait,
  write_file,
}
import ./samples { register_of }
import ./scene {
  arguments, cpi_page, distant_cpi, figures_in, files_in, signoffs_option, start_gate,
}
import ./signing_scene {
  archive, chart, code_in, old_page, only_record, records, run_sign, sign_note, signing_arguments,
  with_signoffs,
}

with scenarios

test "each note that lists figures ends with its own code, which survives a restart" {
  with_signoffs(() => {
    for name in ["old.html", "copy.html"] { write_file("staging/{name}", old_page) }
    write_file("staging/chart.png", chart)
    write_file("public/archive.html", archive)
    notes = ["held/old.html", "held/copy.html", "held/chart.png", "warnings/archive.html"]
    gate = start_gate(signoffs_option)
    codes = notes.map(note => code_in(note))
    expect Set.of(codes).size == notes.size

    gate.signal(:kill)
    _again = start_gate(signoffs_option)
    expect notes.map(note => code_in(note)) == codes
  })
}

test "the folder is kept apart from the other places" {
  with_signoffs(() => {
    outer = each("staging", "public", "notes")
    expect run_command(signing_arguments.replace("signoffs signoffs", "signoffs {outer}/s"))
      == CommandResult { exit_code: 2, stderr: "embargo: --signoffs can't be inside --{outer}\n" }
    expect run_command(signing_arguments.replace(" {outer}", " signoffs/{outer}"))
      == CommandResult { exit_code: 2, stderr: "embargo: --{outer} can't be inside --signoffs\n" }
  })
}

test "neither the gate nor sign starts if the way to the folder goes through a file" {
  with_signoffs(() => {
    write_file("plain", "an ordinary file")
    write_file("staging/clear", "Bula")
    for command in ["", "sign cpi.html 0123 --by Records"] {
      expect run_command("{command} {arguments} --signoffs plain/signoffs").exit_code == 2
    }

    expect files_in("public").is_empty()
  })
}

test "a copy of a record counts, and an editor's backup doesn't" {
  with_signoffs(() => {
    since = checkpoint()
    write_file("register.csv", register_of([distant_cpi]))
    write_file("staging/cpi.html", cpi_page)
    _gate = start_gate(signoffs_option)
    sign_note("held/cpi.html")
    original = only_record()
    write_file("signoffs/copy.txt", read_file(original) else panic("it was saved"))
    remove_file(original)
    wait(3s)
    expect read_file("public/cpi.html") == cpi_page and not since.was_logged("WARNING")
    expect files_in("notes").is_empty()

    main_host().run_function(() => {
      io.rename("signoffs/copy.txt", "signoffs/copy.txt~") catch e { panic("{e}") }
    })

    wait(3s)
    expect read_file("public/cpi.html") == cpi_page and figures_in("warnings/cpi.html") == ["CPI"]
    expect read_file("notes/signoffs.txt") is none
  })
}

test "a note names each record that's damaged or can't be read, for as long as it's there" {
  with_signoffs(() => {
    _gate = start_gate(signoffs_option)
    for name in ["cut.txt", "backup.txt~", "folder/a"] { write_file("signoffs/{name}", "\{") }
    write_file("staging/clear", "Bula")
    wait(3s)
    expect read_file("public/clear") == "Bula"
    expect read_file("notes/signoffs.txt") == """
      These sign-off records count for nothing.

      cut.txt: it's damaged or cut short
      "signoffs/folder": it's a folder

      """

    remove_file("signoffs/cut.txt")
    wait(3s)
    expect read_file("notes/signoffs.txt") is some(note) and not note.contains("cut.txt")
  })
}

test "a note says when the folder is missing, and other pages go out as usual" {
  with_signoffs(() => {
    write_file("staging/clear", "Bula")
    _gate = start_gate("--signoffs later")
    expect read_file("public/clear") == "Bula"
    expect read_file("notes/signoffs.txt") is some(note) and note.contains("No sign-off counts")

    write_file("later/.keep", "")
    wait(3s)
    expect read_file("notes/signoffs.txt") is none
  })
}

test "a sign-off doesn't count while its record or its folder can't be read" {
  with_signoffs(() => {
    write_file("public/a", archive)
    gate = start_gate(signoffs_option)
    sign_note("warnings/a")
    record = only_record()
    file = tree.file_name(record)
    locked: Path = if each(true, false) { "signoffs" } else { "signoffs/{file}" }
    main_host().run_function(() => file_details.chmod(locked, 0) catch e { panic("{e}") })
    if each(false, true) {
      gate.signal(:kill)
      _ = start_command(signing_arguments)
    }

    write_file("staging/clear", "Bula")
    wait(3s)
    expect figures_in("warnings/a") == ["CPI", "GDP"] and read_file("public/clear") == "Bula"
    expect read_file("notes/signoffs.txt") is some(note) and note.contains(locked.display())

    main_host().run_function(() => file_details.chmod(locked, 0o700) catch e { panic("{e}") })
    wait(3s)
    expect figures_in("warnings/a").is_empty() and read_file("notes/signoffs.txt") is none
  })
}

table Version | text: Str                   | has_cpi: Bool | has_gdp: Bool | is_picture: Bool {
  prices      | "inflation 4.7"             | true          | false         | false
  both        | "growth 3,2, inflation 4.7" | true          | true          | false
  picture     | "PNG\0"                     | false         | false         | true
}

type Name = first | second
type Listed = cpi | gdp
type Row = unlisted | pending | put_off | revised

type Step =
  | save(Name, Version)
  | plant(Name, Version)  // in the public folder, by hand
  | sign(Name, is_warning: Bool, keep: Listed?)
  | withdraw(is_oldest: Bool, is_damaged: Bool)
  | list(Listed, Row)
  | restart

type Steps = List<Step> where it.size <= 10

// Each figure comes with whether it had its revised value.
data Signing { path: Text, name: Name, version: Version, figures: List<(Listed, Bool)> }

// What README.md says should be where, worked out with none of the program's code.
type Model {
  drafts: Map<Name, Version> =
    Map.of_pairs([(Name.first, Version.both), (Name.second, Version.picture)]),
  pages: Map<Name, Version> = Map(),
  rows: Map<Listed, Row> = Map.of_pairs([(Listed.cpi, Row.pending), (Listed.gdp, Row.pending)]),
  signings: List<Signing> = [],
}

fn Model.write_register(self) {
  rows = @rows.map((figure, row) => {
    value = "{if figure is :cpi { "4.7" } else { "3.2" }}{if row is :revised { "1" } else { "" }}%"
    release = if row is :put_off { "2027-07-01 10:00" } else { "2027-06-01 10:00" }
    if row is :unlisted { "" } else { "{figure.name},{value},inflation,{release}" }
  })

  write_file("register.csv", register_of([rows[0], rows[1]]))
}

fn Model.as_listed(self, figure: Listed) -> (Listed, Bool) {
  (figure, @rows.get(figure) == :revised)
}

// The figures in the page's warning, or else in its draft's note.
fn Model.noted(self, name: Name, is_warning: Bool) -> List<Listed> {
  version = (if is_warning { @pages.get(name) } else { @drafts.get(name) }) else return []
  if not is_warning and @pages.get(name) == version { return [] }

  Listed.all.filter(figure => {
    is_in = if figure is :cpi { version.has_cpi } else { version.has_gdp }
    is_signed = @signings.any(it => {
      it.name == name and it.version == version and it.figures.has(@as_listed(figure))
    })

    @rows.get(figure) != :unlisted
      and (is_in or (version.is_picture and not is_warning))
      and not is_signed
  })
}

fn note_of(name: Name, is_warning: Bool) -> Text {
  "{if is_warning { "warnings" } else { "held" }}/{name.name}"
}

fn Model.sign(edit self, name: Name, is_warning: Bool, keep: Listed?) {
  noted = @noted(name, is_warning)
  if noted.is_empty() { return }

  figures = noted.filter(figure => keep != figure).map(figure => @as_listed(figure))
  is_allowed = not figures.is_empty() and (keep is none or figures.size < noted.size)
  options = if keep is some(kept) { "--by A --keep {kept.name}" } else { "--by A" }
  before = records()
  result = run_sign(name.name, code_in(note_of(name, is_warning)), options)
  added = records().filter(path => not before.has(path))
  expect (result.exit_code, added.size) == if is_allowed { (0, 1) } else { (1, 0) }

  version =
    (if is_warning { @pages.get(name) } else { @drafts.get(name) }) else panic("it has a note")
  for path in added { @signings.push(Signing { path, name, version, figures }) }
}

fn Model.check(edit self) {
  for name in Name.all {
    if @noted(name, false).is_empty() and @drafts.get(name) is some(draft) { @pages[name] = draft }

    expect (read_file("public/{name.name}") else "none") == (@pages.get(name)?.text else "none")
    for is_warning in [false, true] {
      expected = @noted(name, is_warning).map(figure => Text(figure.name))
      expect figures_in(note_of(name, is_warning)) == expected
    }
  }
}

test "through any history of signing, the folders match a simple model" (steps: Steps) {
  with_signoffs(() => {
    var model = Model {}
    model.write_register()
    for name, version in model.drafts { write_file("staging/{name.name}", version.text) }
    var gate = start_gate(signoffs_option)
    for step in steps {
      match step {
        :save(name, version) => {
          write_file("staging/{name.name}", version.text)
          model.drafts[name] = version
        }
        :plant(name, version) => {
          write_file("public/{name.name}", version.text)
          model.pages[name] = version
        }
        :sign(name, is_warning, keep) => model.sign(name, is_warning, keep)
        :withdraw(is_oldest, is_damaged) => if not model.signings.is_empty() {
          path = model.signings.remove(if is_oldest { 0 } else { model.signings.size - 1 }).path
          if is_damaged { write_file(path, "\{") } else { remove_file(path) }
        }
        :list(figure, row) => {
          model.rows[figure] = row
          model.write_register()
        }
        :restart => {
          gate.signal(:kill)
          gate = start_command(signing_arguments)
        }
      }

      wait(3s)
      model.check()
    }
  })
}
