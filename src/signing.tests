import server/scenarios {
  CommandResult, checkpoint, main_host, power_loss, read_file, run_command, set_disk_fault,
  write_file,
}
import ./samples { register_of }
import ./scene { arguments, cpi, gdp, interrupt, signoffs_option, start_gate }
import ./signing_scene {
  archive, chart, code_in, old_page, only_record, records, run_sign, with_signoffs,
}

with scenarios

// Saves a draft, and returns its code. The gate is stopped again.
fn code_for_draft(name: Str, contents: Str) -> Text {
  write_file("staging/{name}", contents)
  start_gate(signoffs_option).signal(:kill)
  code_in("held/{name}")
}

fn expect_refused(result: CommandResult, why: Str) {
  expect result.exit_code == 1 and result.stdout == "" and result.stderr.contains(why)
  expect records().is_empty()
}

test "signing leaves one record, and says what was signed and what still counts" {
  with_signoffs(() => {
    code = code_for_draft("charts/cpi.png", chart)
    at = Moment.from_ms(checkpoint().at)
    result = run_sign("charts/cpi.png", code, "--by 'Mere Tui' --keep CPI")
    expect result == CommandResult {
      stdout: """
        Mere Tui signed off charts/cpi.png.
        Signed:       Visitors; GDP
        Still counts: CPI
        Record:       {only_record()}

        """,
    }

    saved = Signoff.parse(read_file(only_record()) else "") else panic("the record is whole")
    expect saved.page == "charts/cpi.png" and saved.by == "Mere Tui" and at <= saved.at < at + 1s
    expect saved.sha256 == signoff.digest(chart)
    expect saved.figures.map(it => "{it.name} {it.value}") == ["Visitors 1,234,567", "GDP 3.2%"]
  })
}

test "a kept name leaves out all figures of that name" {
  with_signoffs(() => {
    write_file("register.csv", register_of([cpi, gdp, cpi.replace("4.73", "1.9")]))
    result = run_sign("chart.png", code_for_draft("chart.png", chart), "--by A --keep CPI")
    expect result.stdout.contains("Signed:       GDP\nStill counts: CPI; CPI\n")
  })
}

test "a blank name, a wrong --keep or nothing to sign is refused" {
  with_signoffs(() => {
    code = code_for_draft("chart.png", chart)
    for (options, why) in [
      ("--by ''", "blank"),
      ("--by ' \u{a0}'", "blank"),
      ("--by A --keep CIP", "no figure called CIP"),
      ("--by A --keep CPI --keep Visitors --keep GDP", "nothing is left"),
    ] {
      expect_refused(run_sign("chart.png", code, options), why)
    }
  })
}

test "a code is refused once its page or its figures have changed, and for any other page" {
  with_signoffs(() => {
    code = code_for_draft("old.html", old_page)
    write_file("staging/copy.html", old_page)
    for name in ["copy.html", "missing.html", "../register.csv"] {
      expect_refused(run_sign(name, code), "fits neither")
    }

    (path, contents) = each(
      ("staging/old.html", old_page.replace("too.", "too!")),
      ("register.csv", register_of([cpi, "Year,2011,,2027-03-01 21:01"])),
      ("register.csv", register_of([cpi.replace("4.73", "4.71")])),
    )
    write_file(path, contents)
    expect_refused(run_sign("old.html", code), "fits neither")
  })
}

test "nothing is recorded if the register can't be read, or the record can't be saved" {
  with_signoffs(() => {
    code = code_for_draft("old.html", old_page)
    elsewhere = "{arguments} --signoffs missing"
    expect_refused(run_command("sign old.html {code} --by A {elsewhere}"), "can't save")

    set_disk_fault(each(:full, :error, :error_after(1)))
    expect_refused(run_sign("old.html", code), "can't save")

    write_file("register.csv", "figure,value,words,release\n{cpi}\n")
    expect_refused(run_sign("old.html", code), "can't read the register")
  })
}

test "signing needs the folder, apart from the other places" {
  with_signoffs(() => {
    code = code_for_draft("old.html", old_page)
    for option in ["", "--signoffs staging/s", "--signoffs public/s", "--signoffs public"] {
      expect run_command("sign old.html {code} --by A {arguments} {option}").exit_code == 2
    }
  })
}

test "a public page's code is accepted, whatever its draft says" {
  with_signoffs(() => {
    write_file("public/a", archive)
    _ = code_for_draft("a", old_page)
    expect run_sign("a", code_in("warnings/a")).stdout.contains("CPI; GDP\nStill counts: nothing\n")
  })
}

test "two people can sign from one note, while there's something left to sign" {
  with_signoffs(() => {
    code = code_for_draft("a", archive)
    expect run_sign("a", code, "--by A --keep GDP").exit_code == 0
    expect run_sign("a", code, "--by B --keep GDP").stderr.contains("nothing is left")
    expect run_sign("a", code, "--by B --keep CPI").stdout.contains("GDP\nStill counts: nothing\n")
    expect records().size == 2
  })
}

// Runs `sign`, and has `interfere` run just before one of its file operations. Returns its exit
// code, or none if it was done by then.
fn while_signing(code: Str, options: Str, interfere: concurrent fn()) -> Int? {
  interrupt(80, () => run_sign("a", code, options).exit_code, interfere)
}

test "two people who sign at the same moment both get their record" {
  with_signoffs(() => {
    code = code_for_draft("a", archive)
    exit_code = while_signing(code, "--by A --keep GDP", () => {
      expect run_sign("a", code, "--by B --keep CPI").exit_code == 0
    }) else return

    expect exit_code == 0 and records().size == 2

    since = checkpoint()
    _gate = start_gate(signoffs_option)
    expect read_file("public/a") == archive
    expect since.was_logged("sign-off by A") and since.was_logged("sign-off by B")
  })
}

test "a draft that's edited at any point of a signing isn't covered by it" {
  with_signoffs(() => {
    code = code_for_draft("a", old_page)
    _ = while_signing(code, "--by A", () => write_file("staging/a", "Inflation is 4.7%"))
      else return
    _gate = start_gate(signoffs_option)
    expect read_file("public/a") is none
  })
}

test "a power cut at any point of a signing leaves a whole record or none" {
  with_signoffs(() => {
    code = code_for_draft("a", old_page)
    if while_signing(code, "--by A", () => power_loss()) is none {
      power_loss()
      expect records().size == 1
    }

    _gate = start_gate(signoffs_option)
    expect read_file("notes/signoffs.txt") is none
    is_signed = records().any(path => path.ends_with(".txt"))
    expect (read_file("public/a") is not none) == is_signed
  })
}

test "signing changes no other file" {
  with_signoffs(() => {
    code = code_for_draft("a", old_page)
    before = main_host().edit_disk(disk => disk.files)
    expect run_sign("a", code).exit_code == 0
    var after = main_host().edit_disk(disk => disk.files)
    _ = after.swap_remove(only_record())
    expect after == before
  })
}
