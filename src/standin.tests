// Stand-ins, with the real program on a simulated machine.
import server/scenarios {
  Checkpoint, CommandResult, checkpoint, read_file, read_file_bytes, remove_file, run_command,
  set_disk_fault, wait, write_file,
}
import ./samples { register_of }
import ./scene {
  arguments, cpi, cpi_page, distant_cpi, figures_in, files_in, signoffs_option, standin_option,
  start_gate, visitors, wait_until, with_machine,
}
import ./signing_scene {
  chart, code_in, old_page, only_record, run_sign, sign_note, signing_arguments, with_signoffs,
}

with scenarios

const both_options = "{signoffs_option} {standin_option}"
const soon = "<p>This page isn't out yet.</p>"

fn with_standin(steps: fn()) {
  with_signoffs(() => {
    write_file("soon.html", soon)
    steps()
  })
}

fn standin_lines(since: Checkpoint) -> List<Text> {
  since.log_lines().filter(line => line.contains("stand-in"))
}

test "the gate doesn't start if it can't read the stand-in" {
  with_standin(() => {
    write_file("staging/about.html", "Bula")
    expect run_command("{arguments} --standin missing.html") == CommandResult {
      exit_code: 2,
      stderr: "embargo: can't read --standin: \"missing.html\": no such file or folder\n",
    }

    expect run_command("{arguments} --standin staging").exit_code == 2
    expect files_in("public").is_empty()
  })
}

test "the register, a note or a sign-off can't be the stand-in" {
  with_standin(() => {
    write_file("staging/old.html", old_page)
    start_gate(signoffs_option).signal(:kill)
    sign_note("held/old.html")
    for file in ["register.csv", "./notes/held/old.html.txt", only_record()[..]] {
      expect run_command("{signing_arguments} --standin {file}") == CommandResult {
        exit_code: 2,
        stderr: "embargo: --standin can't be the register, or inside --notes or --signoffs\n",
      }
    }
  })
}

test "sign ignores the option" {
  with_standin(() => {
    write_file("staging/old.html", old_page)
    _gate = start_gate(signoffs_option)
    file = each("missing.html", "register.csv")
    expect run_sign("old.html", code_in("held/old.html"), "--by Records --standin {file}").exit_code
      == 0
  })
}

test "without the option, a held page gets no stand-in" {
  with_standin(() => {
    write_file("staging/cpi.html", cpi_page)
    _gate = start_gate()
    expect read_file("notes/held/cpi.html.txt") is not none and files_in("public").is_empty()
  })
}

test "a new page has a stand-in until its release" {
  with_standin(() => {
    since = checkpoint()
    _gate = start_gate(standin_option)
    names = ["cpi.html", "prices/march/cpi.HTM"]
    for name in names { write_file("staging/{name}", cpi_page) }
    wait(3s)
    for name in names {
      expect read_file("public/{name}") == soon
      expect figures_in("held/{name}") == ["CPI"] and read_file("notes/warnings/{name}.txt") is none
    }

    wait_until("21:01:59.900")
    for name in names { expect read_file("public/{name}") == soon }
    wait_until("21:02:00.300")
    for name in names {
      expect read_file("public/{name}") == cpi_page and read_file("notes/held/{name}.txt") is none
      expect standin_lines(since).count(line => line.contains(name)) == 1
    }

    expect standin_lines(since).size == 2
    expect since.log_lines().count(line => line.contains("held ")) == 2
  })
}

test "a page that's public already, or is clear, gets no stand-in" {
  with_standin(() => {
    since = checkpoint()
    write_file("public/cpi.html", "Last month's page")
    write_file("staging/cpi.html", cpi_page)
    write_file("staging/about.html", "Bula")
    _gate = start_gate(standin_option)
    expect read_file("public/about.html") == "Bula"
    wait_until("21:01:59.900")
    expect read_file("public/cpi.html") == "Last month's page"
    wait(1s)
    expect read_file("public/cpi.html") == cpi_page and standin_lines(since).is_empty()
  })
}

test "other drafts get no stand-in" {
  with_standin(() => {
    write_file("staging/chart.png", chart)
    names = ["cpi.csv", "cpi.html.txt", "cpi.xhtml", "html", "folder.html/cpi"]
    for name in names { write_file("staging/{name}", "inflation,4.7") }
    _gate = start_gate(standin_option)
    for name in names { expect figures_in("held/{name}") == ["CPI"] }
    expect figures_in("held/chart.png").has("CPI") and files_in("public").is_empty()
  })
}

test "a draft that keeps changing gets no stand-in until it stops" {
  with_standin(() => {
    _gate = start_gate(standin_option)
    for size in 1..=8 {
      write_file("staging/cpi.html", cpi_page.repeat(size))
      wait(800ms)
      expect files_in("public").is_empty()
    }

    wait(1s)
    expect read_file("public/cpi.html") == soon
  })
}

test "a stand-in outlasts a restart and its draft, and is put back if it's deleted" {
  with_standin(() => {
    since = checkpoint()
    write_file("staging/tourism.html", "1,234,567 visitors came.")
    start_gate(standin_option).signal(:term)
    write_file("soon.html", "Coming soon")
    _gate = start_gate(standin_option)
    expect read_file("public/tourism.html") == soon

    write_file("soon.html", "This comes too late to be read")
    remove_file("public/tourism.html")
    wait(3s)
    expect read_file("public/tourism.html") == "Coming soon"

    remove_file("staging/tourism.html")
    wait(3s)
    expect read_file("notes/held/tourism.html.txt") is none
    expect read_file("public/tourism.html") == "Coming soon" and standin_lines(since).size == 2

    remove_file("public/tourism.html")
    wait(15s)
    expect files_in("public").is_empty()
  })
}

test "a page with a stand-in has the same note, and is signed in the same way" {
  with_standin(() => {
    draft = "Inflation in 2019 was 4.7 per cent."
    write_file("staging/old.html", draft)
    start_gate(signoffs_option).signal(:kill)
    note = read_file("notes/held/old.html.txt") else panic("it's held")
    remove_file("notes/held/old.html.txt")

    _gate = start_gate(both_options)
    expect read_file("public/old.html") == soon and read_file("notes/held/old.html.txt") == note
    sign_note("held/old.html", standin_option)
    expect read_file("public/old.html") == draft
  })
}

test "the stand-in's file may be a draft itself" {
  with_machine(() => {
    write_file("register.csv", register_of([distant_cpi]))
    write_file("staging/soon.html", "<p>Soon</p>")
    write_file("staging/cpi.html", cpi_page)
    _gate = start_gate("--standin staging/soon.html")
    for name in ["soon.html", "cpi.html"] { expect read_file("public/{name}") == "<p>Soon</p>" }
    expect figures_in("held/cpi.html") == ["CPI"]
  })
}

test "a stand-in is put up byte for byte, even if it's empty" {
  with_standin(() => {
    bytes: List<u8> = if each(true, false) { concat(["<p>Bula\r\n&amp;", [u8(0xe9)]]) } else { [] }
    write_file("soon.html", bytes)
    write_file("staging/cpi.html", cpi_page)
    _gate = start_gate(standin_option)
    expect read_file_bytes("public/cpi.html") == bytes
  })
}

test "a stand-in waits for a figure that's in it, or in the page's name" {
  with_standin(() => {
    (name, text) = each(("a.html", cpi_page), ("inflation-4.7.html", soon), ("a.html", chart))
    since = checkpoint()
    write_file("register.csv", register_of([cpi, visitors]))
    write_file("soon.html", text)
    write_file("staging/{name}", "1,234,567 visitors came.")
    _gate = start_gate(standin_option)
    wait_until("21:01:59.900")
    expect files_in("public").is_empty() and standin_lines(since).is_empty()
    expect since.log_lines().count(line => line.contains("can't use --standin")) == 1

    // One that can't be searched waits for every figure, so the draft gets there first.
    wait(3s)
    expect (read_file("public/{name}") else "none") == if text == chart { "none" } else { text }
    wait_until("21:04:00.300")
    expect read_file("public/{name}") == "1,234,567 visitors came."
  })
}

test "a draft that's the same as the stand-in doesn't get out as one" {
  with_standin(() => {
    for file in ["soon.html", "staging/cpi.html"] { write_file(file, cpi_page) }
    _gate = start_gate(standin_option)
    wait_until("21:01:59.900")
    expect files_in("public").is_empty() and figures_in("held/cpi.html") == ["CPI"]
  })
}

test "a stand-in gets a warning for a figure that's listed later, and can be signed off" {
  with_standin(() => {
    write_file("soon.html", "Ring 3315822")
    write_file("staging/cpi.html", cpi_page)
    _gate = start_gate(both_options)
    write_file("register.csv", register_of([cpi, "Exports,3315822,export,2027-03-01 21:08"]))
    wait(3s)
    expect figures_in("warnings/cpi.html") == ["Exports"]

    is_signed = each(true, false)
    if is_signed { sign_note("warnings/cpi.html") }
    remove_file("public/cpi.html")
    wait(3s)
    expect (read_file("public/cpi.html") is not none) == is_signed
    expect figures_in("held/cpi.html") == ["CPI"] and figures_in("warnings/cpi.html").is_empty()
  })
}

test "no stand-in is put up, or put back, while the register can't be read" {
  with_standin(() => {
    write_file("staging/a.html", cpi_page)
    _gate = start_gate(standin_option)
    remove_file("register.csv")
    remove_file("public/a.html")
    write_file("staging/b.html", cpi_page)
    wait(15s)
    expect files_in("public").is_empty()

    write_file("register.csv", register_of([cpi]))
    wait(3s)
    expect files_in("public") == ["a.html", "b.html"]
  })
}

test "a stand-in that can't be saved is tried again, and its draft stays held" {
  with_standin(() => {
    since = checkpoint()
    write_file("public/a", "a file where a folder is needed")
    for name in ["a/cpi.html", "b.html"] { write_file("staging/{name}", cpi_page) }
    _gate = start_gate(standin_option)
    wait(30s)
    expect files_in("public") == ["a", "b.html"] and figures_in("held/a/cpi.html") == ["CPI"]
    expect since.log_lines().count(line => line.contains("can't save --standin")) == 1
    expect standin_lines(since).size == 1

    remove_file("public/a")
    wait(20s)
    expect read_file("public/a/cpi.html") == soon
  })
}

test "a page goes out on time, whatever happens to its stand-in just before" {
  with_standin(() => {
    _gate = start_gate(standin_option)
    event = each("put up", "deleted", "edited")
    if event == "put up" { wait_until("21:01:58.600") }
    write_file("staging/cpi.html", cpi_page)
    wait_until("21:01:59.900")
    expect read_file("public/cpi.html") == soon
    if event == "deleted" { remove_file("public/cpi.html") }
    if event == "edited" { write_file("public/cpi.html", "Nearly there") }

    wait_until("21:02:00.300")
    expect read_file("public/cpi.html") == cpi_page
  })
}

test "a page that's due doesn't wait for other pages' stand-ins on a slow disk" {
  with_standin(() => {
    others = "abcdefghijklmnopqrstuvwxyz".char_list().map(letter => "{letter}.html")
    for name in others { write_file("staging/{name}", "1,234,567 visitors came.") }
    write_file("staging/cpi.html", cpi_page)
    _gate = start_gate(both_options)
    is_signed = each(false, true)
    if not is_signed { wait_until("21:01:58") }

    // Putting these back takes over five seconds.
    set_disk_fault(:slow(100ms))
    for name in others { remove_file("public/{name}") }
    wait(2s)
    if is_signed {
      expect run_sign("cpi.html", code_in("held/cpi.html")).exit_code == 0
    }

    wait(700ms)
    expect read_file("public/cpi.html") == cpi_page and 1 < files_in("public").size < 27
    wait(15s)
    for name in others { expect read_file("public/{name}") == soon }
  })
}
