import server/scenarios { checkpoint, move_clock, read_file, remove_file, wait, write_file }
import ./signing_scene { archive, old_page, only_record, sign_note, with_signoffs }
import ./samples { register_of }
import ./scene { cpi, figures_in, signoffs_option, start_gate, wait_until, with_machine }

with scenarios

test "a newly listed figure raises a warning for each public page that has it, and no other" {
  with_machine(() => {
    write_file("staging/gdp.html", "Growth was 3.2%")
    write_file("public/old/.by-hand", "growth: 3,19")
    write_file("public/other.html", "Growth was 2.5%")
    _gate = start_gate()
    since = checkpoint()
    write_file("register.csv", register_of([cpi, "GDP,3.19%,growth,2027-03-02 10:00"]))
    wait(30s)
    expect read_file("notes/warnings/gdp.html.txt") == """
      WARNING: gdp.html is public, and contains a figure that's under embargo.

      Figure:   GDP (3.19%)
      Release:  2027-03-02 10:00:00 Fiji time
      Found as: 3.2
      In:       Growth was 3.2%

      """
    expect read_file("notes/warnings/old/.by-hand.txt") is not none
    expect read_file("notes/warnings/other.html.txt") is none
    expect since.log_lines().count(line => line.contains("WARNING")) == 2
    expect read_file("public/gdp.html") == "Growth was 3.2%"
  })
}

test "a public page that rounds a new figure up to the next unit gets a warning" {
  with_machine(() => {
    write_file("register.csv", register_of([cpi]))
    write_file("public/a.html", "<p>Fiji welcomed nearly 1 million visitors.</p>")
    _gate = start_gate()
    expect read_file("notes/warnings/a.html.txt") is none

    write_file("register.csv", register_of(["Arrivals,\"982,938\",visitor,2031-04-22 10:00"]))
    wait(3s)
    expect read_file("notes/warnings/a.html.txt") is some(note)
      and note.contains("Found as: 1 million")
  })
}

test "a public page gets a warning when its figure is listed already rounded" {
  with_machine(() => {
    write_file("register.csv", register_of([cpi]))
    write_file("public/a.html", "There were 1,234,567.")
    _gate = start_gate()
    write_file("register.csv", register_of(["Arrivals,\"1,235,000\",visitor,2031-04-22 10:00"]))
    wait(3s)
    expect read_file("notes/warnings/a.html.txt") is some(note)
      and note.contains("Found as: 1,234,567")
  })
}

test "a page that's taken down after a warning is held, and not put back" {
  with_machine(() => {
    for folder in ["staging", "public"] { write_file("{folder}/a", "inflation 4.7") }
    _gate = start_gate()
    expect read_file("notes/warnings/a.txt") is not none

    remove_file("public/a")
    wait(3s)
    expect read_file("public/a") is none and read_file("notes/warnings/a.txt") is none
    expect read_file("notes/held/a.txt") is not none
  })
}

test "a warning ends at the release time, and returns if the clock is put back" {
  with_machine(() => {
    _gate = start_gate()
    write_file("public/a", "inflation 4.7")
    wait(3s)
    expect read_file("notes/warnings/a.txt") is not none

    wait_until("21:02:12")
    expect read_file("notes/warnings/a.txt") is none

    move_clock(-1h)
    wait(12s)
    expect read_file("notes/warnings/a.txt") is not none
  })
}

test "public files that can't be searched are listed" {
  with_machine(() => {
    write_file("public/logo.png", "PNG\0")
    _gate = start_gate()
    expect read_file("notes/unsearched.txt")
      == "These public files can't be fully searched, so check them by hand.\n\nlogo.png\n"

    remove_file("public/logo.png")
    wait(3s)
    expect read_file("notes/unsearched.txt") is none
  })
}

test "a warning that can't be saved is logged, and is saved once it can be" {
  with_machine(() => {
    write_file("public/a.txt/b", "inflation 4.7")
    _gate = start_gate()
    since = checkpoint()
    write_file("public/a", "1.2m visitors")
    wait(3s)
    expect since.was_logged("the public page a contains Visitors")
    expect since.was_logged("can't update a note")

    remove_file("public/a.txt/b")
    wait(3s)
    expect read_file("notes/warnings/a.txt") is some(note) and note.contains("Found as: 1.2m")
  })
}

test "a page that goes out on a sign-off has no warning, until that's withdrawn" {
  with_signoffs(() => {
    since = checkpoint()
    write_file("staging/old.html", old_page)
    gate = start_gate(signoffs_option)
    sign_note("held/old.html")
    gate.signal(:kill)
    _again = start_gate(signoffs_option)
    expect figures_in("held/old.html").is_empty() and figures_in("warnings/old.html").is_empty()
    expect not since.was_logged("WARNING")

    remove_file(only_record())
    wait(3s)
    expect figures_in("warnings/old.html") == ["CPI"] and read_file("public/old.html") == old_page
  })
}

test "a sign-off covers just its bytes, and a figure while only its release time changes" {
  with_signoffs(() => {
    write_file("staging/old.html", old_page)
    _gate = start_gate(signoffs_option)
    sign_note("held/old.html")
    write_file("staging/old.html", "{old_page}Bula!")
    wait(3s)
    expect figures_in("held/old.html") == ["CPI"] and figures_in("warnings/old.html").is_empty()

    moved = cpi.replace("03-01", "03-02")
    write_file("register.csv", register_of([moved]))
    wait(3s)
    expect figures_in("warnings/old.html").is_empty()

    (was, now) = each(("4.73%", "4.71%"), ("inflation", "inflation;price"), ("CPI", "Prices"))
    write_file("register.csv", register_of([moved.replace(was, now)]))
    wait(3s)
    expect figures_in("warnings/old.html").size == 1 and read_file("public/old.html") == old_page
  })
}

test "a warning lists only what isn't signed off, and sign-offs add up" {
  with_signoffs(() => {
    write_file("public/archive.html", archive)
    _gate = start_gate(signoffs_option)
    expect figures_in("warnings/archive.html") == ["CPI", "GDP"]
    sign_note("warnings/archive.html", "--keep GDP")
    expect figures_in("warnings/archive.html") == ["GDP"]
    sign_note("warnings/archive.html")
    expect read_file("notes/warnings/archive.html.txt") is none

    write_file("public/archive.html", "{archive} ")
    wait(3s)
    expect figures_in("warnings/archive.html") == ["CPI", "GDP"]
  })
}
