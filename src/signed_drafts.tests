// What a sign-off does to a draft.
import server/scenarios { checkpoint, read_file, remove_file, set_disk_fault, wait, write_file }
import ./samples { register_of }
import ./scene {
  cpi, cpi_page, distant_cpi, figures_in, gdp, signoffs_option, start_gate, visitors, wait_until,
}
import ./signing_scene {
  archive, chart, code_in, old_page, only_record, run_sign, sign_note, with_signoffs,
}
import ./tree

with scenarios

test "a signed page goes out within three seconds, and the log says who signed" {
  with_signoffs(() => {
    since = checkpoint()
    for name in ["old.html", "copy.html"] { write_file("staging/{name}", old_page) }
    _gate = start_gate(signoffs_option)
    code = code_in("held/old.html")
    sign_note("held/old.html")
    expect read_file("public/old.html") == old_page and read_file("notes/held/old.html.txt") is none
    expect read_file("public/copy.html") is none
    expect since.was_logged("old.html went out on a sign-off by Records")
    expect not since.was_logged("4.7") and not since.was_logged(code)
  })
}

test "a chart that's signed but for its own figure goes out with that figure" {
  with_signoffs(() => {
    write_file("staging/chart.png", chart)
    _gate = start_gate(signoffs_option)
    expect figures_in("held/chart.png") == ["CPI", "GDP", "Visitors"]
    sign_note("held/chart.png", "--keep CPI")
    expect figures_in("held/chart.png") == ["CPI"]

    if each(false, true) {
      exports = "Exports,$212.6 million,export,2027-03-01 21:08"
      write_file("register.csv", register_of([cpi, visitors, gdp, exports]))
      wait(3s)
      expect figures_in("held/chart.png") == ["CPI", "Exports"]
      expect read_file("notes/held/chart.png.txt") is some(note)
        and note.contains("until 2027-03-01 21:08")
      sign_note("held/chart.png", "--keep CPI")
    }

    wait_until("21:01:59.900")
    expect read_file("public/chart.png") is none
    wait_until("21:02:01")
    expect read_file("public/chart.png") == chart
    expect read_file("notes/unsearched.txt") is some(note) and note.lines().has("chart.png")
  })
}

test "a figure that's listed twice holds a page until the later time, and is signed once" {
  with_signoffs(() => {
    write_file("register.csv", register_of([distant_cpi, distant_cpi.replace("04-15", "05-15")]))
    write_file("staging/cpi.html", cpi_page)
    _gate = start_gate(signoffs_option)
    expect read_file("notes/held/cpi.html.txt") is some(note)
      and note.starts_with("cpi.html is held until 2031-05-15 10:00")

    result = run_sign("cpi.html", code_in("held/cpi.html"))
    expect result.exit_code == 0 and result.stdout.contains("Still counts: nothing\n")
    wait(3s)
    expect read_file("public/cpi.html") == cpi_page
  })
}

test "a draft waits again once its sign-off is withdrawn" {
  with_signoffs(() => {
    write_file("staging/a", archive)
    _gate = start_gate(signoffs_option)
    sign_note("held/a", "--keep CPI")
    remove_file(only_record())
    wait(3s)
    expect figures_in("held/a") == ["CPI", "GDP"]
    wait_until("21:05:59")
    expect read_file("public/a") is none
  })
}

test "a note's code can be signed after one of its figures is released" {
  with_signoffs(() => {
    write_file("staging/chart.png", chart)
    _gate = start_gate(signoffs_option)
    wait_until("21:02:02")
    sign_note("held/chart.png")
    expect read_file("public/chart.png") == chart
  })
}

test "a record that was made while the gate was stopped counts, unless it's cut short" {
  with_signoffs(() => {
    write_file("staging/old.html", old_page)
    start_gate(signoffs_option).signal(:kill)
    sign_note("held/old.html")
    path = only_record()
    record = read_file(path) else panic("it was saved")
    is_whole = each(true, false)
    if not is_whole { write_file(path, record.first_bytes(record.size / 2)) }

    write_file("staging/clear", "Bula")
    _gate = start_gate(signoffs_option)
    expect read_file("public/clear") == "Bula"
    expect (read_file("public/old.html") is not none) == is_whole
    expect (read_file("notes/signoffs.txt") else "").contains(tree.file_name(path)) == not is_whole
  })
}

test "a sign-off that's withdrawn during the page's check doesn't let it out" {
  with_signoffs(() => {
    write_file("staging/old.html", old_page)
    start_gate(signoffs_option).signal(:kill)
    sign_note("held/old.html")
    path = only_record()
    record = read_file(path) else panic("it was saved")
    remove_file(path)
    _gate = start_gate(signoffs_option)

    // The gate reads the record, and then hangs on the draft.
    set_disk_fault(:stalled("staging/old.html"))
    write_file(path, record)
    wait(1s)
    is_withdrawn = each(true, false)
    if is_withdrawn { remove_file(path) }
    set_disk_fault(:ok)
    wait(3s)
    expect (read_file("public/old.html") is none) == is_withdrawn
  })
}
