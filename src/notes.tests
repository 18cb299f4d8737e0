import file_details
import server/scenarios {
  checkpoint, main_host, move_clock, read_file, remove_file, wait, write_file,
}
import ./samples { register_of }
import ./scene { cpi, cpi_page, distant_cpi, figures_in, start_gate, wait_until, with_machine }

with scenarios

test "a held page's note shows each match, and goes when the page is published" {
  with_machine(() => {
    write_file("staging/news/a.html", "<p>Inflation hit <b>4,7%</b>, with 1.2m visitors.</p>")
    _gate = start_gate()
    expect read_file("notes/held/news/a.html.txt") == """
      news/a.html is held until 2027-03-01 21:04:00 Fiji time.

      Figure:   Visitors (1,234,567)
      Release:  2027-03-01 21:04:00 Fiji time
      Found as: 1.2m
      In:       Inflation hit 4,7%, with 1.2m visitors.

      Figure:   CPI (4.73%)
      Release:  2027-03-01 21:02:00 Fiji time
      Found as: 4,7
      In:       Inflation hit 4,7%, with 1.2m visitors.

      """

    wait_until("21:04:02")
    expect read_file("notes/held/news/a.html.txt") is none
  })
}

test "a page that rounds a figure up to the next unit is held, with a note" {
  with_machine(() => {
    write_file("register.csv", register_of(["Arrivals,\"982,938\",visitor,2031-04-22 10:00"]))
    write_file("staging/a.html", "<p>Fiji welcomed nearly 1 million visitors.</p>")
    _gate = start_gate()
    expect read_file("public/a.html") is none
    expect read_file("notes/held/a.html.txt") is some(note) and note.contains("Found as: 1 million")
  })
}

test "a note follows its draft and the register, and comes back if it's removed" {
  with_machine(() => {
    write_file("staging/a", "inflation 4.7")
    _gate = start_gate()
    write_file("staging/a", "inflation 4.73")
    write_file("register.csv", register_of([cpi.replace("21:02", "23:30")]))
    wait(3s)
    note = read_file("notes/held/a.txt") else panic("there's a note")
    expect note.contains("until 2027-03-01 23:30") and note.contains("Found as: 4.73")

    remove_file("notes/held/a.txt")
    wait(11s)
    expect read_file("notes/held/a.txt") == note

    remove_file("staging/a")
    wait(3s)
    expect read_file("notes/held/a.txt") is none
  })
}

test "a note that's rewritten keeps the mode that someone gave it" {
  with_machine(() => {
    write_file("register.csv", register_of([distant_cpi]))
    write_file("staging/cpi.html", cpi_page)
    _gate = start_gate()
    path: Path = "notes/held/cpi.html.txt"
    main_host().run_function(() => file_details.chmod(path, 0o600) catch e { panic("{e}") })

    write_file("register.csv", register_of([distant_cpi.replace("04-15", "04-16")]))
    wait(3s)
    expect read_file(path.display()) is some(note) and note.contains("until 2031-04-16 10:00")
    details =
      main_host().run_function(() => file_details.metadata(path, true) catch e { panic("{e}") })
    expect details?.mode == 0o600
  })
}

test "a restart clears away stale notes, and leaves other files alone" {
  with_machine(() => {
    write_file("staging/a", "inflation 4.7")
    gate = start_gate()
    gate.signal(:kill)
    remove_file("staging/a")
    write_file("notes/mine.txt", "keep")
    _again = start_gate()
    expect read_file("notes/held/a.txt") is none and read_file("notes/mine.txt") == "keep"
  })
}

test "a picture's note says why it waits, even if its name is as long as can be" {
  with_machine(() => {
    name = "{"x".repeat(251)}.png"
    write_file("staging/{name}", "PNG\0")
    _gate = start_gate()
    expect read_file("notes/held/{name}") is some(note) and note.contains("can't be searched")
  })
}

test "a note says why publishing has stopped, and the log never shows a figure" {
  with_machine(() => {
    since = checkpoint()
    write_file("staging/a", "inflation 4.73")
    _gate = start_gate()
    write_file("register.csv", register_of(["CPI,4.73 percent,inflation,2027-03-01 21:02"]))
    wait(3s)
    expect read_file("notes/STOPPED.txt") is some(note)
      and note.contains("line 2: expected a value")
    expect read_file("notes/held/a.txt") is not none

    write_file("register.csv", register_of([cpi]))
    wait(3s)
    expect read_file("notes/STOPPED.txt") is none
    expect since.was_logged("held a") and not since.was_logged("4.73")
  })
}

test "two pages whose notes have the same name share one note" {
  with_machine(() => {
    (folder, section) = each(("staging", "held"), ("public", "warnings"))
    name = "x".repeat(251)
    write_file("{folder}/{name}", "inflation 4.7")
    write_file("{folder}/{name}.txt", "1.2m visitors")
    _gate = start_gate()
    note = read_file("notes/{section}/{name}.txt") else panic("there's a note")
    expect note.contains("Found as: 4.7") and note.contains("Found as: 1.2m")
  })
}

test "a note or a warning shows each place, up to twenty, and says if there are more" {
  with_machine(() => {
    (folder, section) = each(("staging", "held"), ("public", "warnings"))
    for count in [2, 25] {
      years = List.filled_by(count, n => "Inflation in {2019 - n} was 4.7 per cent.")
      write_file("{folder}/{count}", years.join(".".repeat(300)))
    }

    _gate = start_gate()
    two = read_file("notes/{section}/2.txt") else panic("there's a note")
    expect two.count("Found as:") == 2 and two.contains("in 2019") and two.contains("in 2018")
    expect not two.contains("more places") and not two.contains("Code")

    many = read_file("notes/{section}/25.txt") else panic("there's a note")
    expect many.count("Found as:") == 20 and many.contains("more places")
  })
}

test "a picture's note lists every figure that it waits for" {
  with_machine(() => {
    write_file("staging/inflation-4.7.png", "PNG\0")
    _gate = start_gate()
    expect read_file("notes/held/inflation-4.7.png.txt") == """
      inflation-4.7.png is held until 2027-03-01 21:04:00 Fiji time.

      It has a picture or other data that can't be searched, so it waits for every figure below.

      Figure:   Visitors (1,234,567)
      Release:  2027-03-01 21:04:00 Fiji time

      Figure:   CPI (4.73%)
      Release:  2027-03-01 21:02:00 Fiji time
      Found as: 4.7
      In:       inflation-4.7.png

      """
  })
}

test "a figure leaves a note at its release, and returns if the clock is put back" {
  with_machine(() => {
    text = "inflation 4.7, 1.2m visitors"
    (path, contents, note) = each(
      ("staging/a", text, "held/a"),
      ("staging/a", "\0", "held/a"),
      ("public/a", text, "warnings/a"),
    )
    write_file(path, contents)
    _gate = start_gate()
    wait_until("21:01:59")
    expect figures_in(note) == ["CPI", "Visitors"]
    wait_until("21:02:02")
    expect figures_in(note) == ["Visitors"]

    move_clock(-1h)
    wait(12s)
    expect figures_in(note) == ["CPI", "Visitors"]
  })
}
