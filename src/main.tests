import server/scenarios {
  CommandResult, checkpoint, main_host, move_clock, read_file, read_file_bytes, remove_file,
  run_command, start_command, wait, write_file,
}
import ./samples { Encoding, register_of }
import ./scene { arguments, cpi, files_in, start_gate, visitors, wait_until, with_machine }

with scenarios

test "a clear page is published byte for byte" {
  with_machine(() => {
    bytes = concat(["<p>Bula\r\n&amp; 2.9%", [u8(0xe9)]])
    write_file("staging/news/a.html", bytes)
    _gate = start_gate()
    expect read_file_bytes("public/news/a.html") == bytes

    write_file("staging/news/a.html", "second")
    wait(3s)
    expect read_file("public/news/a.html") == "second"
  })
}

test "a page goes out at the latest release time of its matches" {
  with_machine(() => {
    write_file("staging/one.html", "Inflation: 4,7")
    write_file("staging/both.html", "1.2m visitors, and inflation of 4.7%")
    _gate = start_gate()
    wait_until("21:01:59.900")
    expect read_file("public/one.html") is none
    wait_until("21:02:01.500")
    expect read_file("public/one.html") == "Inflation: 4,7"
    wait_until("21:03:59.900")
    expect read_file("public/both.html") is none
    wait_until("21:04:01.500")
    expect read_file("public/both.html") is not none
  })
}

test "a notebook with a picture waits for the release time, and its note says why" {
  with_machine(() => {
    write_file("register.csv", register_of([cpi]))
    for (name, size) in [("picture", 1000), ("token", 999)] {
      write_file("staging/{name}.ipynb", "\{\"image/png\": \"{"Ab+/".repeat(250)[..size]}\"}")
    }

    _gate = start_gate()
    expect read_file("public/token.ipynb") is not none
    expect read_file("notes/held/picture.ipynb.txt") is some(note)
      and note.contains("a picture or other data that can't be searched")

    wait_until("21:01:59.900")
    expect read_file("public/picture.ipynb") is none
    wait_until("21:02:01.500")
    expect read_file("public/picture.ipynb") is not none
  })
}

test "a UTF-16 export with a row added in ASCII is held, or raises a warning" {
  with_machine(() => {
    write_file("register.csv", register_of([visitors.replace("1,234,567", "78,412")]))
    rows = "month,visitors\r\nFeb,61003\r\n"
    export = Encoding.utf16_le.file_of(rows)
    write_file("staging/arrivals.csv", export)
    _gate = start_gate()
    expect read_file_bytes("public/arrivals.csv") == export

    longer = concat([export, "Mar,78412", each("\r\n", "\n")])
    for path in ["staging/arrivals.csv", "public/by-hand.csv"] { write_file(path, longer) }
    wait(3s)
    expect read_file_bytes("public/arrivals.csv") == export
    expect scene.figures_in("held/arrivals.csv") == ["Visitors"]
    expect scene.figures_in("warnings/by-hand.csv") == ["Visitors"]
  })
}

test "a release can be put off, or brought forward" {
  with_machine(() => {
    write_file("staging/a", "inflation 4.7")
    _gate = start_gate()
    write_file("register.csv", register_of([cpi.replace("21:02", "23:00")]))
    wait_until("21:02:10")
    expect read_file("public/a") is none

    write_file("register.csv", register_of([cpi]))
    wait(3s)
    expect read_file("public/a") is not none
  })
}

test "an unreadable register stops all publishing until it's mended" {
  with_machine(() => {
    write_file("staging/due", "inflation 4.7")
    _gate = start_gate()
    since = checkpoint()
    match each("missing", "", register_of(["CPI,4.73,inflation,soon"])[..]) {
      "missing" => remove_file("register.csv")
      broken => write_file("register.csv", broken)
    }

    write_file("staging/clear", "Bula")
    wait_until("21:02:10")
    expect read_file("public/due") is none and read_file("public/clear") is none
    expect since.log_lines().count(line => line.contains("STOPPED")) == 1

    write_file("register.csv", register_of([cpi]))
    wait(3s)
    expect read_file("public/due") is not none and read_file("public/clear") == "Bula"
  })
}

test "a lone carriage return in a cell stops publishing, until the cell is in quotation marks" {
  with_machine(() => {
    listed = "figure,value,words,release\r\nCPI,4.73%,WORDS,2031-04-15 10:00\r\nend of register\r\n"
    write_file("register.csv", listed.replace("WORDS", "inflation\rprices"))
    write_file("staging/clear", "Bula")
    _gate = start_gate()
    expect read_file("notes/STOPPED.txt") is some(note) and note.contains("line 2:")
    expect read_file("public/clear") is none

    write_file("register.csv", listed.replace("WORDS", "\"inflation\rprices\""))
    wait(3s)
    expect read_file("public/clear") == "Bula" and read_file("notes/STOPPED.txt") is none
  })
}

test "it refuses places that overlap or are missing, and a second gate" {
  with_machine(() => {
    expect run_command(arguments.replace("notes notes", "notes public/notes"))
      == CommandResult { exit_code: 2, stderr: "embargo: --notes can't be inside --public\n" }
    expect run_command(arguments.replace("register.csv", "public/r.csv")).exit_code == 2
    expect run_command(arguments.replace("register.csv", "staging/r.csv")).exit_code == 2
    expect run_command(arguments.replace("staging staging", "staging public")).exit_code == 2
    expect run_command(arguments.replace("public public", "public typo")).exit_code == 2

    _gate = start_gate()
    expect run_command(arguments)
      == CommandResult { exit_code: 2, stderr: "embargo: another gate is publishing to public\n" }
  })
}

test "it stops if the public or the notes folder is replaced, and publishes to neither copy" {
  with_machine(() => {
    since = checkpoint()
    gate = start_gate()
    name = each("public", "notes")
    folder: Path = "./{name}"
    main_host().run_function(() => {
      io.rename(folder, "away") catch e { panic("{e}") }
      io.make_folders(folder) catch e { panic("{e}") }
    })

    write_file("staging/clear", "Bula")
    expect gate.wait_for_exit(3s) == 1
    expect since.was_logged("{name} was moved or replaced")
    expect files_in("public").is_empty() and files_in("away").is_empty()
  })
}

test "a page goes out within a second of the clock being set past its release" {
  with_machine(() => {
    write_file("staging/a", "inflation 4.7")
    _gate = start_gate()
    move_clock(1h)
    wait(1500ms)
    expect read_file("public/a") is not none
  })
}

test "putting the clock back keeps a page held" {
  with_machine(() => {
    write_file("staging/a", "inflation 4.7")
    _gate = start_gate()
    move_clock(-1h)
    wait(3m)
    expect read_file("public/a") is none
  })
}

test "a gate that starts while the last one is stopping takes over" {
  with_machine(() => {
    first = start_gate()
    _second = start_command(arguments)
    wait(500ms)
    first.signal(:term)
    write_file("staging/a", "Bula")
    wait(4s)
    expect read_file("public/a") == "Bula"
  })
}
