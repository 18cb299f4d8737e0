// Which files are drafts, and when each is checked. signed_drafts.tests has those with sign-offs.
import server/scenarios { read_file, remove_file, wait, write_file }
import ./scene { files_in, start_gate, with_machine }

with scenarios

test "editors' files aren't published, and removing a draft leaves its page" {
  with_machine(() => {
    names = [".a.swp", "a~", "#a#", "a.part", ".git/config"]
    for name in names { write_file("staging/{name}", "Bula") }
    write_file("staging/a", "Bula")
    _gate = start_gate()
    remove_file("staging/a")
    wait(3s)
    expect read_file("public/a") == "Bula"
    for name in names { expect read_file("public/{name}") is none }
  })
}

test "temporary files and folders aren't drafts, and get no note" {
  with_machine(() => {
    names = ["~$report.html", "a.tmp", "a.filepart", "a.crdownload", "old.tmp/a.html", "a.tmp.html"]
    for name in names { write_file("staging/{name}", "<p>Bula!</p>") }
    _gate = start_gate()
    expect files_in("public") == ["a.tmp.html"] and files_in("notes").is_empty()
  })
}

test "a draft that keeps changing isn't published until it stops" {
  with_machine(() => {
    _gate = start_gate()
    for size in 1..=8 {
      write_file("staging/a", "x".repeat(size))
      wait(800ms)
      expect read_file("public/a") is none
    }

    wait(1s)
    expect read_file("public/a") == "xxxxxxxx"
  })
}

test "the old page stays up while its draft is held, and a mended draft goes out" {
  with_machine(() => {
    write_file("public/a", "old")
    write_file("staging/a", "inflation 4.7")
    _gate = start_gate()
    expect read_file("public/a") == "old"

    write_file("staging/a", "inflation TBC")
    wait(3s)
    expect read_file("public/a") == "inflation TBC"
  })
}

test "a page that can't be written doesn't hold up the others, and is tried again" {
  with_machine(() => {
    write_file("public/a", "a file where a folder is needed")
    write_file("staging/a/index.html", "first")
    write_file("staging/b", "second")
    _gate = start_gate()
    expect read_file("public/b") == "second"

    remove_file("public/a")
    wait(25s)
    expect read_file("public/a/index.html") == "first"
  })
}
