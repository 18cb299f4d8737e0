// Files and folders that the gate may not read. These tests run its rounds themselves, on a fake
// disk whose modes they can change.
import file_details
import io
import system { FakeDisk }
import tasks
import ./gate { Gate }
import ./samples { register_of }
import ./places { Places }

with Fs, Disk, FileInfo, FileControl = FakeDisk.new()

fn list_cpi(release: Str) {
  io.save("register.csv", register_of(["CPI,4.73%,inflation,{release}"]))
}

fn gate_with_leak() -> Gate {
  for folder in ["staging", "public/news"] { Fs.folders[folder] = true }
  list_cpi("2031-01-01 10:00")
  io.save("public/news/a", "inflation 4.7")
  Gate.open(Places {
    register: "register.csv",
    staging: "staging",
    public: "public",
    notes: "notes",
  })
}

fn sweep(edit opened: Gate) {
  _ = tasks.sleep(10s)
  _ = opened.run_round()
}

test "a page that can't be read is listed, and gets its warning once it can be" {
  var opened = gate_with_leak()
  locked: Path = if each(true, false) { "public/news/a" } else { "public/news" }
  file_details.chmod(locked, 0)
  sweep(edit opened)
  expect io.read_text("notes/unsearched.txt").lines().has(locked.display().trim_prefix("public/"))

  file_details.chmod(locked, 0o700)
  sweep(edit opened)
  expect io.exists("notes/warnings/news/a.txt") and not io.exists("notes/unsearched.txt")
}

test "a warning stays while its page or its folder can't be read" {
  var opened = gate_with_leak()
  sweep(edit opened)
  locked: Path = if each(true, false) { "public/news/a" } else { "public/news" }
  file_details.chmod(locked, 0)
  list_cpi("2032-01-01 10:00")
  sweep(edit opened)
  expect io.exists("notes/warnings/news/a.txt")

  file_details.chmod(locked, 0o700)
  io.remove("public/news/a")
  sweep(edit opened)
  expect not io.exists("notes/warnings/news/a.txt")
}

test "a draft that can't be read has a note, and goes out once it can be" {
  var opened = gate_with_leak()
  io.make_folders("staging/new")
  io.save("staging/new/b", "Bula")
  locked: Path = if each(true, false) { "staging/new/b" } else { "staging/new" }
  file_details.chmod(locked, 0)
  for _ in 0..2 { sweep(edit opened) }
  note = "notes/held/{locked.display().trim_prefix("staging/")}.txt"
  expect Fs.files.has(note) and not io.exists("public/new/b")

  file_details.chmod(locked, 0o700)
  for _ in 0..2 { sweep(edit opened) }
  expect io.read_text("public/new/b") == "Bula" and not Fs.files.has(note)
}
