import file_details
import system { FileTime }
import unix { ChangeKind }
import server/scenarios { consistently, main_host, read_file, wait, write_file }
import ./scene { cpi, figures_in, register_of, start_gate, wait_until, with_machine }

with scenarios

fn is_open_after(kinds: [ChangeKind], size: Int) -> Bool {
  var writers = Writers.new()
  for kind in kinds { writers.notice(Change { id: 1, kind, name: "a".bytes }) }
  writers.was_left_open("a", size)
}

test "a file is open from its creation or a write, until it's closed or replaced" {
  expect is_open_after([:created], 0)
  expect is_open_after([:created, :written, :metadata_changed], 5)
  expect is_open_after([:closed_after_write, :written], 5)
  expect not is_open_after([:written, each(:closed_after_write, :moved_here, :removed)], 5)
}

test "a hard link, or a file that was there all along, isn't open" {
  expect not is_open_after([:created], 5)
  expect not is_open_after([], 0)
}

const first_half = "<p>4.73% was the"
const second_half = " rate of inflation.</p>"
const gate_user = 1000

// The kernel won't tell this gate whether another user's file is open.
fn with_own_account(steps: fn()) {
  with_machine(() => {
    main_host().edit_disk(disk => { disk.user = gate_user })
    main_host().run_function(steps)
  })
}

// Makes a file in staging as another user, and at once writes this to it.
fn begin(name: Str, text: Str) -> io.File {
  main_host().edit_disk(disk => { disk.user = gate_user + 1 })
  if name.cut_last('/') is (folder, some(_)) { io.make_folders(staged(folder), durable: false) }
  file = io.open_to_write(staged(name), durable: false)
  file.add(text)
  main_host().edit_disk(disk => { disk.user = gate_user })
  file
}

fn staged(name: Str) -> Path { system.any_path("staging/{name}") }

fn close(take _file: io.File) {}

// As the command does, this opens the file for writing, sets its times and closes it.
fn touch(name: Str, age: Duration = 0s) {
  main_host().edit_disk(disk => { disk.user = 0 })
  time = FileTime.of(Clock.now() - age)
  file = io.open_to_write(staged(name), durable: false)
  file_details.set_metadata(file, modified: time, accessed: time)
  close(file)
  main_host().edit_disk(disk => { disk.user = gate_user })
}

fn stays_private(name: Str, time: Duration) -> Bool {
  consistently(time, () => read_file("public/{name}") is none)
}

test "half of a draft doesn't go out from a new folder, or after a touch" {
  with_own_account(() => {
    write_file("register.csv", register_of([cpi.replace("21:02", "21:00:53")]))
    _gate = start_gate()
    (name, is_touched) = each(("march/cpi.html", false), ("cpi.html", true))
    file = begin(name, first_half)
    wait(2s)
    if is_touched { touch(name) }
    expect stays_private(name, 8s)

    file.add(second_half)
    close(file)
    wait(3s)
    expect figures_in("held/{name}") == ["CPI"]
    wait_until("21:00:52.900")
    expect read_file("public/{name}") is none
    wait_until("21:00:53.500")
    expect read_file("public/{name}") == "{first_half}{second_half}"
  })
}

test "a finished draft goes out within three seconds, or 35 from a new folder" {
  with_own_account(() => {
    _gate = start_gate()
    (name, time) = each(("april/index.html", 35s), ("index.html", 3s))
    close(begin(name, "<p>Bula!</p>"))
    wait(time)
    expect read_file("public/{name}") == "<p>Bula!</p>"
  })
}
