import file_details
import system { FileTime }
import server/scenarios {
  HostProcess, consistently, main_host, read_file, remove_file, start_command, wait, write_file,
}
import ./samples { register_of }
import ./scene { arguments, cpi, figures_in, start_gate, wait_until, with_machine }
import ./tree

with scenarios

fn is_open_after(kinds: [ChangeKind], size: Int) -> Bool {
  var writers = Writers.new()
  for kind in kinds { writers.notice(Change { id: 1, kind, name: "a".bytes }) }
  writers.by_name.get("a") is some(:unclosed(writer, _)) and writer.is_awaited(size)
}

test "a file is open from its creation or a write, until it's closed or replaced" {
  expect is_open_after([:created], 0)
  expect is_open_after([:created, :written, :metadata_changed], 5)
  expect is_open_after([:closed_after_write, :written], 5)
  expect not is_open_after([:written, each(:closed_after_write, :moved_here, :removed)], 5)
}

test "a hard link, or a file that was there all along, isn't open" {
  expect not is_open_after([:created], 5)
  expect not is_open_after([], 0)
}

const first_half = "<p>4.73% was the"
const second_half = " rate of inflation.</p>"
const gate_user = 1000

// The kernel won't tell this gate whether another user's file is open.
fn with_own_account(steps: fn()) {
  with_machine(() => {
    main_host().edit_disk(disk => { disk.user = gate_user })
    main_host().run_function(steps)
  })
}

fn as_user<T>(user: Int, act: fn() -> T) -> T {
  main_host().edit_disk(disk => { disk.user = user })
  outcome = act()
  main_host().edit_disk(disk => { disk.user = gate_user })
  outcome
}

// Makes a file in staging as another user, and at once writes this to it.
fn begin(name: Str, text: Str) -> io.File {
  make_parent(name)
  as_user(gate_user + 1, () => {
    file = io.open_to_write(staged(name), durable: false)
    file.resize(0)
    file.add(text)
    file
  })
}

fn make_parent(name: Str) {
  if name.cut_last('/') is (folder, some(_)) { io.make_folders(staged(folder), durable: false) }
}

fn staged(name: Str) -> Path { system.any_path("staging/{name}") }

fn close(take _file: io.File) {}

// As the command does, this opens the file for writing, sets its times and closes it.
fn touch(name: Str, age: Duration = 0s) {
  time = FileTime.of(Clock.now() - age)
  file = io.open_to_write(staged(name), durable: false)
  as_user(0, () => file_details.set_metadata(file, modified: time, accessed: time))
  close(file)
}

fn stays_private(name: Str, time: Duration) -> Bool {
  consistently(time, () => read_file("public/{name}") is none)
}

test "half of a draft doesn't go out from a new folder, or after a touch" {
  with_own_account(() => {
    write_file("register.csv", register_of([cpi.replace("21:02", "21:00:53")]))
    _gate = start_gate()
    (name, is_touched) = each(("march/cpi.html", false), ("cpi.html", true))
    file = begin(name, first_half)
    wait(2s)
    if is_touched { touch(name) }
    expect stays_private(name, 8s)

    file.add(second_half)
    close(file)
    wait(3s)
    expect figures_in("held/{name}") == ["CPI"]
    wait_until("21:00:52.900")
    expect read_file("public/{name}") is none
    wait_until("21:00:53.500")
    expect read_file("public/{name}") == "{first_half}{second_half}"
  })
}

test "a finished draft goes out within three seconds, or 35 from a new folder" {
  with_own_account(() => {
    _gate = start_gate()
    (name, time) = each(("april/index.html", 35s), ("index.html", 3s))
    close(begin(name, "<p>Bula!</p>"))
    wait(time)
    expect read_file("public/{name}") == "<p>Bula!</p>"
  })
}

// The ways in which a draft can come to have its name while it's still open.
type Arrival =
  | created
  | rewritten
  | in_new_folder
  | renamed
  | in_renamed_folder
  | moved_in
  | before_start

fn arrive(way: Arrival, name: Str, text: Str) -> io.File {
  first_name = match way {
    :renamed => "{name}.part"
    :in_renamed_folder => "new.tmp/{tree.file_name(name)}"
    :moved_in => "../elsewhere/page"
    else => Text(name)
  }

  if way is :rewritten { close(begin(name, "Soon")) }
  if way is not :in_new_folder {
    make_parent(first_name)
    if way is not :in_renamed_folder { make_parent(name) }
    wait(2s)
  }

  if way is :rewritten { remove_file("public/{name}") }
  file = begin(first_name, text)
  if way is :renamed | :moved_in { io.rename(staged(first_name), staged(name)) }
  if way is :in_renamed_folder { io.rename(staged("new.tmp"), staged("new")) }
  file
}

// What may happen to a draft during its writer's pause.
type Mishap = touch | backdate | open_and_close | chmod | rewrite_in_place | write_more | restart
type Mishaps = List<Mishap> where it.size <= 3
type Seconds = Int where 2 <= it <= 9

test "no part of a draft goes out while it's open, and all of it does afterwards" (
  mishaps: Mishaps,
  seconds: Seconds,
) {
  way = each(Arrival.all)
  with_own_account(() => {
    name = "new/a.html"
    var gate: HostProcess? = if way is :before_start { none } else { start_gate() }
    file = arrive(way, name, "Bula")
    if gate is none { gate = start_command(arguments) }

    // All of these pauses together are within README.md's 30 seconds.
    pause = Duration.from_seconds(seconds)
    expect stays_private(name, 2s)
    var is_backdated = false
    for mishap in mishaps {
      match mishap {
        :touch => touch(name)
        :backdate => touch(name, age: 1h)
        :open_and_close => close(io.open_to_write(staged(name), durable: false))
        :chmod => as_user(0, () => file_details.chmod(staged(name), 0o664))
        // To a watch, `touch -m` looks like this.
        :rewrite_in_place => io.open_to_write(staged(name), durable: false).write_at(0, "B")
        :write_more => file.add(" again")
        // A new gate has only the draft's own time to go by.
        :restart => if not is_backdated {
          if gate is some(running) { running.signal(:kill) }
          gate = start_command(arguments)
        }
      }

      is_backdated = is_backdated or mishap is :backdate
      expect stays_private(name, pause)
    }

    file.add("!")
    close(file)
    wait(35s)
    expect read_file("public/{name}") == read_file("staging/{name}")
  })
}

test "a writer that the watch has seen is waited for, however long it pauses" {
  with_own_account(() => {
    _gate = start_gate()
    file = begin("new/a.html", "Bula")
    wait(100ms)
    file.add(" again")
    expect stays_private("new/a.html", 5m)

    file.add("!")
    close(file)
    wait(3s)
    expect read_file("public/new/a.html") == "Bula again!"
  })
}

test "otherwise a draft waits until it has been unchanged for 30 seconds, and its note says why" {
  with_own_account(() => {
    _gate = start_gate()
    _file = begin("new/a.html", "Bula")
    expect stays_private("new/a.html", 29_900ms)
    expect read_file("notes/held/new/a.html.txt") is some(note)
      and note.contains("its writer may not have finished")

    wait(2s)
    expect read_file("public/new/a.html") == "Bula"
  })
}

test "a draft that's closed and then renamed, or that's already old, doesn't wait" {
  with_own_account(() => {
    _gate = start_gate()
    (first_name, age) = each(("a.html.part", 0s), ("../elsewhere/a.html", 30s))
    close(begin(first_name, "Bula"))
    wait(age)
    io.rename(staged(first_name), staged("a.html"))
    wait(3s)
    expect read_file("public/a.html") == "Bula"
  })
}

test "a draft whose time is far in the future waits no longer than another" {
  with_own_account(() => {
    close(begin("a.html", "Bula"))
    touch("a.html", age: -10_000h)
    _gate = start_gate()
    wait(30s)
    expect read_file("public/a.html") == "Bula"
  })
}

test "a finished draft goes out at its release, even just after a touch or a restart" {
  with_own_account(() => {
    var gate = start_gate()
    name = each("cpi.html", "march/cpi.html")
    close(begin(name, "{first_half}{second_half}"))
    wait_until("21:01:55")
    if each(true, false) {
      touch(name)
    } else {
      gate.signal(:kill)
      gate = start_gate()
    }

    wait_until("21:02:00.500")
    expect read_file("public/{name}") is not none
  })
}
