// Races, crashes and long histories, against the real program on a simulated machine.
// gate_permissions.tests has the files that it may not read.
import server/scenarios {
  checkpoint, power_loss, read_file, remove_file, set_disk_fault, start_command, wait, write_file,
}
import ./samples { register_of }
import ./scene { arguments, cpi, interrupt, standin_option, start_gate, wait_until, with_machine }

with scenarios

// Saves a draft, and has `interfere` run just before one of the file operations with which the gate
// then deals with it. Returns false if the gate was done by then.
fn while_checking(name: Str, draft: Str, interfere: concurrent fn()) -> Bool {
  write_file("staging/{name}", draft)
  wait(500ms)
  interrupt(200, () => wait(1s), interfere) is not none
}

test "a figure that's typed into a draft at any point of its check never gets out" {
  with_machine(() => {
    _gate = start_gate()
    if not while_checking("a", "inflation TBC", () => write_file("staging/a", "inflation 4.7")) {
      return
    }

    wait(3s)
    expect read_file("public/a") is none or read_file("public/a") == "inflation TBC"
    expect read_file("notes/held/a.txt") is some(note) and note.contains("Found as: 4.7")
  })
}

test "a figure that's listed at any point of a check either holds the page or raises a warning" {
  with_machine(() => {
    _gate = start_gate()
    listed = register_of(["GDP,3.2%,growth,2027-03-02 10:00"])
    if not while_checking("a", "growth 3.2", () => write_file("register.csv", listed)) { return }

    wait(3s)
    is_public = read_file("public/a") is not none
    expect (read_file("notes/warnings/a.txt") is not none) == is_public
    expect (read_file("notes/held/a.txt") is none) == is_public
  })
}

test "after a power cut at any point, a page is whole, and the next run finishes the work" {
  with_machine(() => {
    write_file("public/a", "old")
    write_file("staging/held", "inflation 4.7")
    _gate = start_gate()
    if not while_checking("a", "new", () => power_loss()) { return }

    expect read_file("public/a") == "old" or read_file("public/a") == "new"
    _again = start_gate()
    expect read_file("public/a") == "new" and read_file("public/held") is none
    expect read_file("notes/held/held.txt") is some(note) and note.contains("Found as: 4.7")
  })
}

test "a full disk leaves the old page, and the gate catches up when there's room" {
  with_machine(() => {
    write_file("public/a", "old")
    write_file("staging/a", "inflation 4.7")
    _gate = start_gate()
    since = checkpoint()
    set_disk_fault(:full)
    wait_until("21:02:40")
    expect read_file("public/a") == "old"
    expect since.log_lines().count(line => line.contains("can't publish")) == 1

    set_disk_fault(:ok)
    wait(21s)
    expect read_file("public/a") == "inflation 4.7"
  })
}

test "a page that's put there by hand at any point is never replaced by a stand-in" {
  with_machine(() => {
    write_file("soon.html", "Soon")
    _gate = start_gate(standin_option)
    if not while_checking("a.html", "inflation 4.7", () => write_file("public/a.html", "Mine")) {
      return
    }

    wait(15s)
    expect read_file("public/a.html") == "Mine" and scene.figures_in("held/a.html") == ["CPI"]
  })
}

test "a figure that's listed at any point either keeps a stand-in down or raises a warning" {
  with_machine(() => {
    write_file("soon.html", "growth 3.2")
    _gate = start_gate(standin_option)
    listed = register_of([cpi, "GDP,3.2%,growth,2027-03-02 10:00"])
    if not while_checking("a.html", "inflation 4.7", () => write_file("register.csv", listed)) {
      return
    }

    wait(3s)
    expect (read_file("notes/warnings/a.html.txt") is none) == (read_file("public/a.html") is none)
  })
}

test "after a power cut at any point, a stand-in is whole, and its page goes out on time" {
  with_machine(() => {
    write_file("soon.html", "Soon")
    _gate = start_gate(standin_option)
    if not while_checking("new/a.html", "inflation 4.7", () => power_loss()) { return }

    expect read_file("public/new/a.html") is none or read_file("public/new/a.html") == "Soon"
    _again = start_gate(standin_option)
    wait_until("21:01:59.900")
    expect read_file("public/new/a.html") == "Soon"
    wait_until("21:02:00.300")
    expect read_file("public/new/a.html") == "inflation 4.7"
  })
}

table Wording | text: Str                     | has_cpi: Bool | has_gdp: Bool {
  clear       | "Bula"                        | false         | false
  prices      | "inflation 4.7"               | true          | false
  growth      | "growth 3,2"                  | false         | true
  both        | "growth 3.19, inflation 4.73" | true          | true
}

table Name | file: Str    | is_html: Bool {
  first    | "first.html" | true
  second   | "second"     | false
}

type Release = unlisted | passed | pending

type Step =
  | save(Name, Wording)
  | take_down(Name)
  | list(cpi: Release, gdp: Release)
  | damage_register
  | restart

type Steps = List<Step> where it.size <= 8

// What the spec says should be where, worked out with none of the program's code.
type Model {
  standin: Wording?,
  drafts: Map<Name, Wording> = Map(),
  pages: Map<Name, Wording> = Map(),
  releases: (Release, Release)? = (:pending, :unlisted),
}

fn is_secret(wording: Wording, releases: (Release, Release)) -> Bool {
  (wording.has_cpi and releases.0 is :pending) or (wording.has_gdp and releases.1 is :pending)
}

fn row(figure: Str, release: Release) -> Text {
  match release {
    :unlisted => ""
    :passed => "{figure},2027-01-01 10:00"
    :pending => "{figure},2027-06-01 10:00"
  }
}

fn Model.check(edit self) {
  expect (read_file("notes/STOPPED.txt") is none) == (@releases is not none)
  if @releases is some(releases) {
    for name in Name.all {
      if @drafts.get(name) is some(draft) and not is_secret(draft, releases) {
        @pages[name] = draft
      }

      is_awaited = name.is_html and @drafts.has(name) and not @pages.has(name)
      if is_awaited and @standin is some(text) and not is_secret(text, releases) {
        @pages[name] = text
      }

      is_held = @drafts.has(name) and @drafts.get(name) != @pages.get(name)
      is_leaked = @pages.get(name) is some(page) and is_secret(page, releases)
      expect (read_file("notes/held/{name.file}.txt") is not none) == is_held
      expect (read_file("notes/warnings/{name.file}.txt") is not none) == is_leaked
    }
  }

  for name in Name.all {
    expect (read_file("public/{name.file}") else "none") == (@pages.get(name)?.text else "none")
  }
}

fn check_history(steps: Steps, standin: Wording?) {
  with_machine(() => {
    if standin is some(wording) { write_file("soon.html", wording.text) }
    command = if standin is none { Text(arguments) } else { "{arguments} {standin_option}" }
    var gate = start_command(command), model = Model { standin }
    wait(3s)
    for step in steps {
      match step {
        :save(name, wording) => {
          write_file("staging/{name.file}", wording.text)
          model.drafts[name] = wording
        }
        :take_down(name) => if model.pages.swap_remove(name) is not none {
          remove_file("public/{name.file}")
        }
        :list(prices, growth) => {
          rows = [row("CPI,4.73%,inflation", prices), row("GDP,3.19%,growth", growth)]
          write_file("register.csv", register_of([rows[0], rows[1]]))
          model.releases = (prices, growth)
        }
        :damage_register => {
          write_file("register.csv", "figure,value,words,release\n")
          model.releases = none
        }
        :restart => {
          gate.signal(:kill)
          gate = start_command(command)
        }
      }

      wait(3s)
      model.check()
    }
  })
}

test "through any history, the folders match a simple model" (steps: Steps) {
  check_history(steps, none)
}

test "they match it with any stand-in too" (steps: Steps, standin: Wording) {
  check_history(steps, standin)
}
