// Stand-ins, with the real program on a simulated machine.
import server/scenarios { CommandResult, main_host, read_file, run_command, write_file }
import ./scene
import ./signing_scene { code_in, old_page, only_record, run_sign, sign_note, with_signoffs }

with scenarios

const soon = "<p>This page isn't out yet.</p>"
const cpi_page = "<p>Inflation was 4.7 per cent.</p>"

fn with_standin(steps: fn()) {
  with_signoffs(() => {
    write_file("soon.html", soon)
    steps()
  })
}

// Returns the path of each file in the public folder, even a temporary one.
fn public_files() -> List<Text> {
  paths = main_host().edit_disk(disk => disk.files.keys())
  paths
    .filter_map(path => Text(try path.strip_prefix("public/")))
    .filter(it => it != ".keep")
    .sorted()
}

test "the gate doesn't start if it can't read the stand-in" {
  with_standin(() => {
    write_file("staging/about.html", "Bula")
    expect run_command("{scene.arguments} --standin missing.html") == CommandResult {
      exit_code: 2,
      stderr: "embargo: can't read --standin: \"missing.html\": no such file or folder\n",
    }

    expect run_command("{scene.arguments} --standin staging").exit_code == 2
    expect public_files().is_empty()
  })
}

test "the register, a note or a sign-off can't be the stand-in" {
  with_standin(() => {
    write_file("staging/old.html", old_page)
    signing_scene.start_gate().signal(:kill)
    sign_note("held/old.html")
    for file in ["register.csv", "./notes/held/old.html.txt", only_record()[..]] {
      expect run_command("{signing_scene.arguments} --standin {file}") == CommandResult {
        exit_code: 2,
        stderr: "embargo: --standin can't be the register, or inside --notes or --signoffs\n",
      }
    }
  })
}

test "sign ignores the option" {
  with_standin(() => {
    write_file("staging/old.html", old_page)
    _gate = signing_scene.start_gate()
    file = each("missing.html", "register.csv")
    expect run_sign("old.html", code_in("held/old.html"), "--by Records --standin {file}").exit_code
      == 0
  })
}

test "without the option, a held page gets no stand-in" {
  with_standin(() => {
    write_file("staging/cpi.html", cpi_page)
    _gate = scene.start_gate()
    expect read_file("notes/held/cpi.html.txt") is not none and public_files().is_empty()
  })
}
