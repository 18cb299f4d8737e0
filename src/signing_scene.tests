// Helpers for tests of sign-offs, on a simulated machine.
import server/scenarios { CommandResult, read_file, run_command, wait, write_file }
import ./samples { register_of }
import ./scene { arguments, cpi, files_in, gdp, signoffs_option, visitors, with_machine }

pub const signing_arguments = "{arguments} {signoffs_option}"

pub const old_page =
  "Inflation in 2019 was 4.7 per cent.{" ".repeat(300)}Inflation in 2011 was 4.7 per cent too."

pub const archive = "In 2015, inflation was 4.7% and GDP grew 3.2%."
pub const chart = "PNG\0"

pub fn with_signoffs(steps: fn()) {
  with_machine(() => {
    write_file("register.csv", register_of([cpi, visitors, gdp]))
    write_file("signoffs/.keep", "")
    steps()
  })
}

// Returns the code on the last line of a note, such as held/a.
pub fn code_in(note: Str) -> Text {
  text = read_file("notes/{note}.txt") else panic("{note} has a note")
  text.lines().last()?.strip_prefix("Code: ") else panic("{note} ends with a code")
}

pub fn run_sign(page: Str, code: Str, options: Str = "--by Records") -> CommandResult {
  run_command("sign {page} {code} {options} {signing_arguments}")
}

// Returns the path of each file that signing has left, even a temporary one.
pub fn records() -> List<Text> { files_in("signoffs").map(file => "signoffs/{file}") }

pub fn only_record() -> Text {
  [path] = records() else panic("there's one record")
  path
}

// Signs from a note, such as held/a, and gives the gate its three seconds.
pub fn sign_note(note: Str, options: Str = "") {
  page = note.cut('/').1 else panic("a note is in a folder")
  expect run_sign(page, code_in(note), "--by Records {options}").exit_code == 0
  wait(3s)
}
