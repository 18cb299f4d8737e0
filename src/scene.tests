// Helpers for tests that run the real program on a simulated machine.
import time
import server/scenarios { HostProcess, checkpoint, read_file, start_command, wait }
import ./main

pub const arguments = "--register register.csv --staging staging --public public --notes notes"

// A scene starts just after 21:00 in Fiji, on 2027-03-01.
pub const cpi = "CPI,4.73%,inflation,2027-03-01 21:02"
pub const visitors = "Visitors,\"1,234,567\",visitor;tourism,2027-03-01 21:04"

pub fn register_of(rows: [Str]) -> Text {
  "figure,value,words,release\n{rows.join("\n")}\nend of register\n"
}

pub fn with_machine(scene: fn()) {
  listed = register_of([cpi, visitors])
  files = [("register.csv", listed[..]), ("staging/.keep", ""), ("public/.keep", "")]
  scenarios.run(main.main, autostart: false, files: files.map(x => (x.0, x.1.bytes)), scene)
}

pub fn start_gate() -> HostProcess {
  gate = start_command(arguments)
  wait(3s)
  gate
}

// Waits until this time of day in Fiji.
pub fn wait_until(time_of_day: Str) {
  moment = time.parse("2027-03-01T{time_of_day}+12:00") else panic("that's a time")
  wait(moment - Moment.from_ms(checkpoint().at))
}

// Returns the names of the figures in this note, such as held/a. There are none if it's missing.
pub fn figures_in(note: Str) -> List<Text> {
  lines = (read_file("notes/{note}.txt") else "").lines().map(line => Text(line))
  lines.filter_map(line => Text((try line.strip_prefix("Figure:   ")).cut(' ').0)).sorted()
}
