// Helpers for tests that run the real program on a simulated machine.
import sim
import time
import server/scenarios { HostProcess, checkpoint, main_host, read_file, start_command, wait }
import ./main
import ./samples { register_of }

pub const arguments = "--register register.csv --staging staging --public public --notes notes"
pub const signoffs_option = "--signoffs signoffs"
pub const standin_option = "--standin soon.html"

// A scene starts just after 21:00 in Fiji, on 2027-03-01.
pub const cpi = "CPI,4.73%,inflation,2027-03-01 21:02"
pub const visitors = "Visitors,\"1,234,567\",visitor;tourism,2027-03-01 21:04"
pub const gdp = "GDP,3.2%,GDP,2027-03-01 21:06"

// This is CPI with a release that no scene reaches.
pub const distant_cpi = "CPI,4.73%,inflation,2031-04-15 10:00"
pub const cpi_page = "<p>Inflation was 4.73%.</p>"

pub fn with_machine(scene: fn()) {
  listed = register_of([cpi, visitors])
  files = [("register.csv", listed[..]), ("staging/.keep", ""), ("public/.keep", "")]
  scenarios.run(main.main, autostart: false, files: files.map(x => (x.0, x.1.bytes)), scene)
}

// Starts the gate with these further options, and gives it its three seconds.
pub fn start_gate(options: Str = "") -> HostProcess {
  gate = start_command("{arguments} {options}")
  wait(3s)
  gate
}

// Waits until this time of day in Fiji.
pub fn wait_until(time_of_day: Str) {
  moment = time.parse("2027-03-01T{time_of_day}+12:00") else panic("that's a time")
  wait(moment - Moment.from_ms(checkpoint().at))
}

// Returns the path below this folder of each file that's been put there, even a temporary one.
pub fn files_in(folder: Str) -> List<Text> {
  paths = main_host().edit_disk(disk => disk.files.keys())
  paths
    .filter_map(path => Text(try path.strip_prefix("{folder}/")))
    .filter(it => it != ".keep")
    .sorted()
}

// Returns the names of the figures in this note, such as held/a. There are none if it's missing.
pub fn figures_in(note: Str) -> List<Text> {
  lines = (read_file("notes/{note}.txt") else "").lines().map(line => Text(line))
  lines.filter_map(line => Text((try line.strip_prefix("Figure:   ")).cut(' ').0)).sorted()
}

// Tries `interfere` just before each file operation that's made while `act` runs, one in each run
// of the test. Returns what `act` did, or none in the runs where it was done by then.
pub fn interrupt<T>(
  max_operations: Int,
  act: concurrent fn() -> T,
  interfere: concurrent fn(),
) -> T? {
  operation = each(1..=max_operations)
  (outcome, ran) = sim.pause_at_file_operation(operation, 1m, act, _ => interfere())
  if operation == 1 { expect ran is not none }
  if operation == max_operations { expect ran is none }  // So no operation was left out.
  if ran is none { none } else { outcome }
}
