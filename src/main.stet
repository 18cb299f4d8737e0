// embargo --register FILE --staging FOLDER --public FOLDER
//
// There's no saved state, and each file is replaced in one step. So it's safe to stop the gate at
// any moment, and it leaves signals to do that.
import cli
import error
import io
import tasks
import ./drafts
import ./gate { Gate }
import ./public

// Nothing is published but through `examine`, whose claims say when it may be.
claim never uses public.Public.publish except [drafts.examine]
claim never uses files except [files.read, public.Public.open, public.Public.publish]

// Copies drafts to the public folder, once no figure in them is under embargo.
data Options {
  register: cli.File,  // the CSV file that lists the confidential figures
  staging: cli.File,   // where the drafts are
  public: cli.File,    // where clear pages go
}

Options is cli.Cli {
  register as "--register FILE"
  staging as "--staging FOLDER"
  public as "--public FOLDER"
}

// If one of these were inside another, it could be published, or overwritten by a page.
fn check_apart(options: Options) {
  places: List<(LogLine, Path)> = [
    ("--register", options.register.path()),
    ("--staging", options.staging.path()),
    ("--public", options.public.path()),
  ]

  for i, (inner_name, inner) in places {
    for j, (outer_name, outer) in places {
      if i != j and io.is_within(inner, outer) {
        fail error.other("{inner_name} can't be inside {outer_name}")
      }
    }
  }
}

fn open_gate(options: Options) -> Gate {
  check_apart(options)
  Gate.open(options.register.path(), options.staging.path(), options.public.path())
}

fn run(edit opened: Gate) {
  loop {
    opened.run_round()
    if tasks.sleep(1s) is not :woke { return }
  }
}

fn main() -> u8 {
  options = cli.read<Options>("embargo") catch e { return cli.report(e) }
  var opened = open_gate(options) catch e { return io.report(2, "embargo: {e}") }
  run(edit opened) catch e { return io.report(1, "embargo: {e}") }
  0
}
