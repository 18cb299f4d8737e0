// embargo --register FILE --staging FOLDER --public FOLDER --notes FOLDER [--signoffs FOLDER]
//   [--standin FILE]
// embargo sign PAGE CODE --by NAME [--keep FIGURE]..., with those options
//
// The gate has no saved state, and each file is replaced in one step. So it's safe to stop it at
// any moment, and it leaves signals to do that.
import cli
import error
import io
import tasks
import ./drafts
import ./gate { Gate }
import ./ledger
import ./notes
import ./places { Places }
import ./public
import ./signing { Request }
import ./standin { Standin }
import ./standin_schedule
import ./watches { Watches }

// Nothing is published but through `examine` and `put_up`, whose claims say when it may be.
claim never uses public.Public.publish except [drafts.examine]
claim never uses public.Public.add except [standin.Standin.put_up]
claim never uses standin.Standin.put_up except [standin_schedule.StandinSchedule.update]

// Reading a pipe could hang the gate. A Folder's own reads refuse one.
claim before io.read(path, _) {
  any io.stat(asked) returned found { asked == path and found is some(stat) and stat.kind is :file }
}

claim never uses files except [
  files.read,
  public.Public.open,
  public.Public.publish,
  public.Public.add,
  notes.Notes.open,
  notes.Notes.show,
  ledger.save,
]

// The gate never writes to the sign-offs.
claim never uses ledger.save except [signing.sign]

// Copies drafts to the public folder, once no figure in them is under embargo.
data Options {
  register: cli.File,   // the CSV file that lists the confidential figures
  staging: cli.File,    // where the drafts are
  public: cli.File,     // where clear pages go
  notes: cli.File,      // where notes and warnings go, which show the figures
  signoffs: cli.File?,  // where sign-offs are kept, which show them too
  standin: cli.File?,   // a page to put up while a new one is held
  command: Command?,
}

type Command =
  // record that a page gives away none of its note's figures
  | sign(page: Text, code: Text, Signer)

data Signer {
  by: Text,          // who is signing
  keep: List<Text>,  // a figure that should still hold the page
}

Signer is cli.Cli { by as "--by NAME", keep as "--keep FIGURE" }

Options is cli.Cli {
  register as "--register FILE"
  staging as "--staging FOLDER"
  public as "--public FOLDER"
  notes as "--notes FOLDER"
  signoffs as "--signoffs FOLDER"
  standin as "--standin FILE"
  command as "COMMAND"
}

// If one of these were inside another, it could be published, or overwritten by a page.
fn check_apart(places: Places) {
  var named: List<(LogLine, Path)> = [
    ("--register", places.register),
    ("--staging", places.staging),
    ("--public", places.public),
    ("--notes", places.notes),
  ]

  if places.signoffs is some(path) { named.push(("--signoffs", path)) }

  for i, (inner_name, inner) in named {
    for j, (outer_name, outer) in named {
      if i != j and io.is_within(inner, outer) {
        fail error.other("{inner_name} can't be inside {outer_name}")
      }
    }
  }
}

fn open_gate(places: Places, standin_file: Path?) -> Gate {
  Gate.open(places, if standin_file is some(path) { Standin.load(path, places) } else { none })
}

fn run(edit opened: Gate, edit watching: Watches) {
  while not tasks.is_canceled() {
    changes = watching.wait(opened.run_round())
    opened.notice(changes.staging, changes.public)
  }
}

fn sign(places: Places, request: Request) -> u8 {
  folder = places.signoffs else return cli.report(cli.invalid("embargo", "sign needs --signoffs"))
  Console.print(signing.sign(places, folder, request) catch e {
    return io.report(1, "embargo: nothing was signed: {e}")
  })

  0
}

fn main() -> u8 {
  options = cli.read<Options>("embargo") catch e { return cli.report(e) }
  places = Places {
    register: options.register.path(),
    staging: options.staging.path(),
    public: options.public.path(),
    notes: options.notes.path(),
    signoffs: options.signoffs?.path(),
  }

  check_apart(places) catch e { return io.report(2, "embargo: {e}") }
  if options.command is some(:sign(page, code, signer)) {
    return sign(places, Request { page, code, by: signer.by, keep: signer.keep })
  }

  var opened = open_gate(places, options.standin?.path()) catch e {
    return io.report(2, "embargo: {e}")
  }

  // The watches begin before the first round, so that no change can fall between the two.
  var watching = Watches.start(places) catch e { return io.report(2, "embargo: can't watch {e}") }
  run(edit opened, edit watching) catch e { return io.report(1, "embargo: {e}") }
  0
}
