// The folder of notes for staff. They show confidential figures, so other users can't read them.
import io
import system { Stat }
import ./tree

pub table Section | path: Str {
  held            | "held"
  stopped         | "STOPPED.txt"
  warnings        | "warnings"
  unsearched      | "unsearched.txt"
  signoffs        | "signoffs.txt"
}

// The text of each note, by its path. None leaves a note or a folder of them as it is, until the
// pages have been looked at.
pub type Wanted = Map<Text, Text?>

pub type Notes {
  folder: io.Folder,
  written: Map<Text, Text> = Map(),
  // The paths whose failure has been logged, so that it isn't repeated in every round.
  failing: Set<Text> = Set(),
}

const folder_mode = 0o770
const file_mode = 0o660
const max_name_bytes = 255

pub fn Notes.open(path: Path) -> Notes { Notes { folder: io.Folder.open_or_create(path) } }

pub fn Notes.folder_stat(self) -> Stat? { @folder.stat() }

// Returns the path of the note about this page.
pub fn Section.path_for(self, page: Str) -> Text {
  has_room = tree.file_name(page).size + ".txt".size <= max_name_bytes
  if has_room { "{@path}/{page}.txt" } else { "{@path}/{page}" }
}

// A name with no room for ".txt" can give the same path as another's, so this keeps both notes.
pub fn want(edit wanted: Wanted, path: Str, note: Str?) {
  edit text = wanted.get_or_insert(path, none)
  if note is some(more) { text = "{text else ""}{more}" }
}

// Whether any text for this path has been saved, or else a failure to update it has been reported.
spec fn Notes.is_up_to_date(self, path: Str, note: Text?) -> Bool {
  note is none or @written.get(path) == note or @failing.has(path)
}

// Makes the section hold just these notes. A note that can't be written doesn't stop the gate.
pub fn Notes.show(edit self, section: Section, wanted: Wanted) {
  claim if succeeds {
    every path, note in wanted { @is_up_to_date(path, note) }
  }

  claim before Notes.remove(_, path) { not wanted.has(path) and path.cut('/').0 == section.path }

  present = tree.list(@folder, path => {
    path.cut('/').0 != section.path or wanted.get(path) is some(none)
  }).files

  for path, _ in present {
    if not wanted.has(path) {
      @remove(path) catch e { @report(path, e) }
    }
  }

  for path, note in wanted {
    text = note else continue
    if present.has(path) and @written.get(path) == text { continue }
    @write(path, text) catch e { @report(path, e) }
  }
}

// Notes are written afresh at each start, so they needn't survive a power cut.
fn Notes.write(edit self, path: Str, text: Str) {
  claim if succeeds {
    any io.Folder.save(_, saved, data) returned _ { saved == path and data == text }
  }

  claim if fails { identical(@written, old @written) }

  tree.make_parents(@folder, path, folder_mode)
  @folder.save(path, text, file_mode, durable: false)
  @written[path] = text
  @failing.swap_remove(path)
}

fn Notes.remove(edit self, path: Str) {
  @folder.remove(path, durable: false)
  _ = @written.swap_remove(path)
  @failing.swap_remove(path)

  var below = path
  while below.cut_last('/') is (parent, some(_)) {
    if not @folder.remove_folder_if_empty(parent, durable: false) { return }
    below = parent
  }
}

fn Notes.report(edit self, path: Str, failure: io.Error) {
  if @failing.add(path) { Log.line("can't update a note: {failure}") }
}
