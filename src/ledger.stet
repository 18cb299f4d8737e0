// The folder of sign-offs, if there is one. Each file in it is the record of one signing.
import codec
import io
import time
import ./notes { Section, Wanted }
import ./search { Match }
import ./signoff { Signoff }
import ./tree
import ./wording

pub type Ledger {
  pub readonly path: Path?,
  contents: Contents = Contents {},
  by_page: Map<Text, List<Record>> = Map(),  // oldest first
  damaged: List<Text> = [],
}

data Contents {
  files: Map<Text, List<u8>> = Map(),
  unreadable_files: List<Text> = [],  // each with its reason
  failure: Text? = none,              // that of the folder itself
}

data Record { file: Text, signoff: Signoff }

pub fn Ledger.new(path: Path?) -> Ledger { Ledger { path } }

// This reads every record, since an edit can leave a file's size and time as they were.
pub fn Ledger.refresh(edit self) {
  path = @path else return
  contents = read_contents(path) catch e { Contents { failure: "{e}" } }
  if contents == @contents { return }

  @by_page.clear()
  @damaged.clear()
  for file, bytes in contents.files {
    if Signoff.parse(bytes) is some(parsed) {
      @by_page.get_or_insert(parsed.page, []).push(Record { file, signoff: parsed })
    } else {
      @damaged.push(file)
    }
  }

  for _, edit records in @by_page { records.sort_by(record => record.signoff.at) }
  @contents = contents
}

// The folder is opened by its path each time, since it may have been moved or replaced.
fn read_contents(path: Path) -> Contents {
  folder = io.Folder.open_to_read(path)
  var contents = Contents {}
  for file in folder.list_names() {
    // Otherwise an editor's backup would keep a sign-off alive after its record was deleted.
    if tree.is_ignored(file) { continue }

    contents.files[file] = folder.read(file) catch e {
      if e.reason is not :missing { contents.unreadable_files.push("{e}") }
      continue
    }
  }

  contents
}

// Returns the sign-offs for any version of this page, oldest first.
pub fn Ledger.for_page(self, name: Str) -> List<Signoff> {
  @by_page.get(name)?.map(record => record.signoff) else []
}

// Reads the record again, to see that it hasn't been withdrawn since the last refresh.
pub fn Ledger.still_has(self, one: Signoff) -> Bool {
  claim if result {
    any io.Folder.read(_, _, _) returned bytes { signoff.records(bytes, one) }
  }

  path = @path else return false
  record = @by_page.get(one.page)?.first_where(it => it.signoff == one) else return false
  (Signoff.parse(io.Folder.open_to_read(path).read(record.file)) == one) catch _ { false }
}

// Says what counts for nothing, and why.
pub fn Ledger.notes(self) -> Wanted {
  var wanted: Wanted = Map()
  if @contents.failure is some(reason) {
    wanted[Section.signoffs.path] = wording.no_signoffs(reason)
  } else if not @damaged.is_empty() or not @contents.unreadable_files.is_empty() {
    wanted[Section.signoffs.path] = wording.bad_records(@damaged, @contents.unreadable_files)
  }

  wanted
}

// With no folder, nothing can be signed, so a note has no code.
pub fn Ledger.code_for(self, name: Str, bytes: [u8], listed: [Match]) -> Text? {
  if @path is none { none } else { signoff.code(name, signoff.digest(bytes), listed) }
}

const file_mode = 0o660
const max_page_bytes = 100

// Returns the record's path. Its name is partly random, so that two signers needn't take turns.
pub fn save(path: Path, made: Signoff) -> Text {
  // All that it writes is this one record, in the folder that it opened.
  claim before io.Folder.save_new(folder, _, data) {
    data == made.as_record().bytes and any io.Folder.open_to_edit(asked) returned opened {
      asked == path and opened.name == folder.name
    }
  }

  claim before io.Folder.remove(_, removed) { io.Folder.save_new(path: removed) failed _ }
  claim never uses files except [
    files.read,
    io.Folder.open_to_edit,
    io.Folder.save_new,
    io.Folder.remove,
  ]

  folder = io.Folder.open_to_edit(path)
  page = tree.file_name(made.page).first_bytes(max_page_bytes)
  file = "{time.date(made.at)}-{page}-{codec.hex(Random.bytes(8))}.txt"
  folder.save_new(file, made.as_record(), file_mode) catch e {
    // A save can fail after the file has its name, and the signer is told that nothing counts.
    if e.reason is not :exists {
      folder.remove(file, durable: false) catch _ {}
    }

    fail e
  }

  folder.name_of(file)
}
