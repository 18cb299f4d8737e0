// Lists the files in the staging folder or the public one.
import error
import io
import system { Stat }

pub data Listing {
  files: Map<Text, Stat>,  // everything but folders, by its path below the top
  unreadable_folders: List<Text>,
}

// Leaves out each file or folder whose path `skips` accepts. No link is followed.
pub fn list(top: io.Folder, skips: fn(Str) -> Bool) -> Listing {
  var listing = Listing { files: Map(), unreadable_folders: [] }
  entries = top.walk(
    enter: path => not skips(path),
    on_failure: (path, _) => listing.unreadable_folders.push(path),
  )
  for entry in entries {
    if entry.stat.kind is not :folder and not skips(entry.name) {
      listing.files[entry.name] = entry.stat
    }
  }

  listing
}

// A round or a watch may be the first to notice this.
pub fn moved(top: Str) -> error.Error {
  error.other("{system.unquoted_line(top)} was moved or replaced")
}

pub fn file_name(path: Str) -> Str { path.cut_last('/').1 else path }

// Editors and upload tools use such names for files that aren't meant to be pages.
pub fn is_ignored(path: Str) -> Bool {
  name = file_name(path)
  name.starts_with(".")
    or name.starts_with("~$")
    or (name.starts_with("#") and name.ends_with("#"))
    or ["~", ".tmp", ".part", ".filepart", ".crdownload"].any(ending => name.ends_with(ending))
}

// Makes the folders that `path` is in.
pub fn make_parents(top: io.Folder, path: Str, mode: Int? = none) {
  require if mode is some(bits) { 0 <= bits <= 0x1ff }

  if path.cut_last('/') is (parent, some(_)) { top.make_folders(parent, mode) }
}
