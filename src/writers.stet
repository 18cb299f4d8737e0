// Tells whether somebody is still writing a draft. Half a page mustn't go out, least of all when
// the words that would have held it are in the other half.
import io
import system { Stat }
import unix { Change }

// The files that the watch has seen created or written to, and not yet closed.
pub type Writers { unclosed: Map<Text, Progress> = Map() }

type Progress = created | written

pub fn Writers.new() -> Writers { Writers {} }

pub fn Writers.notice(edit self, change: Change) {
  if change.is_folder { return }

  name = system.decode_file_name(change.name)
  match change.kind {
    :created => @unclosed[name] = :created
    :written => @unclosed[name] = :written
    :closed_after_write | :removed | :moved_away | :moved_here => _ = @unclosed.swap_remove(name)
    // A close may be among what was lost, and would be awaited for ever.
    :events_lost => @unclosed.clear()
    :metadata_changed | :watch_ended | :unreadable => {}
  }
}

// The kernel only answers for the gate's own user's files, or for root. Otherwise the watch
// decides.
pub fn Writers.has_writer(self, staging: io.Folder, name: Str, stat: Stat) -> Bool {
  staging.is_open_for_writing(name) else @was_left_open(name, stat.size)
}

fn Writers.was_left_open(self, name: Str, size: Int) -> Bool {
  match @unclosed.get(name) else return false {
    :written => true
    :created => size == 0  // A new hard link has contents, and is never closed.
  }
}
