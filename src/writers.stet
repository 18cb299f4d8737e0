// Tells whether somebody is still writing a draft. Half a page mustn't go out, least of all when
// the words that would have held it are in the other half.
//
// The kernel only answers for the gate's own user's files, or for root. Otherwise the watch has to
// tell. It doesn't say who closed a file, and may not have seen the writer at all, so a draft only
// counts as finished if it was seen to be written and then closed, or has long been unchanged.
import io
import system { Stat }
import unix { Change, ChangeKind }

pub type Writing = finished | open | unsure(until: MonotonicTime)

pub type Writers {
  by_name: Map<Text, History> = Map(),
  last_moved: (Int, History)? = none,  // with the id that both halves of a rename have
}

data History {
  progress: Progress = :unknown,
  is_touched: Bool = false,  // Its times or its mode have been set since it was last written.
  pause: Pause? = none,
}

type Progress =
  | unknown
  | created
  | written
  | renamed_unclosed
  | closed
  | unsure  // That's what its last check found, and nothing has happened since.
  | finished(size: Int)

// How the draft stood at its last check, if that didn't find it finished.
data Pause { stat: Stat, quiet_at: MonotonicTime }

// If nothing shows that a draft's writer has finished, it has to stay as it is for this long.
const quiet_time = 30s

pub fn Writers.new() -> Writers { Writers {} }

pub fn Writers.notice(edit self, change: Change) {
  name = system.decode_file_name(change.name)
  if change.kind is :events_lost {
    // A close may be among what was lost, and would be awaited for ever.
    @by_name.clear()
  } else if change.is_folder {
    if change.kind is :moved_away {
      folder = "{name}/"
      @by_name.retain((path, _) => not path.starts_with(folder))
    }
  } else {
    var history = @by_name.swap_remove(name) else History {}

    // For a file that it finds in a new folder, the watch makes up a write and a close.
    if change.was_listed or change.kind is :removed { return }
    if change.kind is :moved_away {
      @last_moved = (change.move_id, history)
      return
    }

    if change.kind is :moved_here {
      history = if @last_moved is some((id, moved)) and id == change.move_id {
        moved
      } else {
        History {}
      }
    }

    history.follow(change.kind, Clock.monotonic())
    @by_name[name] = history
  }
}

fn History.follow(edit self, kind: ChangeKind, monotonic: MonotonicTime) {
  // A held draft isn't checked when its quiet time ends, and a later `touch` mustn't delay it.
  if @progress is :unsure and @pause is some(pause) and monotonic >= pause.quiet_at {
    self = History { progress: :finished(pause.stat.size) }
  }

  if @progress is :unsure { @progress = :unknown }

  is_unclosed = @progress is :created | :written | :renamed_unclosed
  match kind {
    :created => self = History { progress: :created }
    :written => (@progress, @is_touched) = (:written, false)
    :metadata_changed => @is_touched = true
    // Setting just a file's modification time looks like a write, and no close follows. Some tools
    // do that before they rename it, so the close isn't awaited for ever.
    :moved_here => if is_unclosed { @progress = :renamed_unclosed }
    // `touch` opens a file, sets its times and closes it, whoever else has it open.
    :closed_after_write => if is_unclosed {
      @progress = if @is_touched { :unknown } else { :closed }
    }
    :removed | :moved_away | :events_lost | :watch_ended | :unreadable => {}
  }
}

pub fn Writers.check(edit self, staging: io.Folder, name: Str, stat: Stat) -> Writing {
  if staging.is_open_for_writing(name) is some(is_open) {
    return if is_open { :open } else { :finished }
  }

  @by_name.get_or_insert(name, History {}).check(stat, Clock.now(), Clock.monotonic())
}

fn History.check(edit self, stat: Stat, now: Moment, monotonic: MonotonicTime) -> Writing {
  quiet_at = match @pause {
    some(pause) if pause.stat == stat => pause.quiet_at
    some(_) => monotonic + quiet_time
    // Only a first check goes by the file's own time, since anyone may put that back.
    none => monotonic + quiet_time - max(now - stat.modified.moment(), 0s)
  }

  is_open = @is_open(stat.size)
  if not is_open and (@was_closed_by_writer(stat.size) or monotonic >= quiet_at) {
    self = History { progress: :finished(stat.size) }
    return :finished
  }

  @pause = Pause { stat, quiet_at }
  if is_open { return :open }

  @progress = :unsure
  :unsure(quiet_at)
}

// A new hard link has contents, and is never closed.
fn History.is_open(self, size: Int) -> Bool {
  @progress is :written or (@progress is :created and size == 0)
}

fn History.was_closed_by_writer(self, size: Int) -> Bool {
  match @progress {
    // A close that ends a pause and adds nothing may be someone else's, as that of `touch -m` is.
    :closed => @pause?.stat.size != size
    // On a network disk, it may have been written again with no report.
    :finished(known) => known == size
    :unknown | :created | :written | :renamed_unclosed | :unsure => false
  }
}
