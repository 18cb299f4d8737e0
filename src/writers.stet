// Tells whether somebody is still writing a draft. Half a page mustn't go out, least of all when
// the words that would have held it are in the other half.
//
// The kernel only answers for the gate's own user's files, or for root. Otherwise the watch has to
// tell. It doesn't say who closed a file, and may not have seen the writer at all. `History.after`
// follows what it reports, and `History.check` applies README.md's three rules to that.
import io
import system { Stat }
import unix { Change, ChangeKind }

pub type Writing = finished | open | unsure(until: MonotonicTime)

pub type Writers {
  by_name: Map<Text, History> = Map(),
  last_moved: (Int, History)? = none,  // with the id that both halves of a rename have
}

// What's known of a draft's writer. A case has a Pause if a check has made the draft wait since it
// was created or last passed.
type History =
  | unknown(Pause?)           // Nothing shows whether it has a writer.
  | unclosed(Writer, Pause?)  // It was created or written, and no close has followed.
  | closed(Pause?)            // It was created or written, and then closed.
  | left_alone(Pause)         // Its last check couldn't tell, and nothing has happened since.
  | passed(size: Int)         // It counted as finished, and no write has been seen since.

data Writer {
  last_step: Step,
  is_touched: Bool = false,  // The draft's times or its mode have been set since it was written.
}

type Step = created | written | renamed

// How the draft stood at its last check, and when it will have been quiet for long enough.
data Pause { stat: Stat, quiet_at: MonotonicTime }

// If nothing shows that a draft's writer has finished, it has to stay as it is for this long.
const quiet_time = 30s

pub fn Writers.new() -> Writers { Writers {} }

pub fn Writers.notice(edit self, change: Change) {
  name = system.decode_file_name(change.name)
  if change.kind is :events_lost {
    // A close may be among what was lost, and would be awaited for ever.
    @by_name.clear()
  } else if change.is_folder {
    if change.kind is :moved_away {
      folder = "{name}/"
      @by_name.retain((path, _) => not path.starts_with(folder))
    }
  } else {
    var history: History = @by_name.swap_remove(name) else :unknown(none)

    // For a file that it finds in a new folder, the watch makes up a write and a close.
    if change.was_listed or change.kind is :removed { return }
    if change.kind is :moved_away {
      @last_moved = (change.move_id, history)
      return
    }

    if change.kind is :moved_here {
      history = if @last_moved is some((id, moved)) and id == change.move_id {
        moved
      } else {
        :unknown(none)
      }
    }

    @by_name[name] = history.after(change.kind, Clock.monotonic())
  }
}

fn History.after(self, event: ChangeKind, monotonic: MonotonicTime) -> History {
  match (event, self) {
    (:created, _) => :unclosed(Writer { last_step: :created }, none)

    // Once a pause has run its course, a write begins afresh, as it does after a pass.
    (:written, :left_alone(pause)) if pause.is_over(monotonic) => {
      :unclosed(Writer { last_step: :written }, none)
    }
    (:written, _) => :unclosed(Writer { last_step: :written }, @pause())

    (:metadata_changed, :unclosed(writer, pause)) => {
      :unclosed(Writer { ..writer, is_touched: true }, pause)
    }
    (:moved_here, :unclosed(writer, pause)) => {
      :unclosed(Writer { ..writer, last_step: :renamed }, pause)
    }

    // `touch` opens a file, sets its times and closes it, whoever else has it open.
    (:closed_after_write, :unclosed(writer, pause)) if writer.is_touched => :unknown(pause)
    (:closed_after_write, :unclosed(_, pause)) => :closed(pause)

    // A held draft isn't checked when its pause ends, and a later `touch` mustn't delay it.
    (_, :left_alone(pause)) if pause.is_over(monotonic) => :passed(pause.stat.size)
    (_, :left_alone(pause)) => :unknown(pause)

    else => self
  }
}

pub fn Writers.check(edit self, staging: io.Folder, name: Str, stat: Stat) -> Writing {
  if staging.is_open_for_writing(name) is some(is_open) {
    return if is_open { :open } else { :finished }
  }

  @by_name.get_or_insert(name, :unknown(none)).check(stat, Clock.now(), Clock.monotonic())
}

fn History.check(edit self, stat: Stat, now: Moment, monotonic: MonotonicTime) -> Writing {
  pause = @pause_for(stat, now, monotonic)

  // A draft that was written and then closed is finished.
  if @was_closed_by_writer(stat.size) {
    self = :passed(stat.size)
    return :finished
  }

  // A writer that was seen to write, and not to close, is waited for however long it pauses.
  if self is :unclosed(writer, _) and writer.is_awaited(stat.size) {
    self = :unclosed(writer, pause)
    return :open
  }

  // Otherwise the gate can't tell, and the draft waits until it has been unchanged for long enough.
  if pause.is_over(monotonic) {
    self = :passed(stat.size)
    return :finished
  }

  self = :left_alone(pause)
  :unsure(pause.quiet_at)
}

fn History.was_closed_by_writer(self, size: Int) -> Bool {
  match self {
    // A close that ends a pause and adds nothing may be someone else's, as that of `touch -m` is.
    :closed(pause) => pause?.stat.size != size
    // On a network disk, it may have been written again with no report.
    :passed(known) => known == size
    :unknown(_) | :unclosed(_, _) | :left_alone(_) => false
  }
}

fn Writer.is_awaited(self, size: Int) -> Bool {
  match @last_step {
    :written => true
    // A new hard link has contents, and is never closed.
    :created => size == 0
    // Setting just a file's modification time looks like a write, and no close follows. Some tools
    // do that before they rename it, so the close isn't awaited for ever.
    :renamed => false
  }
}

fn History.pause(self) -> Pause? {
  match self {
    :unknown(pause) | :unclosed(_, pause) | :closed(pause) => pause
    :left_alone(pause) => pause
    :passed(_) => none
  }
}

// The wait starts again whenever the draft has changed.
fn History.pause_for(self, stat: Stat, now: Moment, monotonic: MonotonicTime) -> Pause {
  quiet_at = match @pause() {
    some(earlier) if earlier.stat == stat => earlier.quiet_at
    some(_) => monotonic + quiet_time
    // Only a first check goes by the file's own time, since anyone may put that back.
    none => monotonic + quiet_time - max(now - stat.modified.moment(), 0s)
  }

  Pause { stat, quiet_at }
}

fn Pause.is_over(self, monotonic: MonotonicTime) -> Bool { monotonic >= @quiet_at }
