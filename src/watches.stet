// Waits for the kernel to report a change to a draft, a public page, the register or a sign-off, or
// for a time.
import clock
import file_watch { TreeWatch }
import io
import tasks
import unix { Change, Watcher }
import ./gate { Alarm }
import ./places { Places }
import ./tree

pub data Changes { staging: List<Change>, public: List<Change> }

pub type Watches {
  staging: FolderWatch,
  public: FolderWatch,
  register: FileWatch,
  signoffs: FileWatch?,
}

// Changes come in bursts, and one round can deal with many.
const gathering_time = 50ms

pub fn Watches.start(places: Places) -> Watches {
  Watches {
    staging: FolderWatch { tree: file_watch.watch_tree(places.staging, []) },
    public: FolderWatch { tree: file_watch.watch_tree(places.public, []) },
    register: FileWatch.start(places.register),
    signoffs: if places.signoffs is some(path) { FileWatch.start(path) } else { none },
  }
}

pub fn Watches.wait(edit self, alarm: Alarm) -> Changes {
  edit staging = @staging
  edit public = @public
  register = @register
  signoffs = @signoffs
  tasks.cancel_when_with(
    edit public,
    () => {
      _ = tasks.race(
        () => staging.next(),
        () => register.next(),
        () => next_if_watched(signoffs),
        () => sleep_until(alarm),
      )
    },
    (edit watch) => { _ = watch.next() },
  )

  changes = Changes { staging: @staging.gather(), public: @public.gather() }
  @register.renew()
  if edit @signoffs is some(watch) { watch.renew() }
  changes
}

// Unlike a plain sleep, this notices within a second if the clock is set or the machine has slept.
fn sleep_until(alarm: Alarm) {
  if alarm.release is some(moment) {
    _ = tasks.limit_waits(alarm.after, () => clock.sleep_until(moment, 1s))
  } else {
    _ = tasks.sleep(alarm.after)
  }
}

// A side of a race can't fail, so a failure is kept for `gather`.
type FolderWatch { tree: TreeWatch, changes: List<Change> = [], failure: io.Error? = none }

// Returns false if the wait ended with no change.
fn FolderWatch.next(edit self) -> Bool {
  changes = @tree.next() catch e {
    if e.reason is not :canceled { @failure = e }
    return false
  }

  @changes.append(changes else return false)
  true
}

fn FolderWatch.gather(edit self) -> List<Change> {
  tasks.limit_waits(gathering_time, () => {
    while @next() {}
  })

  if @failure.take() is some(e) {
    if e.reason is :closed { fail tree.moved(e.path) }
    fail e
  }

  replace(edit @changes, [])
}

// This only makes the gate prompt. Each round reads the register and the sign-offs, whatever was
// reported. A watch on a folder covers the files at its top.
type FileWatch { path: Path, watcher: Watcher, id: Int? = none }

fn FileWatch.start(path: Path) -> FileWatch {
  watcher = match Watch.open() {
    :ok(opened) => opened
    :failed(reason) => fail io.error(path, reason)
  }

  var watch = FileWatch { path, watcher }
  watch.renew()
  watch
}

fn FileWatch.next(self) {
  if Watch.read(@watcher) is :failed(_) { _ = tasks.sleep(forever) }
}

// Nothing reports that a missing folder is back, so it's looked for this often.
const missing_interval = 1s

fn next_if_watched(folder: FileWatch?) {
  match folder {
    some(watch) if watch.id is none => _ = tasks.sleep(missing_interval)
    some(watch) => watch.next()
    none => _ = tasks.sleep(forever)
  }
}

// An editor saves by putting a new file in the old one's place, and a watch stays with the old.
fn FileWatch.renew(edit self) {
  id: Int? = if Watch.add(@watcher, @path) is :ok(added) { added } else { none }
  if @id is some(previous) and id != previous { _ = Watch.remove(@watcher, previous) }
  @id = id
}
