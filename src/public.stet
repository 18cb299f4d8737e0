// The public folder. Only this module can write to it.
import error
import io
import system { Stat }
import ./tree { Listing }
import ./verdict { Cleared }

pub type Public { folder: io.Folder, _lock: io.Lock }

// A second gate could overwrite a page with an older draft, so the folder is locked. The wait is
// for a gate that has just been told to stop.
pub fn Public.open(path: Path) -> Public {
  folder = io.Folder.open_to_edit(path)
  lock = folder.lock(wait: 2s) catch io.Error { reason: :busy, .. } {
    fail error.other("another gate is publishing to {path.display()}")
  }

  Public { folder, _lock: lock }
}

// The draft's file isn't copied, linked or read again, since it may have changed by now.
pub fn Public.publish(self, cleared: Cleared) {
  claim before io.Folder.save(_, path, data) { path == cleared.name and data == cleared.bytes }
  claim if succeeds { io.Folder.save returned _ }
  claim never uses files except [files.read, io.Folder.make_folders, io.Folder.save]

  tree.make_parents(@folder, cleared.name)
  @folder.save(cleared.name, cleared.bytes)
}

// Like `publish`, but it fails if anything has that name, however lately it came.
pub fn Public.add(self, cleared: Cleared) {
  claim before io.Folder.save_new(_, path, data) { path == cleared.name and data == cleared.bytes }
  claim if succeeds { io.Folder.save_new returned _ }
  claim never uses files except [files.read, io.Folder.make_folders, io.Folder.save_new]

  tree.make_parents(@folder, cleared.name)
  @folder.save_new(cleared.name, cleared.bytes)
}

// Returns whether the page is public already, with just these bytes.
pub fn Public.has(self, name: Str, bytes: [u8]) -> Bool {
  stat = @stat(name) else return false
  stat.kind is :file and stat.size == bytes.size and @read(name) == bytes
}

pub fn Public.read(self, name: Str) -> List<u8> { @folder.read(name) }

pub fn Public.stat(self, name: Str) -> Stat? { @folder.stat(name) }

pub fn Public.list(self) -> Listing { tree.list(@folder, _ => false) }
