// The register as it stood at one reading of its file.
import io
import ./register
import ./search { Index }

pub type Edition { path: Path, bytes: List<u8>, pub readonly index: Index }

pub fn Edition.load(path: Path) -> Edition {
  bytes = io.read(path)
  Edition { path, index: Index(register.parse(bytes)), bytes }
}

// This compares the bytes, since an edit can leave a file's size and time as they were.
pub fn Edition.is_current(self) -> Bool {
  claim if result {
    any io.read(path, _) returned bytes { path == @path and bytes == @bytes }
  }

  (io.read(@path) == @bytes) catch _ { false }
}
