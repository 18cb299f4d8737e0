// The register as it stood at one reading of its file.
import io
import ./register
import ./search { Index }

pub type Edition { pub readonly path: Path, bytes: List<u8>, pub readonly index: Index }
  // The figures that are searched for are those that these bytes list.
  claim lists(@bytes, @index)

pub spec fn lists(bytes: [u8], index: Index) -> Bool {
  register.parse(bytes) returns figures and figures == index.figures
}

pub fn Edition.load(path: Path) -> Edition {
  claim if succeeds { result.path == path }

  bytes = read_regular(path)
  Edition { path, index: Index(register.parse(bytes)), bytes }
}

// This compares the bytes, since an edit can leave a file's size and time as they were.
pub fn Edition.is_current(self) -> Bool {
  claim if result {
    any io.read(path, _) returned bytes { path == @path and bytes == @bytes }
  }

  (read_regular(@path) == @bytes) catch _ { false }
}

pub fn read_regular(path: Path) -> List<u8> {
  stat = io.stat(path) else fail io.error(path, :missing)
  if stat.kind is not :file { fail io.error(path, :not_file) }
  io.read(path)
}
