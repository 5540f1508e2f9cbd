// The user's own file, and the one way to save another, which makes sure that it is another.
import io

// The file is kept open, so that it's still known if it's renamed during the search.
pub type Original { pub readonly path: Path, file: io.File }

pub data WouldReplaceOriginal {}

pub fn Original.open(path: Path) -> Original {
  claim if succeeds { result.path == path }

  Original { path, file: io.open(path) }
}

pub fn Original.read(self) -> List<u8> {
  claim if succeeds {
    any io.File.read_all(file, _) returned contents {
      identical(file, @file) and contents == result
    }
  }

  @file.read_all()
}

// Fails if the output is the file that was read, or the one that now has its name.
pub fn Original.protect(self, output: Path) {
  is_opened_file = io.stat(output) is some(found) and found.is_same_file(@file.stat())
  if is_opened_file or io.is_same_file(@path, output) { fail WouldReplaceOriginal {} }
}

pub fn Original.save_other(self, output: Path, contents: [u8]) {
  // Each save has checks of its own, so that they can't have gone stale.
  claim before io.save(path, _, _) { io.is_same_file(@path, path) returned false }
  claim before io.save(path, _, _) {
    any io.stat(looked_at) returned found {
      looked_at == path
        and if found is some(other) {
          any io.File.stat(file) returned own {
            identical(file, @file) and not other.is_same_file(own)
          }
        }
    }
  }

  claim before io.save(path, saved, _) { path == output and saved == contents }
  claim if succeeds { io.save returned _ }

  @protect(output)
  io.save(output, contents)
}
