// Reads a fleet's four files from one folder, though another may take its name at any moment.
import io
import unix { FileInfo }
import ./records { Files }

// The files are opened by their paths, since an `io.Folder` follows no link and opens no pipe. Each
// may then be from a different folder, so none is read until all have been found in the same one.
pub fn read_files(path: Path) -> Files {
  paths: List<Path> = [
    "{path}/hosts.csv",
    "{path}/guests.csv",
    "{path}/maintenance.csv",
    "{path}/sizes.csv",
  ]
  files = paths.map(file_path => io.open(file_path))
  home = Home(path)
  for at, file in files {
    if not home.holds(file, io.real_path(paths[at])) { fail file.error(:changed) }
  }

  Files {
    hosts: read_text(files[0]),
    guests: read_text(files[1]),
    maintenance: read_text(files[2]),
    sizes: read_text(files[3]),
  }
}

fn read_text(file: io.File) -> Text { file.read_all().into_text() else fail file.error(:not_utf8) }

// The folder that a path led to at one moment. `prefix` is its real path, with a final slash.
// `folder` is none if only its files can be opened, as when this user may not list it.
type Home { prefix: Text, folder: io.Folder? }

fn Home.new(path: Path) -> Home {
  prefix = io.real_path(path).trim_suffix("/") + "/"
  folder = io.Folder.open_to_read(path) catch io.Error { reason: :denied, .. } {
    return Home { prefix, folder: none }
  }

  Home { prefix, folder }
}

// `real_path` is where the file's name leads now, which may not be where it led when it was opened.
fn Home.holds(self, file: io.File, real_path: Str) -> Bool {
  below = real_path.strip_prefix(@prefix) else return false

  // An open folder stays the same one, whatever becomes of its name.
  if @folder is some(folder) {
    return folder.stat(below) is some(stat) and stat.is_same_file(file.stat())
  }

  // No switch of a link changes an open file's real path, but renames back and forth can.
  FileInfo.real_path_of(file.handle) is :ok(now) and now == real_path
}
