// Notices that a store was moved or replaced while a command waited, as a restore from a backup
// does.
//
// It isn't enough that the path still leads to the open folder, since a relative path moves along
// with the working folder.
import io

// A store's path, and where that led when the command began, if anything was there.
pub type Place { pub readonly path: Path, real_path: Text? }

pub fn Place.of(path: Path) -> Place { Place { path, real_path: locate(path) } }

// Returns the place as it is now, which may only differ in that a store has been created there.
pub fn Place.refreshed(self) -> Place {
  now = Place.of(@path)
  if @real_path is not none and now.real_path != @real_path { fail io.error(@path, :changed) }
  now
}

// Fails unless `folder` is the one that's in this place.
pub fn Place.check_holds(self, folder: io.Folder) {
  is_named =
    folder.stat() is some(opened) and io.stat(@path) is some(named) and named.is_same_file(opened)
  if not is_named or locate(@path) != @real_path { fail io.error(@path, :changed) }
}

fn locate(path: Path) -> Text? {
  io.real_path(path) catch io.Error { reason: :missing, .. } { return none }
}
