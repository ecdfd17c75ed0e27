// Finds out whether a run would overwrite one of the user's files, so that it can't lose the
// drains.
import file_trees
import io
import ./out_folder { Destination, Identity, identity }
import ./out_names { ResultFile, Subfolder }

// Whether `file` is, or leads by links to, something that a run may replace or remove.
pub fn would_overwrite(out: Destination, file: Path) -> Bool {
  ends_among_own_files(out.path, file) or is_same_as_own_file(out, file)
}

// This goes by where the path ends, so neither the file nor OUT has to be there yet.
fn ends_among_own_files(out: Path, file: Path) -> Bool {
  Subfolder.all.any(subfolder => is_within(file, subfolder.path_in(out)))
    or ResultFile.all.any(result => is_within(file, "{out}/{result.file_name}"))
}

// This finds a hard link, and a link among the results that leads to the file. A save also removes
// the drafts of earlier ones, so those count too.
fn is_same_as_own_file(out: Destination, file: Path) -> Bool {
  folder = out.folder else return false
  target = identity(follow(file))
  names_in(folder, "")
    .filter(name => out_names.is_own(name) or file_trees.is_unfinished(name))
    .any(name => has_way_to(out.path, folder, name, target))
}

// A link that can't be followed counts as a way to any file that can't be reached.
fn has_way_to(out: Path, folder: io.Folder, name: Str, target: Identity?) -> Bool {
  entry = folder.stat(name) else return false
  match entry.kind {
    :folder =>
      names_in(folder, name).any(below => has_way_to(out, folder, "{name}/{below}", target))
    :link => out.inside(name) is some(link) and identity(follow(link)) == target
    else => identity(entry) == target
  }
}

// These three pass over what's out of reach, since a run can't change that either.
fn is_within(file: Path, place: Path) -> Bool {
  io.is_within(file, place) catch io.Error { reason: :denied | :invalid | :not_folder, .. } {
    false
  }
}

fn follow(path: Path) -> io.Stat? {
  io.stat(path) catch io.Error { reason: :denied | :invalid, .. } { none }
}

fn names_in(folder: io.Folder, name: Str) -> List<Text> {
  folder.list_names(name) catch io.Error { reason: :denied | :missing, .. } { [] }
}
