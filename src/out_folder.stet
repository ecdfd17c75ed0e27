// Holds on to OUT, so that a run changes only the folder that it began in.
import io
import ./out_names { Subfolder }

// OUT as the run found it. The folder is held open, so that no other can be mistaken for it.
pub unique type Destination { pub readonly path: Path, pub readonly folder: io.Folder? }

pub fn Destination.find(path: Path) -> Destination {
  folder: io.Folder? = io.Folder.open_to_edit(path) catch io.Error { reason: :missing, .. } { none }
  Destination { path, folder: take folder }
}

// OUT, locked and ready for a run. This has no path to it, since that may come to name another
// folder.
pub unique type OutFolder {
  pub readonly folder: io.Folder,
  pub readonly depths: Place,
  pub readonly work: Place,
  _lock: io.Lock,
}

// Where a subfolder really is within OUT. The name is empty if it's a link to OUT itself.
pub data Place { name: Text }

pub fn Place.file(self, name: Str) -> Text {
  if @name.is_empty() { name } else { "{@name}/{name}" }
}

pub data InUse {}

// The run no longer has the OUT that it began with.
pub type Lost =
  | replaced  // Before the run could lock it, its path came to name another folder, or none.
  | removed(io.Error)  // Something that the run needs in it is gone.

// Returns none if this error, from a file in OUT, has some other cause. A save whose draft is gone
// fails as `busy`.
pub fn Lost.from_error(error: io.Error) -> Lost? {
  if error.reason is :missing | :busy { :removed(error) } else { none }
}

pub fn OutFolder.open(destination: Destination) -> OutFolder {
  path = destination.path
  destination.check_is(io.stat(path))  // An OUT that has gone isn't made again.
  folder = io.Folder.open_or_create(path)
  destination.check_is(folder.stat())

  lock = folder.lock(wait: 0s) catch io.Error { reason: :busy, .. } { fail InUse {} }
  if destination.folder is none and not folder.list_names().is_empty() { fail Lost.replaced }

  depths = make_subfolder(folder, :depths, path)
  work = make_subfolder(folder, :work, path)
  OutFolder { folder: take folder, depths, work, _lock: take lock }
}

fn Destination.check_is(self, current: io.Stat?) {
  if @folder is some(found) and identity(found.stat()) != identity(current) { fail Lost.replaced }
}

// It may be a link to elsewhere in OUT. An open folder follows no links, so that's done here, once.
fn make_subfolder(folder: io.Folder, subfolder: Subfolder, out: Path) -> Place {
  if folder.stat(subfolder.name)?.kind != :link {
    folder.make_folders(subfolder.name)
    return Place { name: subfolder.name }
  }

  target = io.real_path(subfolder.path_in(out))
  if identity(io.stat(out)) != identity(folder.stat()) { fail Lost.replaced }
  top = io.real_path(out)
  if target == top { return Place { name: "" } }
  Place { name: target.strip_prefix("{top}/") else fail Lost.replaced }
}

// Two names are for the same file or folder just if they have the same identity.
pub data Identity { device: Int, inode: Int }

pub fn identity(stat: io.Stat?) -> Identity? {
  stat.map(file => Identity { device: file.device, inode: file.inode })
}
