// The output folder. The results are at its top and in depths/, and what a later run can reuse is
// in work/.
import io
import ./catalog { Source }
import ./layout { Tile }

pub unique type Workspace { folder: Path, _lock: io.Lock }

pub data InUse {}

pub fn Workspace.open(folder: Path) -> Workspace {
  io.make_folders("{folder}/depths")
  io.make_folders("{folder}/work")
  lock = io.lock("{folder}/", wait: 0s) catch io.Error { reason: :busy, .. } { fail InUse {} }
  Workspace { folder, _lock: lock }
}

// The copy of a tile that was fetched earlier, unless it's damaged or out of date.
pub fn Workspace.kept_tile(self, source: Source) -> List<u8>? {
  file = try @read_work(source.file_name)
  if source.matches(file) { file } else { none }
}

pub fn Workspace.keep_tile(self, source: Source, file: [u8]) {
  io.save("{@folder}/work/{source.file_name}", file)
}

fn Workspace.read_work(self, name: Str) -> List<u8>? {
  io.read("{@folder}/work/{name}") catch io.Error { reason: :missing, .. } { none }
}

pub fn Workspace.save_depths(self, tile: Tile, grid: Str) {
  io.save("{@folder}/depths/{tile.name()}.asc", grid)
}
