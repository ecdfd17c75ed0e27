// The output folder. The results are at its top and in depths/, and what a later run can reuse is
// in work/.
import file_trees
import io
import ./catalog { Source }
import ./file_names
import ./findings { Findings }
import ./layout { Tile }
import ./out_names { ResultFile, Subfolder }
import ./report { Listing, Report, Table, drain_table }
import ./summary { Summary }
import ./summary_file

// OUT as the run found it. The folder is held open, so that no other can be mistaken for it.
pub unique type Destination { path: Path, folder: io.Folder? }

pub fn Destination.find(path: Path) -> Destination {
  folder: io.Folder? = io.Folder.open_to_edit(path) catch io.Error { reason: :missing, .. } { none }
  Destination { path, folder: take folder }
}

data Identity { device: Int, inode: Int }

fn identity(stat: io.Stat?) -> Identity? {
  stat.map(file => Identity { device: file.device, inode: file.inode })
}

// Whether `file` is, or leads by links to, something that a run may replace or remove.
pub fn Destination.owns(self, file: Path) -> Bool {
  if Subfolder.all.any(subfolder => is_within(file, subfolder.path_in(@path))) { return true }
  if ResultFile.all.any(result => is_within(file, "{@path}/{result.file_name}")) { return true }

  // That only looks at where a path ends. It misses a hard link, and a link that's on the way.
  folder = @folder else return false
  target = identity(follow(file))
  names_in(folder, "")
    .filter(name => out_names.is_own(name) or file_trees.is_unfinished(name))
    .any(name => @has_way_to(folder, name, target))
}

// A link that can't be followed counts as a way to any file that can't be reached.
fn Destination.has_way_to(self, folder: io.Folder, name: Str, target: Identity?) -> Bool {
  entry = folder.stat(name) else return false
  match entry.kind {
    :folder => names_in(folder, name).any(below => @has_way_to(folder, "{name}/{below}", target))
    :link => @path.inside(name) is some(link) and identity(follow(link)) == target
    else => identity(entry) == target
  }
}

// These three pass over what's out of reach, since a run can't change that either.
fn is_within(file: Path, place: Path) -> Bool {
  io.is_within(file, place) catch io.Error { reason: :denied | :invalid | :not_folder, .. } {
    false
  }
}

fn follow(path: Path) -> io.Stat? {
  io.stat(path) catch io.Error { reason: :denied | :invalid, .. } { none }
}

fn names_in(folder: io.Folder, name: Str) -> List<Text> {
  folder.list_names(name) catch io.Error { reason: :denied | :missing, .. } { [] }
}

// This has no path to OUT, which may come to name another folder.
pub unique type Workspace { folder: io.Folder, depths: Place, work: Place, _lock: io.Lock }

// Where a subfolder really is within OUT. The name is empty if it's a link to OUT itself.
data Place { name: Text }

fn Place.file(self, name: Str) -> Text {
  if @name.is_empty() { name } else { "{@name}/{name}" }
}

pub data InUse {}

// OUT isn't the folder that it was when the run began.
pub data Replaced {}

pub fn Workspace.open(destination: Destination) -> Workspace {
  path = destination.path
  destination.check_is(io.stat(path))  // An OUT that has gone isn't made again.
  folder = io.Folder.open_or_create(path)
  destination.check_is(folder.stat())

  lock = folder.lock(wait: 0s) catch io.Error { reason: :busy, .. } { fail InUse {} }
  if destination.folder is none and not folder.list_names().is_empty() { fail Replaced {} }

  depths = make_subfolder(folder, :depths, path)
  work = make_subfolder(folder, :work, path)
  Workspace { folder: take folder, depths, work, _lock: take lock }
}

fn Destination.check_is(self, current: io.Stat?) {
  if @folder is some(found) and identity(found.stat()) != identity(current) { fail Replaced {} }
}

// It may be a link to elsewhere in OUT. An open folder follows no links, so that's done here, once.
fn make_subfolder(folder: io.Folder, subfolder: Subfolder, out: Path) -> Place {
  if folder.stat(subfolder.name)?.kind != :link {
    folder.make_folders(subfolder.name)
    return Place { name: subfolder.name }
  }

  target = io.real_path(subfolder.path_in(out))
  if identity(io.stat(out)) != identity(folder.stat()) { fail Replaced {} }
  top = io.real_path(out)
  if target == top { return Place { name: "" } }
  Place { name: target.strip_prefix("{top}/") else fail Replaced {} }
}

// The copy of a tile that was fetched earlier, unless it's damaged or out of date.
pub fn Workspace.kept_tile(self, source: Source) -> List<u8>? {
  claim if succeeds and result is some(kept) { source.matches(kept) }

  file = try @read_work(source.file_name)
  if source.matches(file) { file } else { none }
}

pub fn Workspace.keep_tile(self, source: Source, file: [u8]) {
  @folder.save(@work.file(source.file_name), file)
}

pub fn Workspace.kept_summary(self, source: Source, ends: [Int]) -> Summary? {
  summary_file.decode(source, ends, try @read_work(summary_name(source)))
}

pub fn Workspace.keep_summary(self, source: Source, ends: [Int], summary: Summary) {
  @folder.save(@work.file(summary_name(source)), summary_file.encode(source, ends, summary))
}

fn summary_name(source: Source) -> Text { "{source.file_name}.summary" }

fn Workspace.read_work(self, name: Str) -> List<u8>? {
  @folder.read(@work.file(name)) catch io.Error { reason: :missing, .. } { none }
}

// report.txt is removed first and saved last, so while it's there, all the results are from the run
// that it describes.
pub fn Workspace.begin_results(self, tiles: [Tile]) {
  @folder.remove(ResultFile.report.file_name)
  @folder.remove(ResultFile.drain_report.file_name)

  // An earlier run may have divided the map into more tiles.
  current = Set.of(tiles.map(tile => tile.file_name()))
  for name in @folder.list_names(@depths.name) {
    if file_names.kind_of(name).is_depth_grid() and not current.has(name) {
      @folder.remove(@depths.file(name))
    }
  }
}

// The tile's lines of the tables wait in work/ until all the tiles are done.
pub fn Workspace.save_findings(self, tile: Tile, findings: Findings) {
  @folder.save(@depths.file(tile.file_name()), findings.depth_grid)
  for table in Table.all {
    @folder.save(@lines_path(tile, table), findings.listing.lines(table), durable: false)
  }
}

pub fn Workspace.finish_results(self, tiles: [Tile], across_tiles: Listing, report: Report) {
  for table in Table.all {
    @folder.save_with(table.file.file_name, add => {
      add("{table.header}\n")
      for tile in tiles { add(@folder.read(@lines_path(tile, table))) }
      add(across_tiles.lines(table))
    })

    for tile in tiles { @folder.remove(@lines_path(tile, table), durable: false) }
  }

  if report.drains is some(drains) {
    @folder.save(ResultFile.drain_report.file_name, drain_table(drains))
  }

  @folder.save(ResultFile.report.file_name, report.text())
}

fn Workspace.lines_path(self, tile: Tile, table: Table) -> Text {
  @work.file("{tile.name()}.{table.name}")
}
