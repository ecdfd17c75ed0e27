// The output folder. The results are at its top and in depths/, and what a later run can reuse is
// in work/.
import io
import ./catalog { Source }
import ./findings { Findings }
import ./layout { Tile }
import ./report { Listing, Report, Table, drain_table }
import ./summary { Summary }
import ./summary_file

pub unique type Workspace { folder: Path, _lock: io.Lock }

pub data InUse {}

pub fn Workspace.open(folder: Path) -> Workspace {
  io.make_folders("{folder}/depths")
  io.make_folders("{folder}/work")
  lock = io.lock("{folder}/", wait: 0s) catch io.Error { reason: :busy, .. } { fail InUse {} }
  Workspace { folder, _lock: lock }
}

// The copy of a tile that was fetched earlier, unless it's damaged or out of date.
pub fn Workspace.kept_tile(self, source: Source) -> List<u8>? {
  claim if succeeds and result is some(kept) { source.matches(kept) }

  file = try @read_work(source.file_name)
  if source.matches(file) { file } else { none }
}

pub fn Workspace.keep_tile(self, source: Source, file: [u8]) {
  io.save("{@folder}/work/{source.file_name}", file)
}

pub fn Workspace.kept_summary(self, source: Source, ends: [Int]) -> Summary? {
  summary_file.decode(source, ends, try @read_work("{source.file_name}.summary"))
}

pub fn Workspace.keep_summary(self, source: Source, ends: [Int], summary: Summary) {
  io.save("{@folder}/work/{source.file_name}.summary", summary_file.encode(source, ends, summary))
}

fn Workspace.read_work(self, name: Str) -> List<u8>? {
  io.read("{@folder}/work/{name}") catch io.Error { reason: :missing, .. } { none }
}

// report.txt is removed first and saved last, so while it's there, all the results are from the run
// that it describes.
pub fn Workspace.begin_results(self, tiles: [Tile]) {
  io.remove("{@folder}/report.txt")
  io.remove("{@folder}/drain_report.csv")

  // An earlier run may have divided the map into more tiles.
  current = Set.of(tiles.map(tile => tile.file_name()))
  for name in io.list_names("{@folder}/depths") {
    if layout.is_tile_file_name(name) and not current.has(name) {
      io.remove("{@folder}/depths/{name}")
    }
  }
}

// The tile's lines of the tables wait in work/ until all the tiles are done.
pub fn Workspace.save_findings(self, tile: Tile, findings: Findings) {
  io.save("{@folder}/depths/{tile.file_name()}", findings.depth_grid)
  for table in Table.all {
    io.save(@lines_path(tile, table), findings.listing.lines(table), durable: false)
  }
}

pub fn Workspace.finish_results(self, tiles: [Tile], across_tiles: Listing, report: Report) {
  for table in Table.all {
    io.save_with("{@folder}/{table.name}.csv", add => {
      add("{table.header}\n")
      for tile in tiles { add(io.read(@lines_path(tile, table))) }
      add(across_tiles.lines(table))
    })

    for tile in tiles { io.remove(@lines_path(tile, table), durable: false) }
  }

  if report.drains is some(drains) { io.save("{@folder}/drain_report.csv", drain_table(drains)) }
  io.save("{@folder}/report.txt", report.text())
}

fn Workspace.lines_path(self, tile: Tile, table: Table) -> Path {
  "{@folder}/work/{tile.name()}.{table.name}"
}
