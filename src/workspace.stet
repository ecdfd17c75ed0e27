// What a run saves in OUT. The results are at its top and in depths/, and what a later run can
// reuse is in work/.
import io
import ./catalog { Source }
import ./file_names
import ./findings { Findings }
import ./layout { Tile }
import ./out_folder { OutFolder }
import ./out_names { ResultFile }
import ./report { Listing, Report, Table, drain_table }
import ./summary { Summary }
import ./summary_file

pub data Workspace { out: OutFolder }

// The copy of a tile that was fetched earlier, unless it's damaged or out of date.
pub fn Workspace.kept_tile(self, source: Source) -> List<u8>? {
  claim if succeeds and result is some(kept) { source.matches(kept) }

  file = try @read_work(source.file_name)
  if source.matches(file) { file } else { none }
}

pub fn Workspace.keep_tile(self, source: Source, file: [u8]) {
  @out.folder.save(@out.work.file(source.file_name), file)
}

pub fn Workspace.kept_summary(self, source: Source, ends: [Int]) -> Summary? {
  summary_file.decode(source, ends, try @read_work(summary_name(source)))
}

pub fn Workspace.keep_summary(self, source: Source, ends: [Int], summary: Summary) {
  @out.folder.save(@out.work.file(summary_name(source)), summary_file.encode(source, ends, summary))
}

fn summary_name(source: Source) -> Text { "{source.file_name}.summary" }

fn Workspace.read_work(self, name: Str) -> List<u8>? {
  @out.folder.read(@out.work.file(name)) catch io.Error { reason: :missing, .. } { none }
}

// report.txt is removed first and saved last, so while it's there, all the results are from the run
// that it describes.
pub fn Workspace.begin_results(self, tiles: [Tile]) {
  @out.folder.remove(ResultFile.report.file_name)
  @out.folder.remove(ResultFile.drain_report.file_name)

  // An earlier run may have divided the map into more tiles.
  current = Set.of(tiles.map(tile => tile.file_name()))
  for name in @out.folder.list_names(@out.depths.name) {
    if file_names.kind_of(name).is_depth_grid() and not current.has(name) {
      @out.folder.remove(@out.depths.file(name))
    }
  }
}

// The tile's lines of the tables wait in work/ until all the tiles are done.
pub fn Workspace.save_findings(self, tile: Tile, findings: Findings) {
  @out.folder.save(@out.depths.file(tile.file_name()), findings.depth_grid)
  for table in Table.all {
    @out.folder.save(@lines_path(tile, table), findings.listing.lines(table), durable: false)
  }
}

pub fn Workspace.finish_results(self, tiles: [Tile], across_tiles: Listing, report: Report) {
  for table in Table.all {
    @out.folder.save_with(table.file.file_name, add => {
      add("{table.header}\n")
      for tile in tiles { add(@out.folder.read(@lines_path(tile, table))) }
      add(across_tiles.lines(table))
    })

    for tile in tiles { @out.folder.remove(@lines_path(tile, table), durable: false) }
  }

  if report.drains is some(drains) {
    @out.folder.save(ResultFile.drain_report.file_name, drain_table(drains))
  }

  @out.folder.save(ResultFile.report.file_name, report.text())
}

fn Workspace.lines_path(self, tile: Tile, table: Table) -> Text {
  @out.work.file("{tile.name()}.{table.name}")
}
