// A whole run: summarize each tile, join the summaries, and revisit each tile to write its depths.
import cores
import io
import sha256
import tasks
import ./ascii_grid
import ./catalog { Catalog, Source }
import ./design { Design }
import ./findings { Border }
import ./grid { Point }
import ./ground { Ground }
import ./join { ExitLevels }
import ./layout { Tile }
import ./min_volume { MinVolume }
import ./report { MissingTile, Report, Totals }
import ./store { Canceled, Store, Unavailable }
import ./summary { Summary }
import ./water { Cell, Water }
import ./workspace { Workspace }

// `jobs` is how many tiles are worked on at once, and so how many are in memory.
pub data Run {
  store: Store,
  catalog: Catalog,
  design: Design,
  reports_drains: Bool,
  min_volume: MinVolume?,
  workspace: Workspace,
  jobs: Int,
}

// `kept` means that an earlier run summarized the tile.
type Arrival = kept | arrived | missing(reason: Text)

// What stays in memory after a tile's revisit.
data Revisit { arrival: Arrival, totals: Totals, border: Border, at_ends: List<(Point, Cell)> }

pub fn Run.execute(self) -> Report {
  // Files are only changed through an open folder. A path could lead to another one by now.
  claim never uses files except [files.read, io.Folder.save, io.Folder.save_with, io.Folder.remove]

  survey = @catalog.survey
  tiles = survey.layout().tiles()
  revisits = @write_depths(tiles)

  has_min_volume = @min_volume is not none
  var report = Report { survey, totals: Totals {}, has_min_volume, missing_tiles: [] }
  var borders = List<Border>(), at_ends = Map<Point, Cell>()
  for number, revisit in take revisits {
    if revisit.arrival is :missing(reason) {
      report.missing_tiles.push(MissingTile { name: tiles[number].name(), reason })
    }

    report.totals.add(revisit.totals)
    borders.push(revisit.border)
    for (point, cell) in revisit.at_ends { at_ends[point] = cell }
  }

  if @reports_drains {
    report.drains = @design.drains.map(drain => findings.judge_drain(drain, at_ends))
  }

  across_tiles = findings.across_tiles(survey, @min_volume, borders)
  report.totals.add(across_tiles.totals)
  @workspace.finish_results(tiles, across_tiles, report)
  report
}

fn Run.write_depths(self, tiles: [Tile]) -> List<Revisit> {
  // No depths are saved until `begin_results`, which removes an earlier run's report, has
  // succeeded.
  claim before Workspace.save_findings(_, _, _) { Workspace.begin_results returned _ }

  (exits, arrivals) = @find_exit_levels(tiles)
  @workspace.begin_results(tiles)
  tasks.map_index(tiles.size, max_tasks: @jobs, i => @revisit(tiles[i], exits[i], arrivals[i]))
}

fn Run.find_exit_levels(self, tiles: [Tile]) -> (List<ExitLevels>, List<Arrival>) {
  var summaries = List<Summary>(), arrivals = List<Arrival>()
  visits = tasks.map(tiles, max_tasks: @jobs, tile => @visit(tile))
  for (summary, arrival) in take visits {
    summaries.push(summary)
    arrivals.push(arrival)
  }

  (kept, made) = (arrivals.count(each => each is :kept), arrivals.count(each => each is :arrived))
  Log.line("Summaries: {kept} kept, {made} new")

  (join.exit_levels(@design, summaries), arrivals)
}

fn Run.visit(self, tile: Tile) -> (Summary, Arrival) {
  // A missing tile is joined as unknown ground, and so neither as a wall nor as a drain.
  claim if succeeds and result.1 is :missing(_) {
    result.0.stands_for(Ground.unknown(tile.shape), @design.ends(tile.number))
  }

  ends = @design.ends(tile.number)
  @summarize(@catalog.source(tile), ends) catch Unavailable(e) {
    (compute(() => Summary.of(Ground.unknown(tile.shape), ends)), :missing(e.reason))
  }
}

fn Run.summarize(self, source: Source, ends: [Int]) -> (Summary, Arrival) {
  // A finished summary is never made again, and a new one is saved before it's used.
  claim if Workspace.kept_summary returned some(_) { Run.load never called }
  claim if succeeds {
    Workspace.kept_summary returned some(_) or Workspace.keep_summary returned _
  }

  // What's saved stands for the ground that was read, with the ends that it's saved under.
  claim before Workspace.keep_summary(_, version, saved_ends, saved) {
    version == source
      and saved_ends == ends
      and last Run.load(_, source) returned loaded
      and saved.stands_for(loaded, ends)
  }

  if @workspace.kept_summary(source, ends) is some(kept) { return (kept, :kept) }

  ground = @load(source)
  summary = compute(() => Summary.of(ground, ends))
  prove summary.stands_for(ground, ends)
  @workspace.keep_summary(source, ends, summary)
  (summary, :arrived)
}

fn Run.revisit(self, tile: Tile, exits: ExitLevels, first_arrival: Arrival) -> Revisit {
  (ground, arrival) = @reload(tile, first_arrival)
  (survey, minimum, ends) = (@catalog.survey, @min_volume, @design.ends(tile.number))
  found =
    compute(() => findings.on_tile(survey, minimum, tile, ends, Water.on(ground, ends, exits)))
  @workspace.save_findings(tile, found)
  Revisit { arrival, totals: found.listing.totals, border: found.border, at_ends: found.at_ends }
}

// A tile that the join did without stays missing, even if the store has it by now.
fn Run.reload(self, tile: Tile, arrival: Arrival) -> (Ground, Arrival) {
  if arrival is :missing(_) { return (Ground.unknown(tile.shape), arrival) }
  (@load(@catalog.source(tile)), arrival) catch Unavailable(e) {
    (Ground.unknown(tile.shape), :missing(e.reason))
  }
}

fn Run.load(self, source: Source) -> Ground {
  // A damaged file is never taken for ground.
  claim before ascii_grid.read_heights(contents, _) { sha256.sha256(contents) == source.checksum }

  file = @workspace.kept_tile(source) else @fetch(source)
  compute(() => ascii_grid.read_heights(file, source.frame)) catch ascii_grid.InvalidGrid(e) {
    fail Unavailable { reason: e.reason }
  }
}

// A copy is kept, so that the revisit doesn't depend on the store.
fn Run.fetch(self, source: Source) -> List<u8> {
  claim if succeeds { source.matches(result) }

  file = @store.fetch(source.file_name, source.max_bytes(), file => {
    if not source.matches(file) { fail Unavailable { reason: "it doesn't match its checksum" } }
    file
  })

  @workspace.keep_tile(source, file)
  file
}

// Runs `work` on another core, while this one goes on fetching and saving.
fn compute<T: Copy + Owned, E: Copy>(work: pure fn() -> T fails E) -> T {
  cores.compute(work) else fail Canceled {}
}
