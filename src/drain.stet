// A whole run: summarize each tile, join the summaries, and revisit each tile to write its depths.
import cores
import tasks
import ./ascii_grid
import ./catalog { Catalog, Source }
import ./ground { Ground }
import ./join { RimLevels }
import ./layout { Tile }
import ./store { Canceled, Store, Unavailable }
import ./summary { Summary }
import ./water { Water }
import ./workspace { Workspace }

// `jobs` is how many tiles are worked on at once, and so how many are in memory.
pub data Run { store: Store, catalog: Catalog, workspace: Workspace, jobs: Int }

pub type Arrival = arrived | missing(reason: Text)

pub fn Run.finish(self) -> List<Arrival> {
  tiles = @catalog.survey.layout().tiles()
  (rims, arrivals) = @find_rim_levels(tiles)
  tasks.map(
    tiles,
    max_tasks: @jobs,
    tile => @revisit(tile, rims[tile.number], arrivals[tile.number]),
  )
}

fn Run.find_rim_levels(self, tiles: [Tile]) -> (List<RimLevels>, List<Arrival>) {
  var summaries = List<Summary>(), arrivals = List<Arrival>()
  visits = tasks.map(tiles, max_tasks: @jobs, tile => @visit(tile))
  for (summary, arrival) in take visits {
    summaries.push(summary)
    arrivals.push(arrival)
  }

  (join.rim_levels(@catalog.survey.layout(), summaries), arrivals)
}

fn Run.visit(self, tile: Tile) -> (Summary, Arrival) {
  @summarize(@catalog.source(tile)) catch Unavailable(e) {
    (compute(() => Summary.of(Ground.unknown(tile.shape))), :missing(e.reason))
  }
}

fn Run.summarize(self, source: Source) -> (Summary, Arrival) {
  ground = @load(source)
  (compute(() => Summary.of(ground)), :arrived)
}

fn Run.revisit(self, tile: Tile, rim: RimLevels, first_arrival: Arrival) -> Arrival {
  (ground, arrival) = @reload(tile, first_arrival)
  frame = @catalog.survey.frame(tile)
  depths = compute(() => {
    water = Water.on(ground, rim)
    ascii_grid.write(frame, cell => water.cell(cell).depth())
  })

  @workspace.save_depths(tile, depths)
  arrival
}

// A tile that the join did without stays missing, even if the store has it by now.
fn Run.reload(self, tile: Tile, arrival: Arrival) -> (Ground, Arrival) {
  if arrival is :missing(_) { return (Ground.unknown(tile.shape), arrival) }
  (@load(@catalog.source(tile)), arrival) catch Unavailable(e) {
    (Ground.unknown(tile.shape), :missing(e.reason))
  }
}

fn Run.load(self, source: Source) -> Ground {
  file = @workspace.kept_tile(source) else @fetch(source)
  compute(() => ascii_grid.read_heights(file, source.frame)) catch ascii_grid.InvalidGrid(e) {
    fail Unavailable { reason: e.reason }
  }
}

// A copy is kept, so that the revisit doesn't depend on the store.
fn Run.fetch(self, source: Source) -> List<u8> {
  file = @store.fetch(source.file_name, file => {
    if not source.matches(file) { fail Unavailable { reason: "it doesn't match its checksum" } }
    file
  })

  @workspace.keep_tile(source, file)
  file
}

// Runs `work` on another core, while this one goes on fetching and saving.
fn compute<T: Copy + Owned, E: Copy>(work: pure fn() -> T fails E) -> T {
  cores.compute(work) else fail Canceled {}
}
