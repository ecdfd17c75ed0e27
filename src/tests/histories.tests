// Resuming after any history, in which tiles change or vanish, and kept work is damaged.
import random
import server/scenarios { Peers, peer_address, read_file, remove_file, run_command, write_file }
import ../fixtures { Losses, Tiling }
import ../layout { Tile }
import ../model { Recipe }
import ./harness { FakeStore, expect_depths, layout_of, output, run_drain, store_files, with_store }

with scenarios
with Peers = FakeStore {}

type Mishap = resurveyed | withdrawn | restored | lost | copy_damaged | summary_damaged

// What befalls some of the tiles before a run.
type Round = List<(u8, Mishap)> where it.size <= 6
type History = List<Round> where it.size <= 5

type TileSide = Int where 3 <= it <= 6

// A model of one tile. A copy or a summary only counts if it's intact, and of the latest survey.
data TileState { is_in_store: Bool = true, has_copy: Bool = false, has_summary: Bool = false }

data Project { survey: List<List<Int?>>, tiling: Tiling, states: List<TileState> }

fn Project.new(recipe: Recipe, tiling: Tiling, losses: Losses) -> Project {
  states = List.filled(tiling.layout(recipe).tile_count(), TileState {})
  Project { survey: fixtures.survey(recipe, tiling, losses), tiling, states }
}

fn Project.tiles(self) -> List<Tile> { layout_of(@survey, @tiling).tiles() }

fn Project.undergo(edit self, tile: Tile, mishap: Mishap, edit rng: random.Rng) {
  edit state = @states[tile.number]
  match mishap {
    :resurveyed => {
      for cell in 0..tile.shape.cell_count() {
        point = tile.map_point(cell)

        // The first height is too rare for any earlier survey to have had it.
        @survey[point.row][point.column] = rng.below(if cell == 0 { 10_000_000 } else { 20 })
      }

      state = TileState { is_in_store: state.is_in_store }
    }
    :withdrawn => state.is_in_store = false
    :restored => state.is_in_store = true
    :lost => {
      if state.has_copy { remove_file("out/work/{tile.file_name()}") }
      state = TileState { is_in_store: false, has_summary: state.has_summary }
    }
    :copy_damaged => {
      write_file("out/work/{tile.file_name()}", "damaged")
      state.has_copy = false
    }
    :summary_damaged => {
      write_file("out/work/{tile.file_name()}.summary", "damaged")
      state.has_summary = false
    }
  }
}

// The map's values on the tiles that pass `is_kept`, and none on the others.
fn Project.only(
  self,
  take map: List<List<Int?>>,
  is_kept: fn(TileState) -> Bool,
) -> List<List<Int?>> {
  for tile in @tiles() {
    if is_kept(@states[tile.number]) { continue }
    for cell in 0..tile.shape.cell_count() {
      point = tile.map_point(cell)
      map[point.row][point.column] = none
    }
  }

  map
}

fn Project.stock_store(self, is_stocked: fn(TileState) -> Bool) {
  Peers.files = store_files(@survey, @tiling)
  Peers.requested = []
  for tile in @tiles() {
    if not is_stocked(@states[tile.number]) { Peers.files.swap_remove(tile.file_name()) }
  }
}

fn Project.expect_resumed_run(edit self) {
  @stock_store(state => state.is_in_store)
  run = run_drain("--attempts 1")

  kept = @states.count(state => state.has_summary)
  for tile in @tiles() {
    edit state = @states[tile.number]
    expect Peers.requested.has(tile.file_name()) == not state.has_copy
    state.has_copy = state.has_copy or state.is_in_store
    state.has_summary = state.has_summary or state.has_copy
  }

  made = @states.count(state => state.has_summary) - kept
  expect run.stderr == "Summaries: {kept} kept, {made} new\n"
  expect run.exit_code == if @states.all(state => state.has_copy) { 0 } else { 3 }

  depths = model.depths(@only(@survey, state => state.has_summary))
  expect_depths(@only(depths, state => state.has_copy), @tiling)
}

fn Project.expect_same_results(self, folder: Str) {
  grids = @tiles().map(tile => "depths/{tile.file_name()}")
  for name in grids + ["ponds.csv", "uncertain.csv", "report.txt"] {
    expect read_file("{folder}/{name}") == output(name)
  }
}

// Compares the results with those of a first run that gets every tile.
fn Project.expect_agreement_with_whole_run(self, folder: Str) {
  @stock_store(_ => true)
  expect run_command("{peer_address("store")} {folder}").exit_code == 0
  if @states.all(state => state.has_copy) { @expect_same_results(folder) }

  true_ponds = read_file("{folder}/ponds.csv") else panic("the run has finished")
  for pond in output("ponds.csv").lines() {
    expect true_ponds.lines().has(pond) or pond.contains(",no,")
  }
}

fn expect_history(start: Project, history: [Round]) {
  var project = copy start, rng = random.new(1)
  with_store(start.survey, start.tiling, () => {
    for number, round in history {
      for (choice, mishap) in round {
        project.undergo(project.tiles()[choice % project.states.size], mishap, edit rng)
      }

      project.expect_resumed_run()
      project.expect_agreement_with_whole_run("whole{number}")
    }

    for edit state in project.states { state.is_in_store = true }
    project.expect_resumed_run()
    project.expect_agreement_with_whole_run("whole")
  })
}

test "whatever befalls the tiles between runs, resuming gives the model's answer" (
  tile_rows: TileSide,
  tile_columns: TileSide,
  losses: Losses,
  seed: u16,
  history: History,
) {
  recipe = Recipe { rows: 9, columns: 10, relief: 20, seed }
  expect_history(
    Project.new(recipe, Tiling { rows: tile_rows, columns: tile_columns }, losses),
    history,
  )
}

// Generated histories seldom strike the same tile twice.
test "resuming gives the model's answer after any two mishaps to one tile" {
  (first, second) = (each(Mishap.all), each(Mishap.all))
  recipe = Recipe { rows: 8, columns: 8, relief: 20, seed: u16(Int(first) * 6 + Int(second)) }
  project = Project.new(recipe, Tiling { rows: 4, columns: 4 }, :nothing)
  expect_history(project, [[], [(1, first)], [(1, second)], [(2, first), (2, second)]])
}
