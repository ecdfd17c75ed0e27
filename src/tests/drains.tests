// What outlets and culverts do to the results. drains_file.tests has the rules about their file.
import server/scenarios { CommandResult, Peers, read_file, remove_file, write_file }
import ../fixtures { Losses, Tiling }
import ../model { Pipe, PipeCount, Recipe }
import ./harness {
  FakeStore, Hundredths, StoredMap, as_on_windows, drains_header, expect_certain_report,
  expect_depths, expect_whole_valley, hollows, long_culvert, output, pump, run_drain, run_folder,
  run_with_pipes, thirds, unlist_in_folder, valley, valley_without_middle, with_folder, with_store,
  write_pipes,
}

with scenarios
with Peers = FakeStore {}

const mill_lane = "Mill Lane,culvert,101.5,201.5,107.5,201.5,\n"

fn run_design(file: Str) -> CommandResult {
  write_file("drains.csv", file)
  run_folder("--drains drains.csv")
}

fn expect_model_drains(survey: [List<Int?>], pipes: [Pipe]) {
  states = model.pipe_states(survey, pipes)
  var table = "name,sill_m,state\n"
  for number, (sill, state) in states {
    table.add("{number},{sill.map(cm => Hundredths.units(cm).text()) else ""},{state}\n")
  }

  expect output("drain_report.csv") == table
  drowned = states.count(((_, state)) => state == "drowned")
  uncertain = states.count(((_, state)) => state == "uncertain")
  expect output("report.txt").lines()[4]
    == "Drains: {pipes.size} ({drowned} drowned, {uncertain} uncertain)"
}

// ## Where the water goes

test "with drains, the results are the model's" (
  recipe: Recipe,
  tiling: Tiling,
  losses: Losses,
  count: PipeCount,
) {
  (survey, pipes) = (fixtures.survey(recipe, tiling, losses), recipe.pipes(count))
  with_store(survey, tiling, () => {
    expect run_with_pipes(pipes).exit_code == 0
    expect_depths(model.depths(survey, pipes), tiling)
    expect_model_drains(survey, pipes)
  })
}

test "culverts may loop within a tile or a cell" {
  with_folder(StoredMap { ..hollows, tiling: Tiling { rows: 3, columns: 9 } }, () => {
    looped = drains_header
      + "Short,culvert,104.2,201.5,104.8,201.5,\n"
      + "Back,culvert,107.5,201.5,101.5,201.5,8\n"
      + "Ford lower,culvert,104.5,201.5,107.5,201.5,6.005\n"
      + "Ford upper,culvert,101.5,201.5,104.5,201.5,2.5\n"
    expect_certain_report(
      run_design(looped),
      tiles: 1,
      ponds: 3,
      water_m3: "11.02",
      drains: "4 (2 drowned, 0 uncertain)",
    )
  })
}

// ## Unknown ground

test "a culvert to a missing tile leaves its other end uncertain" {
  with_folder(hollows, () => {
    unlist_in_folder("r0c2.asc")
    remove_file("tiles/r0c2.asc")
    run = run_design(drains_header + mill_lane)
    expect run.exit_code == 3
    expect run.stdout.lines() == [
      "Tiles: 3 (1 missing)",
      "Ponds: 1 (0 uncertain)",
      "Water: at least 7 m3",
      "Uncertain area: 10 m2",
      "Drains: 1 (0 drowned, 1 uncertain)",
      "Missing r0c2: it isn't in SHA256SUMS",
    ]
  })
}

test "an uncertain area at the far end of a culvert has no unknown ground, and lists no tiles" {
  with_store(valley, thirds, () => {
    Peers.files.swap_remove("r0c0.asc")
    expect run_with_pipes([long_culvert]).exit_code == 3
    expect output("uncertain.csv").lines().has("1014,4996,1016,4998,4,0,0,1.4,")
  })
}

test "a drain on known ground is uncertain if unknown ground could drown it" {
  with_store(valley, thirds, () => {
    Peers.files.swap_remove("r0c1.asc")
    pipes = [19, 20, 89, 90].map(level => Pipe { ends: [(1, 1), (1, 2)], level })
    expect run_with_pipes(pipes).exit_code == 3
    expect output("drain_report.csv").lines()[1..]
      == ["0,0.20,uncertain", "1,0.20,uncertain", "2,0.89,uncertain", "3,0.90,clear"]
  })
}

test "a drain that ends on a tile that's lost after its summary is uncertain" {
  with_store(valley, thirds, () => {
    expect run_with_pipes([pump]).exit_code == 0
    Peers.files.swap_remove("r0c1.asc")
    remove_file("out/work/r0c1.asc")

    expect run_with_pipes([pump]).exit_code == 3
    expect output("depths/r0c0.asc").lines()[7] == "0 35 25"
    expect output("drain_report.csv").lines()[1..] == ["0,,uncertain"]
  })
}

test "an outlet makes a survey that's ringed by NODATA certain" {
  land = [
    [900, 900, 900, 900, 900],
    [900, 200, 900, 900, 900],
    [900, 200, 300, 600, 400],
    [900, 900, 900, 900, 900],
    [900, 900, 900, 900, 900],
  ]
  var survey = List.filled(7, List<Int?>.filled(7, none))
  for row, line in land {
    for column, height in line { survey[row + 1][column + 1] = height }
  }

  with_store(survey, Tiling { rows: 4, columns: 7 }, () => {
    run = run_with_pipes([Pipe { ends: [(3, 5)], level: none }])
    expect run.exit_code == 0
    expect run.stdout.lines() == [
      "Tiles: 2 (0 missing)",
      "Ponds: 1 (0 uncertain)",
      "Water: at least 44 m3",
      "Uncertain area: 96 m2",
      "Drains: 1 (0 drowned, 0 uncertain)",
    ]
  })
}

// ## Trying another design

test "designs are tried one after another, in the same OUT" {
  with_folder(hollows, () => {
    expect_certain_report(
      run_design(drains_header + mill_lane),
      tiles: 3,
      ponds: 3,
      water_m3: "13",
      drains: "1 (1 drowned, 0 uncertain)",
    )

    fords = drains_header
      + "\"Ford, upper\",culvert,104.5,201.5,101.99999999999999999999,201.5,2.5\n\n"
      + "Ford lower,culvert,107.5,201.5,104.5,201.5,6.005\n"
    expect_certain_report(
      run_design(as_on_windows(fords)),
      tiles: 3,
      ponds: 3,
      water_m3: "11.02",
      drains: "2 (1 drowned, 0 uncertain)",
    )
    expect output("drain_report.csv")
      == "name,sill_m,state\n\"Ford, upper\",2.50,drowned\nFord lower,6.01,clear\n"

    pumped = drains_header
      + "Pump 2,outlet,104,202,,,2.4\n"
      + "Ford,culvert,101.5,201.5,104.5,201.5,-1\n"
      + "On the bank,outlet,106.5,201.5,,,0\n"
    expect_certain_report(
      run_design(pumped),
      tiles: 3,
      ponds: 3,
      water_m3: "3.8",
      drains: "3 (1 drowned, 0 uncertain)",
    )
    expect_certain_report(run_folder(), tiles: 3, ponds: 3, water_m3: "17")
  })
}

test "editing the drains fetches no tile, and only remakes summaries whose ends have changed" {
  with_store(valley, thirds, () => {
    expect run_drain().exit_code == 0
    designs: List<(List<Pipe>, Int)> = [
      ([], 0),
      ([long_culvert], 2),
      ([long_culvert, pump], 1),
      ([Pipe { ..pump, level: 0 }, long_culvert], 0),
      ([Pipe { ..pump, ends: [(1, 3)] }, long_culvert], 1),
      ([long_culvert], 1),
    ]
    for (pipes, made) in designs {
      Peers.requested = []
      expect run_with_pipes(pipes).stderr == "Summaries: {3 - made} kept, {made} new\n"
      expect Peers.requested == ["map.json", "SHA256SUMS"]
      expect_depths(model.depths(valley, pipes), thirds)
      expect_model_drains(valley, pipes)
    }

    expect run_drain().stderr == "Summaries: 1 kept, 2 new\n"
    expect_whole_valley()
    expect read_file("out/drain_report.csv") is none and not output("report.txt").contains("Drains")
  })
}

test "a lost tile is missing if its summary lacks an end, and the summary is kept" {
  with_store(valley, thirds, () => {
    expect run_drain().exit_code == 0
    Peers.files.swap_remove("r0c1.asc")
    remove_file("out/work/r0c1.asc")

    expect run_with_pipes([pump]).exit_code == 3
    expect_depths(model.depths(valley_without_middle(), [pump]), thirds)
    expect run_drain().stderr == "Summaries: 3 kept, 0 new\n"
  })
}

test "whatever fails, a report is never left beside another design's results" {
  with_store(valley, thirds, () => {
    old_report = run_with_pipes([pump]).stdout
    write_pipes([long_culvert, pump])
    _ = simulate(() => run_drain("--drains drains.csv"))
    if read_file("out/report.txt") is some(text) and text.contains("(0 missing)") {
      pipes: List<Pipe> = if text == old_report { [pump] } else { [long_culvert, pump] }
      expect_depths(model.depths(valley, pipes), thirds)
      expect_model_drains(valley, pipes)
    }

    expect run_with_pipes([long_culvert]).exit_code == 0
    expect_depths(model.depths(valley, [long_culvert]), thirds)
    expect_model_drains(valley, [long_culvert])
  })
}
