// These tests run the real main on a simulated machine, against a fake store.
import file_details
import system
import server/scenarios {
  CommandResult, Peers, main_host, read_file, remove_file, run_command, write_file,
}
import ./fixtures { Losses, Tiling }
import ./model { Pipe, PipeCount, Recipe }
import ./tests/harness {
  FakeStore, Hundredths, StoredMap, as_on_windows, drains_header, expect_certain_report,
  expect_depths, expect_whole_valley, files_in_out, hollows, link, long_culvert, output, pit, pump,
  run_drain, run_folder, run_with_pipes, store_files, thirds, three_pits, unlist_in_folder, valley,
  valley_without_middle, with_folder, with_store, write_pipes,
}

with scenarios
with Peers = FakeStore {}

// ## Refusals

test "a wrong command line exits with 2" {
  with_store(valley, thirds, () => {
    write_file("out/depths/map.json", "")
    for arguments in ["", "a b --jobs 0", "a b --timeout 0s", "ftp://host out", "out/depths out"] {
      expect run_command(arguments).exit_code == 2
    }
  })
}

// ## Drains

fn expect_model_drains(survey: [List<Int?>], pipes: [Pipe]) {
  states = model.pipe_states(survey, pipes)
  var table = "name,sill_m,state\n"
  for number, (sill, state) in states {
    table.add("{number},{sill.map(cm => Hundredths.units(cm).text()) else ""},{state}\n")
  }

  expect output("drain_report.csv") == table
  drowned = states.count(((_, state)) => state == "drowned")
  uncertain = states.count(((_, state)) => state == "uncertain")
  expect output("report.txt").lines()[4]
    == "Drains: {pipes.size} ({drowned} drowned, {uncertain} uncertain)"
}

test "with drains, the results are the model's" (
  recipe: Recipe,
  tiling: Tiling,
  losses: Losses,
  count: PipeCount,
) {
  (survey, pipes) = (fixtures.survey(recipe, tiling, losses), recipe.pipes(count))
  with_store(survey, tiling, () => {
    expect run_with_pipes(pipes).exit_code == 0
    expect_depths(model.depths(survey, pipes), tiling)
    expect_model_drains(survey, pipes)
  })
}

test "editing the drains fetches no tile, and only remakes summaries whose ends have changed" {
  with_store(valley, thirds, () => {
    expect run_drain().exit_code == 0
    designs: List<(List<Pipe>, Int)> = [
      ([], 0),
      ([long_culvert], 2),
      ([long_culvert, pump], 1),
      ([Pipe { ..pump, level: 0 }, long_culvert], 0),
      ([Pipe { ..pump, ends: [(1, 3)] }, long_culvert], 1),
      ([long_culvert], 1),
    ]
    for (pipes, made) in designs {
      Peers.requested = []
      expect run_with_pipes(pipes).stderr == "Summaries: {3 - made} kept, {made} new\n"
      expect Peers.requested == ["map.json", "SHA256SUMS"]
      expect_depths(model.depths(valley, pipes), thirds)
      expect_model_drains(valley, pipes)
    }

    expect run_drain().stderr == "Summaries: 1 kept, 2 new\n"
    expect_whole_valley()
    expect read_file("out/drain_report.csv") is none and not output("report.txt").contains("Drains")
  })
}

test "a lost tile is missing if its summary lacks an end, and the summary is kept" {
  with_store(valley, thirds, () => {
    expect run_drain().exit_code == 0
    Peers.files.swap_remove("r0c1.asc")
    remove_file("out/work/r0c1.asc")

    expect run_with_pipes([pump]).exit_code == 3
    expect_depths(model.depths(valley_without_middle(), [pump]), thirds)
    expect run_drain().stderr == "Summaries: 3 kept, 0 new\n"
  })
}

test "a file of drains that's bad or can't be read leaves OUT as it was" {
  with_store(valley, thirds, () => {
    if each(true, false) { expect run_with_pipes([pump]).exit_code == 0 }
    before = files_in_out()

    expect run_with_pipes([pump, Pipe { ends: [(1, 1), (3, 1)], level: none }]) == CommandResult {
      exit_code: 1,
      stderr: "drain: --drains: line 3: its to_x and to_y are off the map\n",
    }

    expect run_drain("--drains absent.csv")
      == CommandResult { exit_code: 1, stderr: "drain: absent.csv: no such file or folder\n" }
    expect files_in_out() == before
  })
}

test "an uncertain area at the far end of a culvert has no unknown ground, and lists no tiles" {
  with_store(valley, thirds, () => {
    Peers.files.swap_remove("r0c0.asc")
    expect run_with_pipes([long_culvert]).exit_code == 3
    expect output("uncertain.csv").lines().has("1014,4996,1016,4998,4,0,0,1.4,")
  })
}

test "a drain on known ground is uncertain if unknown ground could drown it" {
  with_store(valley, thirds, () => {
    Peers.files.swap_remove("r0c1.asc")
    pipes = [19, 20, 89, 90].map(level => Pipe { ends: [(1, 1), (1, 2)], level })
    expect run_with_pipes(pipes).exit_code == 3
    expect output("drain_report.csv").lines()[1..]
      == ["0,0.20,uncertain", "1,0.20,uncertain", "2,0.89,uncertain", "3,0.90,clear"]
  })
}

test "a drain that ends on a tile that's lost after its summary is uncertain" {
  with_store(valley, thirds, () => {
    expect run_with_pipes([pump]).exit_code == 0
    Peers.files.swap_remove("r0c1.asc")
    remove_file("out/work/r0c1.asc")

    expect run_with_pipes([pump]).exit_code == 3
    expect output("depths/r0c0.asc").lines()[7] == "0 35 25"
    expect output("drain_report.csv").lines()[1..] == ["0,,uncertain"]
  })
}

test "whatever fails, a report is never left beside another design's results" {
  with_store(valley, thirds, () => {
    old_report = run_with_pipes([pump]).stdout
    write_pipes([long_culvert, pump])
    _ = simulate(() => run_drain("--drains drains.csv"))
    if read_file("out/report.txt") is some(text) and text.contains("(0 missing)") {
      pipes: List<Pipe> = if text == old_report { [pump] } else { [long_culvert, pump] }
      expect_depths(model.depths(valley, pipes), thirds)
      expect_model_drains(valley, pipes)
    }

    expect run_with_pipes([long_culvert]).exit_code == 0
    expect_depths(model.depths(valley, [long_culvert]), thirds)
    expect_model_drains(valley, [long_culvert])
  })
}

// ## The owner's examples of drains

fn run_design(file: Str) -> CommandResult {
  write_file("drains.csv", file)
  run_folder("--drains drains.csv")
}

const mill_lane = "Mill Lane,culvert,101.5,201.5,107.5,201.5,\n"

test "designs are tried one after another, in the same OUT" {
  with_folder(hollows, () => {
    expect_certain_report(
      run_design(drains_header + mill_lane),
      tiles: 3,
      ponds: 3,
      water_m3: "13",
      drains: "1 (1 drowned, 0 uncertain)",
    )

    fords = drains_header
      + "\"Ford, upper\",culvert,104.5,201.5,101.99999999999999999999,201.5,2.5\n\n"
      + "Ford lower,culvert,107.5,201.5,104.5,201.5,6.005\n"
    expect_certain_report(
      run_design(as_on_windows(fords)),
      tiles: 3,
      ponds: 3,
      water_m3: "11.02",
      drains: "2 (1 drowned, 0 uncertain)",
    )
    expect output("drain_report.csv")
      == "name,sill_m,state\n\"Ford, upper\",2.50,drowned\nFord lower,6.01,clear\n"

    pumped = drains_header
      + "Pump 2,outlet,104,202,,,2.4\n"
      + "Ford,culvert,101.5,201.5,104.5,201.5,-1\n"
      + "On the bank,outlet,106.5,201.5,,,0\n"
    expect_certain_report(
      run_design(pumped),
      tiles: 3,
      ponds: 3,
      water_m3: "3.8",
      drains: "3 (1 drowned, 0 uncertain)",
    )
    expect_certain_report(run_folder(), tiles: 3, ponds: 3, water_m3: "17")
  })
}

test "a culvert to a missing tile leaves its other end uncertain" {
  with_folder(hollows, () => {
    unlist_in_folder("r0c2.asc")
    remove_file("tiles/r0c2.asc")
    run = run_design(drains_header + mill_lane)
    expect run.exit_code == 3
    expect run.stdout.lines() == [
      "Tiles: 3 (1 missing)",
      "Ponds: 1 (0 uncertain)",
      "Water: at least 7 m3",
      "Uncertain area: 10 m2",
      "Drains: 1 (0 drowned, 1 uncertain)",
      "Missing r0c2: it isn't in SHA256SUMS",
    ]
  })
}

test "an outlet makes a survey that's ringed by NODATA certain" {
  land = [
    [900, 900, 900, 900, 900],
    [900, 200, 900, 900, 900],
    [900, 200, 300, 600, 400],
    [900, 900, 900, 900, 900],
    [900, 900, 900, 900, 900],
  ]
  var survey = List.filled(7, List<Int?>.filled(7, none))
  for row, line in land {
    for column, height in line { survey[row + 1][column + 1] = height }
  }

  with_store(survey, Tiling { rows: 4, columns: 7 }, () => {
    run = run_with_pipes([Pipe { ends: [(3, 5)], level: none }])
    expect run.exit_code == 0
    expect run.stdout.lines() == [
      "Tiles: 2 (0 missing)",
      "Ponds: 1 (0 uncertain)",
      "Water: at least 44 m3",
      "Uncertain area: 96 m2",
      "Drains: 1 (0 drowned, 0 uncertain)",
    ]
  })
}

test "culverts may loop within a tile or a cell, and a bad file names its line" {
  with_folder(StoredMap { ..hollows, tiling: Tiling { rows: 3, columns: 9 } }, () => {
    looped = drains_header
      + "Short,culvert,104.2,201.5,104.8,201.5,\n"
      + "Back,culvert,107.5,201.5,101.5,201.5,8\n"
      + "Ford lower,culvert,104.5,201.5,107.5,201.5,6.005\n"
      + "Ford upper,culvert,101.5,201.5,104.5,201.5,2.5\n"
    expect_certain_report(
      run_design(looped),
      tiles: 1,
      ponds: 3,
      water_m3: "11.02",
      drains: "4 (2 drowned, 0 uncertain)",
    )

    bad = "Corner,outlet,100,203,,,\n\nEast,outlet,109,201.5,,,\nCorner,weir,101.5,201.5,,,\n"
    expect run_design(drains_header + bad) == CommandResult {
      exit_code: 1,
      stderr: "drain: --drains: line 4: its x and y are off the map\n",
    }
  })
}

// ## Drains that are kept in OUT

const pump_in_pit = "{drains_header}Pump,outlet,1.5,1.5,,,3\n"

fn expect_drains_refused(file: Str) {
  before = files_in_out()
  run = run_folder("--drains {file}")
  expect run.exit_code == 2 and run.stdout == "" and run.stderr.contains("--drains")
  expect files_in_out() == before
}

fn expect_drains_served(file: Str, out: Str = "out") {
  run = run_command("tiles {out} --attempts 1 --drains {file}")
  expect_certain_report(
    run,
    tiles: 1,
    ponds: 1,
    water_m3: "2",
    drains: "1 (0 drowned, 0 uncertain)",
  )
}

test "drains that a result would replace are refused, but serve for another OUT" {
  with_folder(pit, () => {
    write_file("out/drain_report.csv", pump_in_pit)
    expect_drains_refused("out/drain_report.csv")
    expect_drains_served("out/drain_report.csv", out: "other")

    write_file("out/ponds.csv", pump_in_pit)
    write_file("out/work/notes.txt", "hi\n")
    expect_drains_refused("./out/work/../ponds.csv")

    write_file("out/work-plan.csv", pump_in_pit)
    expect_drains_served("out/work-plan.csv")
  })
}

type Route = plain | dotted | absolute | by_link | by_two_links | by_linked_folder | by_hard_link

// Returns a path that leads this way to a file in OUT.
fn Route.to(self, name: Str) -> Text {
  path = system.any_path("/here/out/{name}")
  match self {
    :plain => "out/{name}"
    :dotted => "./tiles/../out//./{name}"
    :absolute => "/here/out/{name}"
    :by_link | :by_two_links => {
      link(path, "near")
      link("near", "far")
      if self is :by_link { "near" } else { "far" }
    }
    :by_linked_folder => {
      link("out", "linked")
      "linked/{name}"
    }
    :by_hard_link => {
      main_host().run_function(() => file_details.make_hard_link(path, "twin"))
      "twin"
    }
  }
}

test "drains in any file that a run writes or removes are refused, by any route" {
  with_folder(pit, () => {
    write_file("drains.csv", pump_in_pit)
    expect_drains_served("drains.csv")

    names = files_in_out().map(file => copy file.0.trim_prefix("out/")) + [
      "depths/r5c5.asc", "depths/plans/a.csv", "work/r0c0.ponds", "work/plans/a.csv",
      ".ponds.csv.d71d3c01ad4f8099.saving~",  // A save removes such drafts.
    ]
    name = names[each(0..names.size)]
    write_file("out/{name}", pump_in_pit)
    expect_drains_refused(each(Route.all).to(name))
  })
}

test "drains in any other file of OUT serve and stay as they are, by any route" {
  with_folder(pit, () => {
    name = each("drains.csv", "ponds.csv.old", "workshop/a.csv", "old/ponds.csv", "old/work/a.csv")
    write_file("out/{name}", pump_in_pit)
    file = each(Route.all).to(name)
    for _ in 0..2 {
      expect_drains_served(file)
      expect output(name) == pump_in_pit
    }
  })
}

test "drains are refused if the way to them is by a link that's among the results" {
  with_folder(pit, () => {
    for path in ["out/mine.csv", "out/depths/notes.txt", "out/work/notes.txt"] {
      write_file(path, pump_in_pit)
    }

    name = each("report.txt", "drain_report.csv", "depths/r5c5.asc", "work/a.csv")
    link("/here/out/mine.csv", system.any_path("out/{name}"))
    expect_drains_refused(each(Route.plain, :by_link, :by_linked_folder).to(name))
  })
}

test "drains are refused in the folder that depths/ or work/ is a link to" {
  with_folder(pit, () => {
    write_file("out/cache/r0c0.asc", pump_in_pit)
    link("cache", system.any_path("out/{each("depths", "work")}"))
    expect_drains_refused("out/cache/r0c0.asc")
  })
}

test "a result that isn't there yet is refused as the drains too" {
  with_folder(pit, () => {
    if each(true, false) { write_file("out/notes.txt", "") }
    expect_drains_refused(each("out/drain_report.csv", "out/work/a.csv"))
  })
}

test "whatever fails, drains among the results stay as they are" {
  with_folder(pit, () => {
    name = each("drain_report.csv", "work/r0c0.asc")
    write_file("out/{name}", pump_in_pit)
    _ = simulate(() => run_folder("--drains out/{name}"))
    expect output(name) == pump_in_pit
  })
}

// ## Leaving out small ponds

fn run_with_minimum(volume: Str) -> CommandResult {
  run_drain("--attempts 1 --min-volume {volume}")
}

test "a pond is judged by all its water, however the map is divided" {
  with_store(valley, Tiling { rows: each(1, 3), columns: each(1, 2, 3, 9) }, () => {
    expect run_with_minimum("4").stdout.lines()[1..4]
      == ["Ponds: 2 (0 uncertain)", "Water: 5.4 m3", "Too small to list: 1 (1.4 m3)"]
    expect output("ponds.csv").lines()[1..] == ["1,1,1003,4997,yes,0.50,0.50,40,16,4"]
  })
}

test "an uncertain pond stays listed, since the missing tile may make it large enough" {
  with_store(valley, thirds, () => {
    Peers.files.swap_remove("r0c1.asc")
    run = run_with_minimum("2")
    expect run.exit_code == 3
    expect run.stdout.lines()[1..4]
      == ["Ponds: 2 (1 uncertain)", "Water: at least 1.8 m3", "Too small to list: 1 (1.4 m3)"]
    expect output("ponds.csv").lines()[1..] == ["1,1,1003,4997,no,0.20,0.90,10,4,0.4"]

    Peers.files = store_files(valley, thirds)
    expect run_with_minimum("2").exit_code == 0
    expect output("ponds.csv").lines()[1..] == ["1,1,1003,4997,yes,0.50,0.50,40,16,4"]
  })
}

test "a wrong --min-volume is named, and leaves OUT as it was" {
  with_store(valley, thirds, () => {
    if each(true, false) { expect run_with_minimum("2").exit_code == 0 }
    before = files_in_out()

    for value in [
      "", "=", " -1", " -x", " +1", " 1.", " .5", " 1e3", " 1.0000", " 1000000000.001",
    ] {
      run = run_drain("--min-volume{value}")
      expect run.exit_code == 2 and run.stdout == "" and run.stderr.contains("--min-volume")
    }

    expect files_in_out() == before
  })
}

type Thousandths = Decimal(3)
type Nudge = Int where -1 <= it <= 1

// On cells that are 2 m wide, each centimeter of depth is 40 liters.
fn liters_in(pond: model.Pond) -> Int? { pond.water.map(water => 40 * water) }

// Runs without the option, with it and without it again, in the same OUT.
fn expect_model_minimum(ponds: [model.Pond], liters: Int) {
  plain = run_drain("--drains drains.csv")
  (plain_files, plain_lines) = (files_in_out(), output("ponds.csv"))

  Peers.requested = []
  run = run_drain("--drains drains.csv --min-volume {Thousandths.units(liters)}")
  expect run.exit_code == plain.exit_code and run.stdout == output("report.txt")
  expect run.stderr.ends_with(" kept, 0 new\n") and Peers.requested == ["map.json", "SHA256SUMS"]

  small = ponds.filter(pond => liters_in(pond) is some(held) and held < liters)
  expect output("ponds.csv").lines() == plain_lines.lines().filter(line => {
    not small.any(pond => line.starts_with("{pond.first.0},{pond.first.1},"))
  })

  small_volume = Thousandths.units(small.filter_map(pond => liters_in(pond)).sum())
  small_line = "Too small to list: {small.size} ({small_volume.text().without_trailing_zeros()} m3)"
  expect run.stdout == plain.stdout.replace("\nUncertain area", "\n{small_line}\nUncertain area")

  // What's listed and what's left out add up to the totals.
  listed = output("ponds.csv").lines()[1..].map(line => {
    Thousandths.read(line.split(',').last() else "") else panic("a line ends with a volume")
  })

  water = (listed.sum(volume => volume) + small_volume).text().without_trailing_zeros()
  expect run.stdout.lines()[1].starts_with("Ponds: {listed.size + small.size} (")
  expect run.stdout.lines()[2].ends_with(" {water} m3")

  changed = files_in_out().filter(file => not plain_files.has(file))
  expect changed.all(file => file.0 is "out/ponds.csv" | "out/report.txt")

  expect run_drain("--drains drains.csv").stdout == plain.stdout
  expect files_in_out().sorted() == plain_files.sorted()
}

test "a minimum leaves out the model's small ponds, and changes nothing else" (
  recipe: Recipe,
  tiling: Tiling,
  losses: Losses,
  count: PipeCount,
  choice: u8,
  nudge: Nudge,
) {
  (survey, pipes) = (fixtures.survey(recipe, tiling, losses), recipe.pipes(count))
  ponds = model.ponds(survey, pipes)

  // The minimum is within a liter of some pond's volume, or else of a cubic meter.
  volumes = ponds.filter_map(pond => liters_in(pond)) + [1000]
  with_store(survey, tiling, () => {
    write_pipes(pipes)
    expect_model_minimum(ponds, volumes[choice % volumes.size] + nudge)
  })
}

// Generated maps seldom have many ponds.
test "a minimum at or just over any pond's volume gives the model's list, on a larger map" {
  recipe = Recipe { rows: 12, columns: 12, relief: 30, seed: 5 }
  tiling = Tiling { rows: 6, columns: 5 }
  survey = fixtures.survey(recipe, tiling, each(:nothing, :few_cells))
  ponds = model.ponds(survey, [])
  volumes = ponds.filter_map(pond => liters_in(pond))
  expect volumes.size >= 3
  with_store(survey, tiling, () => {
    write_pipes([])
    expect_model_minimum(ponds, volumes[each(0..volumes.size)] + each(0, 1))
  })
}

test "whatever fails, a report is never left beside another minimum's list" {
  with_store(valley, thirds, () => {
    expect run_with_minimum("5").exit_code == 0
    _ = simulate(() => run_drain("--min-volume 2"))
    if read_file("out/report.txt") is some(text) and text.contains("(0 missing)") {
      listed = output("ponds.csv").lines().size - 1
      expect text.contains("\nToo small to list: {2 - listed} (")
    }

    expect run_drain().exit_code == 0
    expect_whole_valley()
    expect not output("report.txt").contains("Too small")
  })
}

// ## The owner's examples of small ponds

test "minimums are tried one after another, in the same OUT" {
  with_folder(three_pits, () => {
    ponds: List<Text> = [
      "1,1,101.5,201.5,yes,9.00,9.00,4,1,0.04",
      "1,4,104.5,201.5,yes,9.00,9.00,100,1,1",
      "1,7,107.5,201.5,yes,9.00,9.00,700,1,7",
    ]
    trials = [("1", 1, "0.04"), ("1.001", 2, "1.04"), ("0", 0, "0"), ("1000000000", 3, "8.04")]
    for turn, (minimum, count, volume) in trials {
      run = run_folder("--min-volume {minimum}")
      expect_certain_report(
        run,
        tiles: 3,
        ponds: 3,
        water_m3: "8.04",
        too_small: "{count} ({volume} m3)",
      )
      expect run.stderr.contains(if turn == 0 { "3 new" } else { "3 kept" })
      expect output("ponds.csv").lines()[1..].join(" ") == ponds[count..].join(" ")
    }

    refused = run_folder("--min-volume 0.0005")
    expect refused.exit_code == 2
      and refused.stdout == ""
      and refused.stderr.contains("--min-volume")

    expect_certain_report(run_folder(), tiles: 3, ponds: 3, water_m3: "8.04")
    expect output("ponds.csv").lines()[1..].join(" ") == ponds.join(" ")
  })
}

test "it's the water that's left after draining that counts" {
  with_folder(three_pits, () => {
    write_file("drains.csv", drains_header + "Pump,outlet,107.5,201.5,,,2.5\n")
    expect_certain_report(
      run_folder("--drains drains.csv --min-volume 1"),
      tiles: 3,
      ponds: 3,
      water_m3: "1.54",
      too_small: "2 (0.54 m3)",
      drains: "1 (0 drowned, 0 uncertain)",
    )
  })
}

test "a pond that holds just the minimum stays, on cells of half a meter" {
  rows: List<Text> = [
    "5.00 5.00 5.00 5.00 5.00 5.00 5.00 5.00",
    "5.00 4.90 4.90 5.00 4.61 5.00 4.99 5.00",
    "5.00 4.90 4.90 5.00 5.00 5.00 5.00 5.00",
    "5.00 5.00 5.00 5.00 5.00 5.00 5.00 5.00",
  ]
  with_folder(StoredMap { rows, tiling: Tiling { rows: 4, columns: 8 }, cell_size: 0.5 }, () => {
    run = run_folder("--min-volume 0.1")
    expect_certain_report(run, tiles: 1, ponds: 3, water_m3: "0.2", too_small: "2 (0.1 m3)")
    expect output("ponds.csv").lines()[1..] == ["1,1,0.75,1.25,yes,5.00,5.00,10,1,0.1"]
  })
}
