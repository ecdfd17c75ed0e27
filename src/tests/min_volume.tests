// Leaving small ponds out of ponds.csv.
import server/scenarios { CommandResult, Peers, read_file, write_file }
import ../fixtures { Losses, Tiling }
import ../model { PipeCount, Recipe }
import ./harness {
  FakeStore, StoredMap, drains_header, expect_certain_report, expect_whole_valley, files_in_out,
  output, run_drain, run_folder, store_files, thirds, three_pits, valley, with_folder, with_store,
  write_pipes,
}

with scenarios
with Peers = FakeStore {}

type Thousandths = Decimal(3)
type Nudge = Int where -1 <= it <= 1

fn run_with_minimum(volume: Str) -> CommandResult {
  run_drain("--attempts 1 --min-volume {volume}")
}

// On cells that are 2 m wide, each centimeter of depth is 40 liters.
fn liters_in(pond: model.Pond) -> Int? { pond.water.map(water => 40 * water) }

// Runs without the option, with it and without it again, in the same OUT.
fn expect_model_minimum(ponds: [model.Pond], liters: Int) {
  plain = run_drain("--drains drains.csv")
  (plain_files, plain_lines) = (files_in_out(), output("ponds.csv"))

  Peers.requested = []
  run = run_drain("--drains drains.csv --min-volume {Thousandths.units(liters)}")
  expect run.exit_code == plain.exit_code and run.stdout == output("report.txt")
  expect run.stderr.ends_with(" kept, 0 new\n") and Peers.requested == ["map.json", "SHA256SUMS"]

  small = ponds.filter(pond => liters_in(pond) is some(held) and held < liters)
  expect output("ponds.csv").lines() == plain_lines.lines().filter(line => {
    not small.any(pond => line.starts_with("{pond.first.0},{pond.first.1},"))
  })

  small_volume = Thousandths.units(small.filter_map(pond => liters_in(pond)).sum())
  small_line = "Too small to list: {small.size} ({small_volume.text().without_trailing_zeros()} m3)"
  expect run.stdout == plain.stdout.replace("\nUncertain area", "\n{small_line}\nUncertain area")

  // What's listed and what's left out add up to the totals.
  listed = output("ponds.csv").lines()[1..].map(line => {
    Thousandths.read(line.split(',').last() else "") else panic("a line ends with a volume")
  })

  water = (listed.sum(volume => volume) + small_volume).text().without_trailing_zeros()
  expect run.stdout.lines()[1].starts_with("Ponds: {listed.size + small.size} (")
  expect run.stdout.lines()[2].ends_with(" {water} m3")

  changed = files_in_out().filter(file => not plain_files.has(file))
  expect changed.all(file => file.0 is "out/ponds.csv" | "out/report.txt")

  expect run_drain("--drains drains.csv").stdout == plain.stdout
  expect files_in_out().sorted() == plain_files.sorted()
}

// ## Which ponds are too small

test "a pond is judged by all its water, however the map is divided" {
  with_store(valley, Tiling { rows: each(1, 3), columns: each(1, 2, 3, 9) }, () => {
    expect run_with_minimum("4").stdout.lines()[1..4]
      == ["Ponds: 2 (0 uncertain)", "Water: 5.4 m3", "Too small to list: 1 (1.4 m3)"]
    expect output("ponds.csv").lines()[1..] == ["1,1,1003,4997,yes,0.50,0.50,40,16,4"]
  })
}

test "an uncertain pond stays listed, since the missing tile may make it large enough" {
  with_store(valley, thirds, () => {
    Peers.files.swap_remove("r0c1.asc")
    run = run_with_minimum("2")
    expect run.exit_code == 3
    expect run.stdout.lines()[1..4]
      == ["Ponds: 2 (1 uncertain)", "Water: at least 1.8 m3", "Too small to list: 1 (1.4 m3)"]
    expect output("ponds.csv").lines()[1..] == ["1,1,1003,4997,no,0.20,0.90,10,4,0.4"]

    Peers.files = store_files(valley, thirds)
    expect run_with_minimum("2").exit_code == 0
    expect output("ponds.csv").lines()[1..] == ["1,1,1003,4997,yes,0.50,0.50,40,16,4"]
  })
}

test "it's the water that's left after draining that counts" {
  with_folder(three_pits, () => {
    write_file("drains.csv", drains_header + "Pump,outlet,107.5,201.5,,,2.5\n")
    expect_certain_report(
      run_folder("--drains drains.csv --min-volume 1"),
      tiles: 3,
      ponds: 3,
      water_m3: "1.54",
      too_small: "2 (0.54 m3)",
      drains: "1 (0 drowned, 0 uncertain)",
    )
  })
}

test "a pond that holds just the minimum stays, on cells of half a meter" {
  rows: List<Text> = [
    "5.00 5.00 5.00 5.00 5.00 5.00 5.00 5.00",
    "5.00 4.90 4.90 5.00 4.61 5.00 4.99 5.00",
    "5.00 4.90 4.90 5.00 5.00 5.00 5.00 5.00",
    "5.00 5.00 5.00 5.00 5.00 5.00 5.00 5.00",
  ]
  with_folder(StoredMap { rows, tiling: Tiling { rows: 4, columns: 8 }, cell_size: 0.5 }, () => {
    run = run_folder("--min-volume 0.1")
    expect_certain_report(run, tiles: 1, ponds: 3, water_m3: "0.2", too_small: "2 (0.1 m3)")
    expect output("ponds.csv").lines()[1..] == ["1,1,0.75,1.25,yes,5.00,5.00,10,1,0.1"]
  })
}

test "a minimum leaves out the model's small ponds, and changes nothing else" (
  recipe: Recipe,
  tiling: Tiling,
  losses: Losses,
  count: PipeCount,
  choice: u8,
  nudge: Nudge,
) {
  (survey, pipes) = (fixtures.survey(recipe, tiling, losses), recipe.pipes(count))
  ponds = model.ponds(survey, pipes)

  // The minimum is within a liter of some pond's volume, or else of a cubic meter.
  volumes = ponds.filter_map(pond => liters_in(pond)) + [1000]
  with_store(survey, tiling, () => {
    write_pipes(pipes)
    expect_model_minimum(ponds, volumes[choice % volumes.size] + nudge)
  })
}

// Generated maps seldom have many ponds.
test "a minimum at or just over any pond's volume gives the model's list, on a larger map" {
  recipe = Recipe { rows: 12, columns: 12, relief: 30, seed: 5 }
  tiling = Tiling { rows: 6, columns: 5 }
  survey = fixtures.survey(recipe, tiling, each(:nothing, :few_cells))
  ponds = model.ponds(survey, [])
  volumes = ponds.filter_map(pond => liters_in(pond))
  expect volumes.size >= 3
  with_store(survey, tiling, () => {
    write_pipes([])
    expect_model_minimum(ponds, volumes[each(0..volumes.size)] + each(0, 1))
  })
}

// ## Trying another minimum

test "minimums are tried one after another, in the same OUT" {
  with_folder(three_pits, () => {
    ponds: List<Text> = [
      "1,1,101.5,201.5,yes,9.00,9.00,4,1,0.04",
      "1,4,104.5,201.5,yes,9.00,9.00,100,1,1",
      "1,7,107.5,201.5,yes,9.00,9.00,700,1,7",
    ]
    trials = [("1", 1, "0.04"), ("1.001", 2, "1.04"), ("0", 0, "0"), ("1000000000", 3, "8.04")]
    for turn, (minimum, count, volume) in trials {
      run = run_folder("--min-volume {minimum}")
      expect_certain_report(
        run,
        tiles: 3,
        ponds: 3,
        water_m3: "8.04",
        too_small: "{count} ({volume} m3)",
      )
      expect run.stderr.contains(if turn == 0 { "3 new" } else { "3 kept" })
      expect output("ponds.csv").lines()[1..].join(" ") == ponds[count..].join(" ")
    }

    refused = run_folder("--min-volume 0.0005")
    expect refused.exit_code == 2
      and refused.stdout == ""
      and refused.stderr.contains("--min-volume")

    expect_certain_report(run_folder(), tiles: 3, ponds: 3, water_m3: "8.04")
    expect output("ponds.csv").lines()[1..].join(" ") == ponds.join(" ")
  })
}

test "a wrong --min-volume is named, and leaves OUT as it was" {
  with_store(valley, thirds, () => {
    if each(true, false) { expect run_with_minimum("2").exit_code == 0 }
    before = files_in_out()

    for value in [
      "", "=", " -1", " -x", " +1", " 1.", " .5", " 1e3", " 1.0000", " 1000000000.001",
    ] {
      run = run_drain("--min-volume{value}")
      expect run.exit_code == 2 and run.stdout == "" and run.stderr.contains("--min-volume")
    }

    expect files_in_out() == before
  })
}

test "whatever fails, a report is never left beside another minimum's list" {
  with_store(valley, thirds, () => {
    expect run_with_minimum("5").exit_code == 0
    _ = simulate(() => run_drain("--min-volume 2"))
    if read_file("out/report.txt") is some(text) and text.contains("(0 missing)") {
      listed = output("ponds.csv").lines().size - 1
      expect text.contains("\nToo small to list: {2 - listed} (")
    }

    expect run_drain().exit_code == 0
    expect_whole_valley()
    expect not output("report.txt").contains("Too small")
  })
}
