// The depths and the totals, from a store whose files may be spelled in several ways.
import server/scenarios { Peers, run_command, write_file }
import ../fixtures { Losses, Tiling }
import ../model { Recipe }
import ./harness {
  FakeStore, Hundredths, StoredMap, as_on_windows, checksum_line, expect_certain_report,
  expect_model_depths, expect_whole_valley, output, pit, publish, run_drain, run_folder,
  store_files, stored, thirds, valley, with_folder, with_store, write_folder,
}

with scenarios
with Peers = FakeStore {}

test "the depths and the totals are the model's" (recipe: Recipe, tiling: Tiling, losses: Losses) {
  survey = fixtures.survey(recipe, tiling, losses)
  with_store(survey, tiling, () => {
    expect run_drain().exit_code == 0
    expect_model_depths(survey, tiling)

    lowest = model.levels_if(survey, model.pit).flatten()
    var least_water = 0
    for cell, height in survey.flatten() { least_water += lowest[cell] - (height else continue) }
    volume = Hundredths.units(4 * least_water).text().without_trailing_zeros()
    uncertain_cells = model.depths(survey).flatten().count(depth => depth is none)
    expect output("report.txt")
      .ends_with(" {volume} m3\nUncertain area: {4 * uncertain_cells} m2\n")
  })
}

test "a folder can be the store" {
  with_store(valley, thirds, () => {
    write_folder(store_files(valley, thirds))
    expect run_command("tiles out").exit_code == 0
    expect_model_depths(valley, thirds)
    expect output("depths/r0c1.asc").contains("xllcorner 1006.000\nyllcorner 4994.000\n")
  })
}

test "the NODATA mark may be the lowest 64-bit float, as it's printed to 15 digits" {
  mark = "-1.79769313486232e+308"
  with_folder(StoredMap { ..pit, nodata_mark: mark }, () => {
    run = run_folder()
    expect_certain_report(run, tiles: 1, ponds: 1, water_m3: "8")

    (wall, middle) = ("9 9 9 9 9 9 9 9", "9 1 9 9 {mark} 9 -1.7976931348623157e+308 9")
    tiling = Tiling { rows: 3, columns: 8 }
    write_folder(StoredMap { rows: [wall, middle, wall], tiling, nodata_mark: mark }.files())
    with_gaps = run_folder()
    expect with_gaps.exit_code == 0
    expect with_gaps.stdout
      == "Tiles: 1 (0 missing)\nPonds: 1 (0 uncertain)\nWater: at least 8 m3\nUncertain area: 2 m2\n"
  })
}

test "-9999 is ground if the header names another mark" {
  map = StoredMap { rows: ["9 9 9", "9 -9999 9", "9 9 9"], tiling: thirds, nodata_mark: "-32768" }
  with_folder(map, () => {
    expect_certain_report(run_folder(), tiles: 1, ponds: 1, water_m3: "10008")
  })
}

test "a grid may be in capitals, give the center of a cell, and have heights that need rounding" {
  with_folder(StoredMap { ..pit, cell_size: 2, west: 100, south: 200 }, () => {
    grid = "NCOLS 3\r\nNROWS 3\r\nXLLCENTER 101\r\nYLLCENTER 201\r\nCELLSIZE 2\r\n"
      + "0 -1.005 0\r\n0 -2.004 0\r\n0 0 0\r\n"
    write_file("tiles/r0c0.asc", grid)
    write_file("tiles/SHA256SUMS", checksum_line("r0c0.asc", grid))
    expect_certain_report(run_folder(), tiles: 1, ponds: 1, water_m3: "3.96")
  })
}

test "any file of the store may have a byte-order mark, and CR LF" {
  with_store(valley, thirds, () => {
    name = each("map.json", "SHA256SUMS", "r0c1.asc")
    publish(name, as_on_windows(stored(name)))
    expect run_drain().exit_code == 0
    expect_whole_valley()
  })
}
