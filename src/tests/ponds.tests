// What ponds.csv and uncertain.csv list.
import server/scenarios { Peers, run_command, write_file }
import ../fixtures { Tiling }
import ./harness {
  FakeStore, StoredMap, output, run_drain, run_folder, store_files, strip, thirds, valley,
  with_folder, with_store,
}

with scenarios
with Peers = FakeStore {}

test "each pond is listed once, however the map is divided" {
  tiling = each(
    thirds,
    Tiling { rows: 1, columns: 1 },
    Tiling { rows: 2, columns: 4 },
    Tiling { rows: 12, columns: 12 },
  )
  with_store(valley, tiling, () => {
    run = run_drain()
    expect run.stdout == output("report.txt")
    expect run.stdout.lines()[1..]
      == ["Ponds: 2 (0 uncertain)", "Water: 5.4 m3", "Uncertain area: 0 m2"]
    expect output("ponds.csv").lines()[0]
      == "row,column,x,y,certain,level_m,max_level_m,depth_cm,area_m2,volume_m3"
    expect output("ponds.csv").lines()[1..].sorted() == [
      "1,1,1003,4997,yes,0.50,0.50,40,16,4",
      "1,7,1015,4997,yes,0.60,0.60,35,4,1.4",
    ]
    expect output("uncertain.csv").lines().size == 1
  })
}

test "a pond across a seam is listed once, and is uncertain if either part is" {
  with_folder(
    StoredMap { ..strip, rows: ["9 9 9 9 9 9", "9 1 2 3 -9999 9", "9 9 9 9 9 9"] },
    () => {
      run = run_folder()
      expect run.exit_code == 0
      expect run.stdout
        == "Tiles: 3 (0 missing)\nPonds: 1 (1 uncertain)\nWater: at least 21 m3\nUncertain area: 1 m2\n"
    },
  )
}

test "a missing tile is reported with the area that it leaves uncertain" {
  with_store(valley, thirds, () => {
    Peers.files.swap_remove("r0c1.asc")
    expect run_drain().stdout.lines() == [
      "Tiles: 3 (1 missing)",
      "Ponds: 2 (1 uncertain)",
      "Water: at least 1.8 m3",
      "Uncertain area: 44 m2",
      "Missing r0c1: the peer refused it: 404",
    ]
    expect output("ponds.csv").lines()[1..] == [
      "1,1,1003,4997,no,0.20,0.90,10,4,0.4",
      "1,7,1015,4997,yes,0.60,0.60,35,4,1.4",
    ]
    expect output("uncertain.csv").lines() == [
      "west,south,east,north,area_m2,unknown_m2,min_volume_m3,max_volume_m3,tiles",
      "1002,4994,1012,5000,44,36,0.4,6,r0c1",
    ]
  })
}

test "ground that's ringed by missing tiles could be under any depth" {
  survey = List.filled(3, List<Int?>.filled(3, 7))
  with_store(survey, Tiling { rows: 1, columns: 1 }, () => {
    Peers.files.retain((name, _) => name == "r1c1.asc" or not name.ends_with(".asc"))
    expect run_drain().exit_code == 3
    expect output("uncertain.csv").lines()[1..]
      == ["1000,4994,1006,5000,36,32,0,,r0c0 r0c1 r0c2 r1c0 r1c2 r2c0 r2c1 r2c2"]
  })
}

test "a pond that's ringed by missing tiles has no highest level" {
  var survey = List.filled(5, List<Int?>.filled(5, 90))
  survey[2][2] = 40
  tiling = Tiling { rows: 1, columns: 1 }
  with_store(survey, tiling, () => {
    for name, text in store_files(survey, tiling) {
      is_on_edge = name.contains("0") or name.contains("4")
      if not is_on_edge { write_file("tiles/{name}", text) }
    }

    expect run_command("tiles out").exit_code == 3
    expect output("ponds.csv").lines()[1..] == ["2,2,1005,4995,no,0.90,,50,4,2"]
  })
}
