// What a later run keeps, and what it does again. histories.tests tries the same at random.
import server/scenarios {
  CommandResult, Peers, power_loss, read_file, remove_file, start_command, wait, write_file,
}
import ./harness {
  FakeStore, breached_valley, command, diagonal, expect_certain_report, expect_model_depths,
  expect_whole_valley, output, replace_in_folder, run_drain, run_folder, store_files, thirds,
  valley, with_folder, with_store, write_folder,
}

with scenarios
with Peers = FakeStore {}

test "a second run fetches only the tile that was missing" {
  with_store(valley, thirds, () => {
    Peers.files.swap_remove("r0c1.asc")
    expect run_drain().stderr == "Summaries: 0 kept, 2 new\n"

    Peers.files = store_files(valley, thirds)
    Peers.requested = []
    expect run_drain().stderr == "Summaries: 2 kept, 1 new\n"
    expect Peers.requested == ["map.json", "SHA256SUMS", "r0c1.asc"]
    expect_whole_valley()
  })
}

test "a tile that fails its checksum is the only one that a later run summarizes" {
  with_folder(diagonal, () => {
    replace_in_folder("r1c1.asc", "9 5", "9 4")
    start = "Tiles: 4 (1 missing)\nPonds: 1 (1 uncertain)\nWater: at least 1 m3\n"
    end = "Uncertain area: 6 m2\nMissing r1c1: it doesn't match its checksum\n"
    expect run_folder()
      == CommandResult { exit_code: 3, stdout: start + end, stderr: "Summaries: 0 kept, 3 new\n" }
    expect run_folder("--min-volume 5") == CommandResult {
      exit_code: 3,
      stdout: "{start}Too small to list: 0 (0 m3)\n{end}",
      stderr: "Summaries: 3 kept, 0 new\n",
    }

    write_folder(diagonal.files())
    run = run_folder("--jobs 1")
    expect_certain_report(run, tiles: 4, ponds: 1, water_m3: "9")
    expect run.stderr == "Summaries: 3 kept, 1 new\n"
  })
}

test "finished summaries survive a power loss" {
  with_store(valley, thirds, () => {
    Peers.delay_ms = 10_000
    _ = start_command(command("--jobs 1"))
    wait(45s)  // The catalog and two tiles have come by now.
    power_loss()

    expect run_drain().stderr == "Summaries: 2 kept, 1 new\n"
    expect_whole_valley()
  })
}

test "a tile that has been surveyed again is summarized again" {
  with_store(breached_valley(), thirds, () => {
    expect run_drain().exit_code == 0
    Peers.files = store_files(valley, thirds)
    expect run_drain().stderr == "Summaries: 2 kept, 1 new\n"
    expect_whole_valley()
  })
}

test "damaged work is done again" {
  with_store(valley, thirds, () => {
    expect run_drain().exit_code == 0
    write_file("out/work/r0c0.asc.summary", "damaged")
    write_file("out/work/r0c1.asc", output("work/r0c1.asc").replace("0.50", "0.05"))
    expect run_drain().stderr == "Summaries: 2 kept, 1 new\n"
    expect_whole_valley()
  })
}

test "a tile that's lost after its summary leaves only its own depths uncertain" {
  with_store(valley, thirds, () => {
    expect run_drain().exit_code == 0
    Peers.files.swap_remove("r0c1.asc")
    remove_file("out/work/r0c1.asc")

    expect run_drain().exit_code == 3
    expect output("depths/r0c0.asc").lines()[7] == "0 40 30"
    expect output("depths/r0c1.asc").lines()[7] == "-9999 -9999 -9999"
    expect output("ponds.csv").lines().has("1,1,1003,4997,no,0.50,0.50,40,8,2.8")
  })
}

test "whatever fails, a report means whole results, and the next run finishes the job" {
  with_store(valley, thirds, () => {
    _ = simulate(() => run_drain())
    if read_file("out/report.txt") is some(text) and text.contains("(0 missing)") {
      expect_whole_valley()
    }

    expect run_drain().exit_code == 0
    expect_whole_valley()
  })
}

test "whatever fails, an old report is never left beside new depths" {
  with_store(breached_valley(), thirds, () => {
    old_report = run_drain().stdout
    Peers.files = store_files(valley, thirds)
    _ = simulate(() => run_drain())
    if read_file("out/report.txt") == old_report { expect_model_depths(breached_valley(), thirds) }

    expect run_drain().exit_code == 0
    expect_whole_valley()
  })
}
