// The file that --drains names is refused if it's bad, or if a run would overwrite it.
import file_details
import system
import server/scenarios { CommandResult, Peers, main_host, run_command, write_file }
import ../fixtures { Tiling }
import ../model { Pipe }
import ./harness {
  FakeStore, StoredMap, drains_header, expect_certain_report, files_in_out, hollows, link, output,
  pit, pump, run_drain, run_folder, run_with_pipes, thirds, valley, with_folder, with_store,
}

with scenarios
with Peers = FakeStore {}

const pump_in_pit = "{drains_header}Pump,outlet,1.5,1.5,,,3\n"

fn expect_drains_refused(file: Str) {
  before = files_in_out()
  run = run_folder("--drains {file}")
  expect run.exit_code == 2 and run.stdout == "" and run.stderr.contains("--drains")
  expect files_in_out() == before
}

fn expect_drains_served(file: Str, out: Str = "out") {
  run = run_command("tiles {out} --attempts 1 --drains {file}")
  expect_certain_report(
    run,
    tiles: 1,
    ponds: 1,
    water_m3: "2",
    drains: "1 (0 drowned, 0 uncertain)",
  )
}

type Route = plain | dotted | absolute | by_link | by_two_links | by_linked_folder | by_hard_link

// Returns a path that leads this way to a file in OUT.
fn Route.to(self, name: Str) -> Text {
  path = system.any_path("/here/out/{name}")
  match self {
    :plain => "out/{name}"
    :dotted => "./tiles/../out//./{name}"
    :absolute => "/here/out/{name}"
    :by_link | :by_two_links => {
      link(path, "near")
      link("near", "far")
      if self is :by_link { "near" } else { "far" }
    }
    :by_linked_folder => {
      link("out", "linked")
      "linked/{name}"
    }
    :by_hard_link => {
      main_host().run_function(() => file_details.make_hard_link(path, "twin"))
      "twin"
    }
  }
}

// ## A bad file

test "a file of drains that's bad or can't be read leaves OUT as it was" {
  with_store(valley, thirds, () => {
    if each(true, false) { expect run_with_pipes([pump]).exit_code == 0 }
    before = files_in_out()

    expect run_with_pipes([pump, Pipe { ends: [(1, 1), (3, 1)], level: none }]) == CommandResult {
      exit_code: 1,
      stderr: "drain: --drains: line 3: its to_x and to_y are off the map\n",
    }

    expect run_drain("--drains absent.csv")
      == CommandResult { exit_code: 1, stderr: "drain: absent.csv: no such file or folder\n" }
    expect files_in_out() == before
  })
}

test "the first bad line is named" {
  with_folder(StoredMap { ..hollows, tiling: Tiling { rows: 3, columns: 9 } }, () => {
    bad = "Corner,outlet,100,203,,,\n\nEast,outlet,109,201.5,,,\nCorner,weir,101.5,201.5,,,\n"
    write_file("drains.csv", drains_header + bad)
    expect run_folder("--drains drains.csv") == CommandResult {
      exit_code: 1,
      stderr: "drain: --drains: line 4: its x and y are off the map\n",
    }
  })
}

// ## A file that's kept in OUT

test "drains that a result would replace are refused, but serve for another OUT" {
  with_folder(pit, () => {
    write_file("out/drain_report.csv", pump_in_pit)
    expect_drains_refused("out/drain_report.csv")
    expect_drains_served("out/drain_report.csv", out: "other")

    write_file("out/ponds.csv", pump_in_pit)
    write_file("out/work/notes.txt", "hi\n")
    expect_drains_refused("./out/work/../ponds.csv")

    write_file("out/work-plan.csv", pump_in_pit)
    expect_drains_served("out/work-plan.csv")
  })
}

test "drains in any file that a run writes or removes are refused, by any route" {
  with_folder(pit, () => {
    write_file("drains.csv", pump_in_pit)
    expect_drains_served("drains.csv")

    names = files_in_out().map(file => copy file.0.trim_prefix("out/")) + [
      "depths/r5c5.asc", "depths/plans/a.csv", "work/r0c0.ponds", "work/plans/a.csv",
      ".ponds.csv.d71d3c01ad4f8099.saving~",  // A save removes such drafts.
    ]
    name = names[each(0..names.size)]
    write_file("out/{name}", pump_in_pit)
    expect_drains_refused(each(Route.all).to(name))
  })
}

test "drains in any other file of OUT serve and stay as they are, by any route" {
  with_folder(pit, () => {
    name = each("drains.csv", "ponds.csv.old", "workshop/a.csv", "old/ponds.csv", "old/work/a.csv")
    write_file("out/{name}", pump_in_pit)
    file = each(Route.all).to(name)
    for _ in 0..2 {
      expect_drains_served(file)
      expect output(name) == pump_in_pit
    }
  })
}

test "drains are refused if the way to them is by a link that's among the results" {
  with_folder(pit, () => {
    for path in ["out/mine.csv", "out/depths/notes.txt", "out/work/notes.txt"] {
      write_file(path, pump_in_pit)
    }

    name = each("report.txt", "drain_report.csv", "depths/r5c5.asc", "work/a.csv")
    link("/here/out/mine.csv", system.any_path("out/{name}"))
    expect_drains_refused(each(Route.plain, :by_link, :by_linked_folder).to(name))
  })
}

test "drains are refused in the folder that depths/ or work/ is a link to" {
  with_folder(pit, () => {
    write_file("out/cache/r0c0.asc", pump_in_pit)
    link("cache", system.any_path("out/{each("depths", "work")}"))
    expect_drains_refused("out/cache/r0c0.asc")
  })
}

test "a result that isn't there yet is refused as the drains too" {
  with_folder(pit, () => {
    if each(true, false) { write_file("out/notes.txt", "") }
    expect_drains_refused(each("out/drain_report.csv", "out/work/a.csv"))
  })
}

test "whatever fails, drains among the results stay as they are" {
  with_folder(pit, () => {
    name = each("drain_report.csv", "work/r0c0.asc")
    write_file("out/{name}", pump_in_pit)
    _ = simulate(() => run_folder("--drains out/{name}"))
    expect output(name) == pump_in_pit
  })
}
