// A run keeps to its own files, in the folder that it began in.
import sim
import server/scenarios {
  CommandResult, HostProcess, Peers, check_concurrent, read_file, start_command, wait, write_file,
}
import ../fixtures { Tiling }
import ./harness {
  FakeStore, breached_valley, command, expect_model_depths, expect_whole_valley, files_in,
  files_in_out, link, move, output, pump, remove_all, run_drain, run_with_pipes, store_files,
  thirds, valley, with_store,
}

with scenarios
with Peers = FakeStore {}

type Upheaval = removed | moved | repointed

// Takes OUT from a run, and gives a second run the new OUT. Returns the files that it leaves there.
fn start_afresh(upheaval: Upheaval) -> List<(Text, List<u8>)> {
  match upheaval {
    :removed => remove_all("out")
    :moved => move("out", "old")
    :repointed => link("new", "out")
  }

  expect run_with_pipes([pump]).exit_code == 0
  files_in_new_out()
}

fn files_in_new_out() -> List<(Text, List<u8>)> { (files_in("out") + files_in("new")).sorted() }

// The first run has finished in the folder that it began in, or has said why it couldn't.
fn expect_kept_to_old_folder(first: HostProcess, upheaval: Upheaval, old_report: Str) {
  if first.exit_code() != 0 {
    expect first.exit_code() == 1 and first.stderr().contains("drain: OUT")
  }

  if upheaval is :removed { return }
  remove_all("out")
  move("old", "out")
  if first.exit_code() == 0 {
    expect_whole_valley()
  } else {
    expect output("report.txt") == old_report
    expect_model_depths(breached_valley(), thirds)
  }
}

const most_file_operations = 160

// ## Sharing OUT

test "depths from another division are removed, and other files are left alone" {
  with_store(valley, Tiling { rows: 2, columns: 3 }, () => {
    expect run_drain().exit_code == 0
    write_file("out/depths/mosaic.asc", "mine")
    Peers.files = store_files(valley, thirds)

    expect run_drain().exit_code == 0
    expect_model_depths(valley, thirds)
    expect read_file("out/depths/r1c0.asc") is none
    expect output("depths/mosaic.asc") == "mine"
  })
}

test "a run is refused while another uses its folder" {
  with_store(valley, thirds, () => {
    Peers.delay_ms = 10_000
    first = start_command(command("--jobs 1"))
    wait(5s)
    expect run_drain()
      == CommandResult { exit_code: 1, stderr: "drain: another run is using OUT\n" }
    expect first.wait_for_exit(1m) == 0
    expect_whole_valley()
  })
}

test "two runs at once act as if one ran after the other" {
  with_store(valley, thirds, () => check_concurrent(command(), command(), busy: ["another run"]))
}

// ## Replacing OUT during a run

test "a run that has lost its OUT leaves alone the results of a second run there" {
  with_store(valley, thirds, () => {
    Peers.delay_ms = 10_000
    first = start_command(command("--jobs 1"))
    wait(25s)  // It's waiting for its first tile.
    is_moved = each(true, false)
    if is_moved { move("out", "old") } else { remove_all("out") }

    Peers.delay_ms = 0
    expect run_with_pipes([pump]).exit_code == 0
    second_results = files_in_out()

    exit_code = first.wait_for_exit(1m)
    expect files_in_out() == second_results
    if is_moved {
      expect exit_code == 0
      move("out", "second")
      move("old", "out")
      expect_whole_valley()
    } else {
      expect exit_code == 1
        and first.stderr().contains("drain: OUT, or a part of it, was removed or changed: ")
    }
  })
}

test "whenever OUT is removed, moved or repointed, a run changes only the folder that it began in" {
  set_time_limit(120s)
  with_store(breached_valley(), thirds, () => {
    upheaval = each(Upheaval.all)
    old_report = run_drain().stdout
    if upheaval is :repointed {
      move("out", "old")
      link("old", "out")
      write_file("new/notes.txt", "mine")
    }

    Peers.files = store_files(valley, thirds)
    Peers.delay_ms = 10_000
    first = start_command(command())
    wait(5s)  // It's waiting for map.json.
    Peers.delay_ms = 0

    operation = each(1..=most_file_operations)
    (_, second_results) = sim.pause_at_file_operation(
      operation,
      1m,
      () => first.wait_for_exit(2m),
      _ => start_afresh(upheaval),
    )
    if operation == most_file_operations { expect second_results is none }  // None was left out.
    if second_results is some(files) {
      expect files_in_new_out() == files
      expect_kept_to_old_folder(first, upheaval, old_report)
    }
  })
}

test "a run that began with no OUT leaves alone a folder that takes its place" {
  with_store(valley, thirds, () => {
    Peers.delay_ms = 10_000
    first = start_command(command())
    wait(5s)  // It's waiting for map.json.

    Peers.delay_ms = 0
    expect run_with_pipes([pump]).exit_code == 0
    second_results = files_in_out()
    expect first.wait_for_exit(1m) == 1
      and first.stderr() == "drain: OUT was removed, moved or repointed, or another run filled it\n"
    expect files_in_out() == second_results
  })
}
