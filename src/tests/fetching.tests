// Fetching tiles from a flaky store, and which of them count as missing.
import server/scenarios { FakeResponse, Peers, peer_address, run_command, set_peer }
import ../fixtures { Tiling }
import ./harness {
  FakeStore, expect_model_depths, expect_whole_valley, move_file, publish, run_drain, store_files,
  stored, thirds, valley, valley_without_middle, with_store, write_folder,
}

with scenarios
with Peers = FakeStore {}

// What a run prints if the middle tile first gets this error, and the whole seconds that it takes.
fn outcome_of_error(status: Int, wait_seconds: Int, page_size: Int) -> (Text, Int) {
  headers: List<(Text, Text)> = [("retry-after", "{wait_seconds}")]
  Peers.first_replies = [
    ("r0c1.asc", FakeResponse { status, headers, body: "x".repeat(page_size) }),
  ]
  start = Clock.monotonic()
  run = run_command("{peer_address("store")} out{page_size} --attempts 2")
  (run.stdout, (Clock.monotonic() - start).seconds())
}

// ## Missing tiles

test "a tile that's absent, garbled or unlisted is missing" {
  with_store(valley, thirds, () => {
    var files = store_files(valley, thirds)
    (name, good, bad) = each(("r0c1.asc", "0.50", "0.05"), ("SHA256SUMS", "r0c1", "other"))
    files[name] = (files.get(name) else panic("it's in the store")).replace(good, bad)
    if each(true, false) { files.swap_remove("r0c1.asc") }
    Peers.files = files

    expect run_drain().exit_code == 3
    expect_model_depths(valley_without_middle(), thirds)
  })
}

test "a tile that has its checksum but isn't a valid grid is missing until it's mended" {
  with_store(valley, thirds, () => {
    if each(true, false) { expect run_drain().exit_code == 0 }  // This leaves an outdated summary.

    good = stored("r0c1.asc")
    faults: List<(Text, Text)> = [
      ("", "it has no ncols"),
      ("<html>Sign in</html>", "it has no ncols"),
      (stored("r0c0.asc"), "its xllcorner is 1000, not 1006"),
      (good.replace("ncols 3\nnrows 3", "ncols 9\nnrows 1"), "its ncols is 9, not 3"),
      (good.replace("0.50 ", ""), "it has 8 values, not 9"),
      (good.replace("0.50", "0,50"), "value 2 isn't a number"),
      (good.replace("0.50", "1e30"), "value 2 isn't a height within 100 km"),
    ]
    (text, reason) = faults[each(0..faults.size)]
    publish("r0c1.asc", text)
    for _ in 0..2 {  // The second run reads the copy that the first one kept.
      run = run_drain()
      expect run.exit_code == 3 and run.stdout.ends_with("Missing r0c1: {reason}\n")
      expect_model_depths(valley_without_middle(), thirds)
    }

    publish("r0c1.asc", good)
    expect run_drain().exit_code == 0
    expect_whole_valley()
  })
}

test "a tile may take 1 MiB and 64 bytes a cell, and no more" {
  with_store(valley, thirds, () => {
    excess = each(0, 1)
    publish("r0c1.asc", stored("r0c1.asc").pad_end(1_048_576 + 64 * 9 + excess))
    write_folder(Peers.files)

    run = run_command("{each(peer_address("store"), "tiles")} out --attempts 1")
    expect run.exit_code == if excess == 0 { 0 } else { 3 }
    expect_model_depths(if excess == 0 { copy valley } else { valley_without_middle() }, thirds)
  })
}

test "a redirect isn't followed, and its body isn't taken for the tile" {
  with_store(valley, thirds, () => {
    status = each(301, 302, 303, 307, 308)
    move_file("r0c1.asc", status)
    run = run_drain()
    expect run.exit_code == 3
    expect run.stdout.contains("\nMissing r0c1: the peer responded with {status}, a redirect")
    expect Peers.requested.count(name => name == "r0c1.asc") == 5
      and not Peers.requested.has("moved")
    expect_model_depths(valley_without_middle(), thirds)
  })
}

// ## Attempts and jobs

test "a flaky store only delays the answer" {
  with_store(valley, thirds, () => {
    set_peer("store", :flaky(50))
    expect run_drain("--attempts 30").exit_code == 0
    expect_model_depths(valley, thirds)
  })
}

test "Retry-After is obeyed when the error page is larger than the tile may be" {
  with_store(valley, thirds, () => {
    busy = FakeResponse {
      status: 503,
      headers: [("retry-after", "8")],
      body: "x".repeat(1_100_000),
    }

    Peers.first_replies.push(("r0c1.asc", busy))
    start = Clock.monotonic()
    expect run_drain().exit_code == 0
    expect Clock.monotonic() - start >= 8s
    expect_whole_valley()
  })
}

test "an error is treated alike whatever the size of its page" {
  set_time_limit(120s)
  with_store(valley, thirds, () => {
    (status, wait_seconds) = (each(302, 404, 429, 500, 503), each(30, 3600))
    with_no_page = outcome_of_error(status, wait_seconds, 0)
    if status is 429 | 503 { expect (with_no_page.1 >= 30) == (wait_seconds == 30) }

    largest_tile = 1_048_576 + 64 * 9
    for page_size in [largest_tile, largest_tile + 1, 17 << 20] {
      (printed, seconds) = outcome_of_error(status, wait_seconds, page_size)
      expect printed == with_no_page.0 and (seconds >= 30) == (with_no_page.1 >= 30)
    }
  })
}

test "each tile is fetched once, and as many at a time as --jobs allows" {
  with_store(valley, Tiling { rows: 1, columns: 3 }, () => {
    Peers.delay_ms = 10_000
    start = Clock.monotonic()
    expect run_drain("--jobs 3").exit_code == 0

    // The catalog takes two turns, and the nine tiles take three.
    expect 50s <= Clock.monotonic() - start < 60s
    expect Peers.requested.size == 11
  })
}
