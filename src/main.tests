// These tests run the real main on a simulated machine, against a fake store.
import codec
import sha256
import server/scenarios {
  CommandResult, FakeResponse, PeerRequest, Peers, peer_address, read_file, run_command, set_peer,
  write_file,
}
import ./fixtures { Losses, Tiling }
import ./grid { Shape }
import ./layout { Layout }
import ./model { Recipe }

with scenarios

// ## The store

shared type FakeStore {
  files: Map<Text, Text> = Map(),
  requested: List<Text> = [],
  delay_ms: Int = 0,
}

FakeStore is Peers {
  fn respond(edit self, request: PeerRequest) -> FakeResponse {
    ["GET", name] = request.route else return FakeResponse { status: 400 }
    @requested.push(name)
    body = @files.get(name) else return FakeResponse { status: 404 }
    FakeResponse { body, delay_ms: @delay_ms }
  }
}

with Peers = FakeStore {}

type Centimeters = Decimal(2)

// The cells are 2 m wide, and the map's north-west corner is at (1000, 5000).
fn store_files(survey: [List<Int?>], tiling: Tiling) -> Map<Text, Text> {
  var files = Map<Text, Text>(), checksums = ""
  for tile in layout_of(survey, tiling).tiles() {
    var text = "ncols {tile.shape.columns}\nnrows {tile.shape.rows}\ncellsize 2\n"
    text.add("xllcorner {1000 + 2 * tile.origin.column}\n")
    text.add("yllcorner {5000 - 2 * (tile.origin.row + tile.shape.rows)}\n")
    for height in fixtures.cut(survey, tile) {
      text.add("{Centimeters.units(height else -999_900)}\n")
    }

    checksums.add("{codec.hex(sha256.sha256(text))}  {tile.name()}.asc\n")
    files["{tile.name()}.asc"] = text
  }

  files["SHA256SUMS"] = checksums
  files["map.json"] = """
    \{"rows": {survey.size}, "columns": {survey[0].size}, "cell_size": 2, "west": 1000, "north": 5000,
    "tile_rows": {tiling.rows}, "tile_columns": {tiling.columns}\}
    """
  files
}

fn layout_of(survey: [List<Int?>], tiling: Tiling) -> Layout {
  Layout {
    rows: survey.size,
    columns: survey[0].size,
    tile_shape: Shape { rows: tiling.rows, columns: tiling.columns },
  }
}

// ## Running the tool

// The western pond overflows through the middle tile, and the eastern one off its own edge.
const valley: List<List<Int?>> = [
  [90, 90, 90, 90, 50, 90, 90, 90, 90],
  [90, 10, 20, 30, 40, 90, 90, 25, 60],
  [90, 90, 90, 90, 90, 90, 90, 90, 90],
]

const thirds = Tiling { rows: 3, columns: 3 }

fn with_store(survey: [List<Int?>], tiling: Tiling, scene: fn()) {
  Peers.files = store_files(survey, tiling)
  _ = peer_address("store")
  scenarios.run(main, autostart: false, scene)
}

fn command(options: Str = "") -> Text { "{peer_address("store")} out {options}" }

fn run_drain(options: Str = "") -> CommandResult { run_command(command(options)) }

fn output(name: Str) -> Text { read_file("out/{name}") else panic("an output is missing") }

fn expect_model_depths(survey: [List<Int?>], tiling: Tiling) {
  depths = model.depths(survey)
  for tile in layout_of(survey, tiling).tiles() {
    text = output("depths/{tile.name()}.asc")
    expect text.lines()[6..].join(" ")
      == fixtures.cut(depths, tile).map(depth => "{depth else -9999}").join(" ")
  }
}

fn valley_without_middle() -> List<List<Int?>> {
  var survey = copy valley
  for edit line in survey { line[3..6].fill(none) }
  survey
}

// ## Depths

test "the depth files are the model's" (recipe: Recipe, tiling: Tiling, losses: Losses) {
  survey = fixtures.survey(recipe, tiling, losses)
  with_store(survey, tiling, () => {
    expect run_drain().exit_code == 0
    expect_model_depths(survey, tiling)
  })
}

test "a folder can be the store" {
  with_store(valley, thirds, () => {
    for name, text in store_files(valley, thirds) { write_file("tiles/{name}", text) }
    expect run_command("tiles out").exit_code == 0
    expect_model_depths(valley, thirds)
    expect output("depths/r0c1.asc").contains("xllcorner 1006.000\nyllcorner 4994.000\n")
  })
}

// ## A flaky store

test "a tile that's absent, garbled or unlisted is missing" {
  with_store(valley, thirds, () => {
    var files = store_files(valley, thirds)
    (name, good, bad) = each(("r0c1.asc", "0.50", "0.05"), ("SHA256SUMS", "r0c1", "other"))
    files[name] = (files.get(name) else panic("it's in the store")).replace(good, bad)
    if each(true, false) { files.swap_remove("r0c1.asc") }
    Peers.files = files

    expect run_drain().exit_code == 3
    expect_model_depths(valley_without_middle(), thirds)
  })
}

test "a flaky store only delays the answer" {
  with_store(valley, thirds, () => {
    set_peer("store", :flaky(50))
    expect run_drain("--attempts 30").exit_code == 0
    expect_model_depths(valley, thirds)
  })
}

test "each tile is fetched once, and as many at a time as --jobs allows" {
  with_store(valley, Tiling { rows: 1, columns: 3 }, () => {
    Peers.delay_ms = 10_000
    start = Clock.monotonic()
    expect run_drain("--jobs 3").exit_code == 0

    // The catalog takes two turns, and the nine tiles take three.
    expect 50s <= Clock.monotonic() - start < 60s
    expect Peers.requested.size == 11
  })
}

// ## Refusals

test "nothing is written without the catalog" {
  with_store(valley, thirds, () => {
    set_peer("store", :status(503))
    expect run_drain() == CommandResult {
      exit_code: 1,
      stderr: "drain: can't read the store's map.json: the peer responded with 503\n",
    }

    expect read_file("out/depths/r0c0.asc") is none
  })
}

test "a wrong command line exits with 2" {
  with_store(valley, thirds, () => {
    write_file("out/depths/map.json", "")
    for arguments in ["", "a b --jobs 0", "a b --timeout 0s", "ftp://host out", "out/depths out"] {
      expect run_command(arguments).exit_code == 2
    }
  })
}
