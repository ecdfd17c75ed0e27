// What the tests in this folder share. They run the real main on a simulated machine, against a
// fake store. A helper that only one subject needs is at the top of that subject's file.
import codec
import file_details
import io
import sha256
import server/scenarios {
  CommandResult, FakeResponse, PeerRequest, Peers, main_host, peer_address, read_file, run_command,
  write_file,
}
import ../fixtures { Tiling }
import ../grid { Shape }
import ../layout { Layout }
import ../main
import ../model { Pipe }

with scenarios

// ## Maps, and their stores' files

pub type Hundredths = Decimal(2)

// A map, and how its store divides it. Each row has its heights in meters, as a grid spells them.
pub data StoredMap {
  rows: List<Text>,
  tiling: Tiling,
  cell_size: Hundredths = 1,
  west: Hundredths = 0,
  south: Hundredths = 0,
  nodata_mark: Text? = none,
}

// The tiles, map.json, and a SHA256SUMS that lists just the tiles.
pub fn StoredMap.files(self) -> Map<Text, Text> {
  heights = @rows.map(row => row.words().map(height => copy height))
  layout = layout_of(heights, @tiling)
  north = @south + @cell_size * layout.rows

  var files = Map<Text, Text>(), checksums = ""
  for tile in layout.tiles() {
    var text = "ncols {tile.shape.columns}\nnrows {tile.shape.rows}\n"
    text.add("xllcorner {@west + @cell_size * tile.origin.column}\n")
    text.add("yllcorner {north - @cell_size * (tile.origin.row + tile.shape.rows)}\n")
    text.add("cellsize {@cell_size}\n")
    if @nodata_mark is some(mark) { text.add("NODATA_value {mark}\n") }
    for row in fixtures.cut(heights, tile).chunks(tile.shape.columns) {
      text.add("{row.join(" ")}\n")
    }

    checksums.add(checksum_line("{tile.name()}.asc", text))
    files["{tile.name()}.asc"] = text
  }

  files["SHA256SUMS"] = checksums
  files["map.json"] = """
    \{"rows": {layout.rows}, "columns": {layout.columns},
    "tile_rows": {@tiling.rows}, "tile_columns": {@tiling.columns},
    "cell_size": {plain(@cell_size)}, "west": {plain(@west)}, "north": {plain(north)}\}
    """
  files
}

fn plain(number: Hundredths) -> Text { number.text().without_trailing_zeros() }

// The store for heights in centimeters. Its cells are 2 m wide, and its north-west corner is at
// (1000, 5000).
pub fn store_files(survey: [List<Int?>], tiling: Tiling) -> Map<Text, Text> {
  rows = survey.map(row => row.map(cm => Hundredths.units(cm else -999_900).text()).join(" "))
  south = Hundredths.units(500_000 - 200 * survey.size)
  StoredMap { rows, tiling, cell_size: 2, west: 1000, south }.files()
}

pub fn layout_of<T>(map: [List<T>], tiling: Tiling) -> Layout {
  Layout {
    rows: map.size,
    columns: map[0].size,
    tile_shape: Shape { rows: tiling.rows, columns: tiling.columns },
  }
}

// A star before the name takes the place of the second space, as with sha256sum --binary.
pub fn checksum_line(name: Str, text: Str) -> Text {
  "{codec.hex(sha256.sha256(text))} {if name.starts_with("*") { "" } else { " " }}{name}\n"
}

pub fn as_on_windows(text: Str) -> Text { "\u{feff}{text.replace("\n", "\r\n")}" }

pub const thirds = Tiling { rows: 3, columns: 3 }

// The western pond overflows through the middle tile, and the eastern one off its own edge.
pub const valley: List<List<Int?>> = [
  [90, 90, 90, 90, 50, 90, 90, 90, 90],
  [90, 10, 20, 30, 40, 90, 90, 25, 60],
  [90, 90, 90, 90, 90, 90, 90, 90, 90],
]

pub fn valley_without_middle() -> List<List<Int?>> {
  var survey = copy valley
  for edit line in survey { line[3..6].fill(none) }
  survey
}

// The valley, with a lower way out of its middle tile.
pub fn breached_valley() -> List<List<Int?>> {
  var survey = copy valley
  survey[0][4] = 35
  survey
}

// One tile, whose pit holds 8 m3.
pub const pit = StoredMap {
  rows: ["9 9 9", "9 1 9", "9 9 9"],
  tiling: thirds,
  nodata_mark: "-9999",
}

// Two tiles of 3 by 2 cells, with a pond of 7 m3 across their seam.
pub const strip = StoredMap {
  rows: ["9 9 9 9", "9 1 2 5", "9 9 9 9"],
  tiling: Tiling { rows: 3, columns: 2 },
}

// Four tiles, with a pond of 9 m3 that spills from corner to corner, and off the map at r1c1.
pub const diagonal = StoredMap {
  rows: ["9 9 9 9 9", "9 1 9 9 9", "9 9 2 9 9", "9 9 9 3 9", "9 9 9 9 5"],
  tiling: thirds,
}

// Three hollows in a row, which hold 8, 7 and 2 m3.
pub const hollows = StoredMap {
  rows: ["9 9 9 9 9 9 9 9 9", "9 1 9 9 2 9 9 3 5", "9 9 9 9 9 9 9 9 9"],
  tiling: thirds,
  west: 100,
  south: 200,
}

// The pits hold 0.04, 1 and 7 m3.
pub const three_pits = StoredMap {
  rows: ["9 9 9 9 9 9 9 9 9", "9 8.96 9 9 8 9 9 2 9", "9 9 9 9 9 9 9 9 9"],
  tiling: thirds,
  west: 100,
  south: 200,
  nodata_mark: "-9999",
}

// ## A store on a server

pub shared type FakeStore {
  pub files: Map<Text, Text> = Map(),
  pub redirects: Map<Text, FakeResponse> = Map(),
  // Each is sent once, in place of the named file.
  pub first_replies: List<(Text, FakeResponse)> = [],
  pub requested: List<Text> = [],
  pub delay_ms: Int = 0,
}

pub FakeStore is Peers {
  fn respond(edit self, request: PeerRequest) -> FakeResponse {
    ["GET", name] = request.route else return FakeResponse { status: 400 }
    @requested.push(name)
    if @first_replies.find_where(reply => reply.0 == name) is some(at) {
      return @first_replies.remove(at).1
    }

    if @redirects.get(name) is some(redirect) { return redirect }
    body = @files.get(name) else return FakeResponse { status: 404 }
    FakeResponse { body, delay_ms: @delay_ms }
  }
}

with Peers = FakeStore {}

// Runs a scene whose store is a server.
pub fn with_store(survey: [List<Int?>], tiling: Tiling, scene: fn()) {
  Peers.files = store_files(survey, tiling)
  _ = peer_address("store")
  scenarios.run(main.main, autostart: false, scene)
}

pub fn command(options: Str = "") -> Text { "{peer_address("store")} out {options}" }

pub fn run_drain(options: Str = "") -> CommandResult { run_command(command(options)) }

pub fn stored(name: Str) -> Text { Peers.files.get(name) else panic("it's in the store") }

// Changes a tile in the store, and its checksum to match.
pub fn publish(name: Str, text: Str) {
  checksums =
    stored("SHA256SUMS").replace(checksum_line(name, stored(name)), checksum_line(name, text))
  Peers.files["SHA256SUMS"] = checksums
  Peers.files[name] = text
}

// Moves a file within the store, and leaves a redirect to it.
pub fn move_file(name: Str, status: Int) {
  text = stored(name)
  Peers.files["moved"] = text
  Peers.redirects[name] = FakeResponse { status, headers: [("location", "/moved")], body: text }
}

pub fn reply_once(name: Str, body: Str) { Peers.first_replies.push((name, FakeResponse { body })) }

pub fn list_map_checksum() {
  Peers.files["SHA256SUMS"] = checksum_line("map.json", stored("map.json")) + stored("SHA256SUMS")
}

// ## A store in the folder tiles/

// Runs a scene whose store is the folder tiles/.
pub fn with_folder(map: StoredMap, scene: fn()) {
  scenarios.run(main.main, autostart: false, () => {
    write_folder(map.files())
    scene()
  })
}

pub fn run_folder(options: Str = "") -> CommandResult {
  run_command("tiles out --attempts 1 {options}")
}

pub fn write_folder(files: Map<Text, Text>) {
  for name, text in files { write_file("tiles/{name}", text) }
}

pub fn in_folder(name: Str) -> Text { read_file("tiles/{name}") else panic("it's in the folder") }

// Changes a file in tiles/.
pub fn replace_in_folder(name: Str, from: Str, to: Str) {
  text = in_folder(name)
  expect text.contains(from)
  write_file("tiles/{name}", text.replace(from, to))
}

// Adds these names to the folder's SHA256SUMS.
pub fn list_in_folder(names: [Text]) {
  lines = names.map(name => checksum_line(name, ""))
  write_file("tiles/SHA256SUMS", in_folder("SHA256SUMS") + lines.join(""))
}

pub fn unlist_in_folder(name: Str) {
  replace_in_folder("SHA256SUMS", checksum_line(name, in_folder(name)), "")
}

// ## Drains

pub const drains_header = "name,kind,x,y,to_x,to_y,level_m\n"

// One joins the valley's two ponds, and the other lowers the western one from the middle tile.
pub const long_culvert = Pipe { ends: [(1, 1), (1, 7)], level: none }
pub const pump = Pipe { ends: [(1, 4)], level: 45 }

// Each pipe is named by its position, and ends in the middle of cells of `store_files`.
pub fn write_pipes(pipes: [Pipe]) {
  var text = copy drains_header
  for number, pipe in pipes {
    points = pipe.ends.map(((row, column)) => "{1001 + 2 * column},{4999 - 2 * row}").join(",")
    level = pipe.level.map(cm => Hundredths.units(cm).text()) else ""
    place = if pipe.ends.size == 1 { "outlet,{points},," } else { "culvert,{points}" }
    text.add("{number},{place},{level}\n")
  }

  write_file("drains.csv", text)
}

pub fn run_with_pipes(pipes: [Pipe]) -> CommandResult {
  write_pipes(pipes)
  run_drain("--attempts 1 --drains drains.csv")
}

// ## The machine's files

pub fn output(name: Str) -> Text { read_file("out/{name}") else panic("an output is missing") }

pub fn files_in_out() -> List<(Text, List<u8>)> { files_in("out") }

pub fn files_in(folder: Str) -> List<(Text, List<u8>)> {
  main_host()
    .edit_disk(disk => disk.files.map((path, contents) => (copy path, copy contents)))
    .filter(file => file.0.starts_with("{folder}/"))
}

pub fn move(from: Path, to: Path) { main_host().run_function(() => io.rename(from, to)) }

pub fn remove_all(path: Path) { main_host().run_function(() => io.remove_tree(path)) }

pub fn link(target: Path, at: Path) {
  remove_all(at)
  main_host().run_function(() => file_details.make_symlink(target, at))
}

// ## What a run should leave

pub fn expect_depths(depths: [List<Int?>], tiling: Tiling) {
  for tile in layout_of(depths, tiling).tiles() {
    text = output("depths/{tile.name()}.asc")
    expect text.lines()[6..].join(" ")
      == fixtures.cut(depths, tile).map(depth => "{depth else -9999}").join(" ")
  }
}

pub fn expect_model_depths(survey: [List<Int?>], tiling: Tiling) {
  expect_depths(model.depths(survey), tiling)
}

pub fn expect_whole_valley() {
  expect_model_depths(valley, thirds)
  expect output("ponds.csv").lines()[1..]
    == ["1,7,1015,4997,yes,0.60,0.60,35,4,1.4", "1,1,1003,4997,yes,0.50,0.50,40,16,4"]
  expect output("uncertain.csv").lines().size == 1
  expect output("report.txt").starts_with("Tiles: 3 (0 missing)\nPonds: 2 (0 uncertain)\n")
}

// Expects the whole report of a run that's certain of everything. The last two are the report's
// lines for --min-volume and --drains, without their headings.
pub fn expect_certain_report(
  run: CommandResult,
  tiles: Int,
  ponds: Int,
  water_m3: Str,
  too_small: Str? = none,
  drains: Str? = none,
) {
  var report = "Tiles: {tiles} (0 missing)\nPonds: {ponds} (0 uncertain)\nWater: {water_m3} m3\n"
  if too_small is some(line) { report.add("Too small to list: {line}\n") }
  report.add("Uncertain area: 0 m2\n")
  if drains is some(line) { report.add("Drains: {line}\n") }
  expect run.exit_code == 0 and run.stdout == report
}

// How a run ends if this tile is beyond the map.
pub fn refusal_of(name: Str) -> CommandResult {
  advice = "enlarge map.json, or take the tile out of SHA256SUMS"
  CommandResult {
    exit_code: 1,
    stderr: "drain: SHA256SUMS lists {name}, which is beyond the map: {advice}\n",
  }
}
