// The text of ponds.csv, uncertain.csv, drain_report.csv and report.txt. Only a drain's name can
// need quoting.
import csv
import ./ascii_grid { RoundedMeters }
import ./drain_state { Verdict }
import ./grid { Level, above_all }
import ./min_volume { MinVolume }
import ./out_names { ResultFile }
import ./region { Region }
import ./survey { Survey }

pub table Table | file: ResultFile | header: Str {
  ponds         | :ponds           | "row,column,x,y,certain,level_m,max_level_m,depth_cm,area_m2,volume_m3"
  uncertain     | :uncertain       | "west,south,east,north,area_m2,unknown_m2,min_volume_m3,max_volume_m3,tiles"
}

// The small ponds are those left out of the list. They're counted among all the ponds too.
pub data Totals {
  ponds: Int = 0,
  uncertain_ponds: Int = 0,
  least_water: i128 = 0,
  small_ponds: Int = 0,
  small_water: i128 = 0,
  uncertain_cells: Int = 0,
}

pub fn Totals.add(edit self, other: Totals) {
  @ponds += other.ponds
  @uncertain_ponds += other.uncertain_ponds
  @least_water += other.least_water
  @small_ponds += other.small_ponds
  @small_water += other.small_water
  @uncertain_cells += other.uncertain_cells
}

// Some lines of each table, and what they add up to. The whole tables may not fit in memory.
pub data Listing { pond_lines: Text = "", uncertain_lines: Text = "", totals: Totals = Totals {} }

pub fn Listing.lines(self, table: Table) -> Str {
  match table {
    :ponds => @pond_lines
    :uncertain => @uncertain_lines
  }
}

// Both sides are in cubic millimeters.
spec fn holds_less(survey: Survey, pond: Region, minimum: MinVolume) -> Bool {
  survey.cell_size.units * survey.cell_size.units * pond.least_water * 10
    < minimum.liters * 1_000_000
}

pub fn Listing.add_pond(edit self, survey: Survey, minimum: MinVolume?, pond: Region) {
  spec before = old @totals
  spec is_small = minimum is some(limit) and pond.is_certain() and holds_less(survey, pond, limit)

  // The totals count every pond, whatever the minimum.
  claim @totals.ponds == before.ponds + 1
  claim @totals.least_water == before.least_water + pond.least_water

  // It either gets its line, or is counted as small with all its water, and never both.
  claim @pond_lines
    == if is_small { old @pond_lines } else { old @pond_lines + pond_line(survey, pond) }
  claim @totals.small_ponds == before.small_ponds + Int(is_small)
  claim @totals.small_water == before.small_water + if is_small { pond.least_water } else { 0 }

  // A pond that could rise, or go on over unknown ground, is never hidden.
  claim if pond.lowest_level < pond.highest_level or not pond.gaps.is_empty() {
    @pond_lines.size > (old @pond_lines).size
  }

  @totals.ponds += 1
  @totals.uncertain_ponds += Int(not pond.is_certain())
  @totals.least_water += pond.least_water

  if minimum is some(limit) and is_too_small(survey, limit, pond) {
    @totals.small_ponds += 1
    @totals.small_water += pond.least_water
  } else {
    @pond_lines.add(pond_line(survey, pond))
  }
}

// An uncertain pond may hold far more than the water that it's sure of.
fn is_too_small(survey: Survey, minimum: MinVolume, pond: Region) -> Bool {
  pond.is_certain() and cell_area(survey) * pond.least_water < minimum.liters * units_per_liter
}

fn pond_line(survey: Survey, pond: Region) -> Text {
  (x, y) = survey.center(pond.first)
  csv_line([
    "{pond.first.row}",
    "{pond.first.column}",
    plain(x),
    plain(y),
    if pond.is_certain() { "yes" } else { "no" },
    level_text(pond.lowest_level),
    level_text(pond.highest_level),
    "{pond.greatest_depth}",
    area(survey, pond.known_cells),
    volume(survey, pond.least_water),
  ])
}

pub fn Listing.add_uncertain_area(edit self, survey: Survey, region: Region) {
  cells = region.known_cells + region.unknown_cells
  @totals.uncertain_cells += cells

  @uncertain_lines.add(csv_line([
    plain(survey.west_edge(region.north_west.column)),
    plain(survey.north_edge(region.south_east.row + 1)),
    plain(survey.west_edge(region.south_east.column + 1)),
    plain(survey.north_edge(region.north_west.row)),
    area(survey, cells),
    area(survey, region.unknown_cells),
    volume(survey, region.least_water),
    region.most_water.map(water => volume(survey, water)) else "",
    region.gaps.map(number => survey.layout().tile(number).name()).join(" "),
  ]))
}

fn csv_line(cells: [Text]) -> Text { cells.join(",") + "\n" }

pub data MissingTile { name: Text, reason: Text }

pub data JudgedDrain { name: Text, verdict: Verdict }

pub fn drain_table(drains: [JudgedDrain]) -> Text {
  var text = "name,sill_m,state\n"
  for drain in drains {
    sill = drain.verdict.sill.map(level => level_text(level)) else ""
    csv.add_exact_row(edit text, [drain.name, sill, drain.verdict.state.name], ',', :lf)
  }

  text
}

// `drains` is none if the run wasn't given a file of them.
pub data Report {
  survey: Survey,
  totals: Totals,
  has_min_volume: Bool,
  drains: List<JudgedDrain>? = none,
  missing_tiles: List<MissingTile>,
}

pub fn Report.text(self) -> Text {
  at_least = if @totals.uncertain_cells > 0 { "at least " } else { "" }
  var text = """
    Tiles: {@survey.layout().tile_count()} ({@missing_tiles.size} missing)
    Ponds: {@totals.ponds} ({@totals.uncertain_ponds} uncertain)
    Water: {at_least}{volume(@survey, @totals.least_water)} m3

    """
  if @has_min_volume {
    small_volume = volume(@survey, @totals.small_water)
    text.add("Too small to list: {@totals.small_ponds} ({small_volume} m3)\n")
  }

  text.add("Uncertain area: {area(@survey, @totals.uncertain_cells)} m2\n")
  if @drains is some(drains) {
    drowned = drains.count(drain => drain.verdict.state is :drowned)
    uncertain = drains.count(drain => drain.verdict.state is :uncertain)
    text.add("Drains: {drains.size} ({drowned} drowned, {uncertain} uncertain)\n")
  }

  for tile in @missing_tiles { text.add("Missing {tile.name}: {tile.reason}\n") }
  text
}

// Areas and volumes are exact, so that they add up. A cell's size is in millimeters, and water is
// in centimeters.
fn area(survey: Survey, cells: Int) -> Text { decimal_text(cell_area(survey) * cells, 6) }

fn volume(survey: Survey, water: i128) -> Text { decimal_text(cell_area(survey) * water, 8) }

fn cell_area(survey: Survey) -> i128 { i128(survey.cell_size.units) * survey.cell_size.units }

// A cell's area times its water is in units of a square millimeter by a centimeter.
const units_per_liter = 100_000

// These amounts can be too large for a Decimal.
fn decimal_text(units: i128, places: Int) -> Text {
  require units >= 0

  one = Int(10).pow(places)
  "{units / one}.{Int(units % one).zero_pad(places)}".without_trailing_zeros()
}

fn level_text(level: Level) -> Text {
  if level == above_all { "" } else { RoundedMeters.units(level).text() }
}

fn plain<D: Decimal>(number: D) -> Text { number.text().without_trailing_zeros() }

test "areas and volumes are exact at both extremes" {
  fine = Survey {
    rows: 1,
    columns: 1,
    tile_rows: 1,
    tile_columns: 1,
    cell_size: 0.001,
    west: 0,
    north: 0,
  }

  expect area(fine, 1) == "0.000001" and volume(fine, 1) == "0.00000001"

  // This is the largest map, under 200 km of water.
  cells = Int(10).pow(18)
  expect volume(Survey { ..fine, cell_size: 1000 }, i128(cells) * 20_000_000) == "2{"0".repeat(29)}"
}
