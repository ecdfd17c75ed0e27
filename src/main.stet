// drain STORE OUT [--drains FILE] [--min-volume M3] [--jobs N] [--attempts N] [--timeout TIME]
import cli
import client
import io
import settings
import system
import web
import ./catalog { BeyondMap, Catalog }
import ./design { Design }
import ./drain_file { BadLine }
import ./min_volume { MinVolume }
import ./out_folder { Destination, InUse, Lost, OutFolder }
import ./overwrite_guard
import ./run { Run }
import ./store { Canceled, Location, Store, Unavailable }
import ./survey { Survey }
import ./workspace { Workspace }

const exit_failed: u8 = 1
const exit_tiles_missing: u8 = 3

// Finds where water would pond across a tiled height map.
data Options {
  store: cli.Setting,      // the folder or URL that has map.json, SHA256SUMS and the tiles
  out: cli.File,           // the folder for the results; give the same one again to resume
  drains: cli.File?,       // a CSV file of outlets and culverts
  min_volume: MinVolume?,  // leave out of ponds.csv the ponds that hold fewer cubic meters
  jobs: Count = 8,         // work on this many tiles at once
  attempts: Count = 5,     // try this many times to fetch each file
  timeout: Timeout = 60s,  // give a server this long for each attempt
}

type Count = Int where it >= 1
type Timeout = Duration where it > 0s, "must be more than 0s"

Options is cli.Cli {
  store as "STORE"
  out as "OUT"
  drains as "--drains FILE"
  min_volume as "--min-volume M3"
  jobs as "-j --jobs"
}

fn locate_store(options: Options) -> Location {
  setting = options.store.setting()
  if options.store.text().contains("://") {
    url = settings.parse_url(setting)
      else fail cli.invalid("drain", "STORE isn't an http or https URL")
    site = web.site(url) catch e { fail cli.invalid("drain", "STORE: {e}") }
    return :server(web.Client { site, timeout: options.timeout })
  }

  if io.is_within("{setting}", options.out.path()) {
    fail cli.invalid("drain", "STORE is inside OUT, where its tiles could be overwritten")
  }

  :folder("{setting}")
}

fn read_design(file: Path?, survey: Survey) -> Design {
  claim if succeeds and file is not none { drain_file.read_drains returned _ }

  path = file else return Design.of(survey.layout(), [])
  Design.of(survey.layout(), drain_file.read_drains(io.read(path), survey))
}

fn run_command_line() -> u8 {
  // Without the catalog, OUT isn't created or changed.
  claim before OutFolder.open(_) { Catalog.fetch returned _ }

  // Nor is it if there's a file of drains that can't be read, or is bad.
  claim before OutFolder.open(_) { read_design returned _ }

  options = cli.read<Options>("drain")
  destination = Destination.find(options.out.path())
  drains = options.drains?.path()
  if drains is some(file) and overwrite_guard.would_overwrite(destination, file) {
    fail cli.invalid("drain", "--drains is among OUT's results or work, which a run overwrites")
  }

  store = Store { location: locate_store(options), attempts: options.attempts }
  catalog = Catalog.fetch(store)
  design = read_design(drains, catalog.survey)
  report = Run {
    store,
    catalog,
    design,
    reports_drains: drains is not none,
    min_volume: options.min_volume,
    workspace: Workspace { out: OutFolder.open(destination) },
    jobs: options.jobs,
  }.execute() catch io.Error(e) {
    if Lost.from_error(e) is some(lost) { fail lost }
    fail e
  }

  io.write_stdout(report.text())
  if report.missing_tiles.is_empty() { 0 } else { exit_tiles_missing }
}

fn main() -> u8 {
  // A failed attempt is only worth a message if it's the last one.
  with Http = client.new_pool(quiet: true) {
    run_command_line() catch failure {
      match failure {
        cli.Error(e) => cli.report(e)
        Unavailable(e) => report_failure("can't read the store's {e.reason}")
        BeyondMap(e) => {
          advice = "enlarge map.json, or take the tile out of SHA256SUMS"
          report_failure("SHA256SUMS lists {e.file_name}, which is beyond the map: {advice}")
        }
        BadLine(e) => report_failure("--drains: line {e.line}: {e.reason}")
        InUse(_) => report_failure("another run is using OUT")
        Lost(:replaced) =>
          report_failure("OUT was removed, moved or repointed, or another run filled it")
        Lost(:removed(cause)) =>
          report_failure("OUT, or a part of it, was removed or changed: {cause.unquoted()}")
        Canceled(_) => report_failure("the run was canceled")
        io.Error(e) => report_failure(e.unquoted())
      }
    }
  }
}

fn report_failure(message: Str) -> u8 {
  io.report(exit_failed, "drain: {system.unquoted_line(message)}")
}
