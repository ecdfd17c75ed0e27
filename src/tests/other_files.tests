// Other files that SHA256SUMS lists don't change the answer.
import codec
import sha256
import server/scenarios { CommandResult, Peers, run_command, write_file }
import ./harness {
  FakeStore, checksum_line, diagonal, expect_certain_report, expect_model_depths, files_in,
  in_folder, list_in_folder, pit, replace_in_folder, reply_once, run_drain, run_folder, store_files,
  stored, strip, thirds, unlist_in_folder, valley, valley_without_middle, with_folder, with_store,
  write_folder,
}

with scenarios
with Peers = FakeStore {}

// The name is a stem between any bytes, so that it's often much like a tile's or map.json's.
data OtherFile { before: Affix, stem: u8, after: Affix, is_binary: Bool, place: u8 }
type Affix = List<u8> where it.size <= 3
type OtherFiles = List<OtherFile> where it.size <= 6

const stems: List<Text> = ["", "notes.txt", "map.json", "r0c0.asc", "r0c1.asc", "r9c9.asc"]

// Returns none if it's empty, or is the name of map.json or of a tile after all.
fn OtherFile.name(self) -> List<u8>? {
  name = concat([@before, stems[@stem % stems.size], @after])
  is_taken = stems[2..].any(stem => stem.bytes == (name.strip_prefix("./") else name))
  if name.is_empty() or is_taken { none } else { name }
}

// This is what sha256sum prints, escapes and all.
fn printed_line(name: [u8], contents: Str, is_binary: Bool) -> List<u8> {
  escaped = name.replace("\\", "\\\\").replace("\n", "\\n").replace("\r", "\\r")
  (flag, mode) = (if escaped == name { "" } else { "\\" }, if is_binary { "*" } else { " " })
  concat(["{flag}{codec.hex(sha256.sha256(contents))} {mode}", escaped, "\n"])
}

fn run_with_checksums(lines: [List<u8>], out: Str) -> (CommandResult, List<List<u8>>) {
  write_file("tiles/SHA256SUMS", lines.flatten())
  (run_command("tiles {out} --attempts 1"), files_in(out).sorted().map(file => copy file.1))
}

// Each of the others is listed twice, with different checksums.
fn expect_no_change_by(others: [(List<u8>, Bool, Int)], lists_middle: Bool) {
  with_store(valley, thirds, () => {
    write_folder(store_files(valley, thirds))
    var lines = stored("SHA256SUMS").lines().map(line => concat([line, "\n"]))
    if not lists_middle { lines.remove(1) }
    without = run_with_checksums(lines, "without")
    expect without.0.exit_code == if lists_middle { 0 } else { 3 }

    for (name, is_binary, place) in others {
      lines.insert(place % (lines.size + 1), printed_line(name, "old", is_binary))
      lines.push(printed_line(name, "new", is_binary))
    }

    expect run_with_checksums(lines, "with") == without
  })
}

test "other names in SHA256SUMS are ignored, and so are files that it doesn't list" {
  with_folder(strip, () => {
    replace_in_folder("map.json", `"columns": 4`, `"columns": 2`)
    unlist_in_folder("r0c1.asc")
    list_in_folder(["old/r0c1.asc", "r0c1.prj", "r0c1.asc.bak"])
    run = run_folder()
    expect_certain_report(run, tiles: 1, ponds: 0, water_m3: "0")
  })
}

test "other files may have backslashes, line breaks or Latin-1 in their names, or be listed twice" {
  with_folder(pit, () => {
    (ones, twos) = ("01".repeat(32), "02".repeat(32))
    others = each(
      concat(["\\{ones}  docs\\\\notes.txt\n\\{ones}  a\\nb.txt\n"]),
      concat(["{ones}  H", [0xf6], "he.txt\n{twos}  H", [0xfc], "he.txt\n"]),
      concat(["{ones}  notes.txt\n{twos}  notes.txt\n"]),
    )
    write_file("tiles/SHA256SUMS", concat([others, in_folder("SHA256SUMS")]))
    run = run_folder()
    expect_certain_report(run, tiles: 1, ponds: 1, water_m3: "8")
  })
}

test "other files never change the answer, whatever bytes their names have" (
  files: OtherFiles,
  lists_middle: Bool,
) {
  others = files.filter_map(file => (try file.name(), file.is_binary, Int(file.place)))
  expect_no_change_by(others, lists_middle)
}

// Generated names are seldom this close.
test "a name that's nearly a tile's or map.json's doesn't change the answer" {
  stem = stems[each(2..stems.size)]
  name: Text = each(
    " {stem}",
    "{stem} ",
    "{stem}\t",
    "{stem}\r",
    "*{stem}",
    "\\{stem}",
    "a\n{stem}",
    "r00c01.asc",
  )
  expect_no_change_by([(name.into_bytes(), each(true, false), 0)], lists_middle: each(true, false))
}

test "other files don't make a copy of SHA256SUMS with fewer tiles the longest" {
  with_store(valley, thirds, () => {
    (west, east) = (stored("SHA256SUMS").lines()[0], stored("SHA256SUMS").lines()[2])
    others =
      each(["a.txt", "b.txt"], ["r00c1.asc", "r0c01.asc"]).map(name => checksum_line(name, ""))
    reply_once("SHA256SUMS", "{west}\n{east}\n")
    reply_once("SHA256SUMS", "{others.join("")}{west}\n")
    expect run_drain("--attempts 2").exit_code == 3
    expect_model_depths(valley_without_middle(), thirds)
  })
}

test "a list that lacks a tile and its last line ending is used if it ends in .asc" {
  with_folder(diagonal, () => {
    unlist_in_folder("r1c1.asc")
    padded = checksum_line("r01c01.asc", in_folder("r1c1.asc")) + checksum_line("r01c01.asc", "")
    last: Text = each("", checksum_line("mosaic.asc", ""))
    write_file("tiles/SHA256SUMS", (padded + in_folder("SHA256SUMS") + last).trim_suffix("\n"))
    run = run_folder()
    expect run.exit_code == 3
    expect run.stdout.lines() == [
      "Tiles: 4 (1 missing)",
      "Ponds: 1 (1 uncertain)",
      "Water: at least 1 m3",
      "Uncertain area: 6 m2",
      "Missing r1c1: it isn't in SHA256SUMS",
    ]
  })
}

test "a list that lacks a tile and its last line ending is cut short if it ends in another name" {
  with_folder(diagonal, () => {
    unlist_in_folder("r1c1.asc")
    list_in_folder(["notes.txt"])
    replace_in_folder("SHA256SUMS", "notes.txt\n", "notes.txt")
    expect run_folder() == CommandResult {
      exit_code: 1,
      stderr: "drain: can't read the store's SHA256SUMS: it's cut short\n",
    }
  })
}
