// A map.json or a SHA256SUMS that's absent, garbled or cut short.
import server/scenarios { CommandResult, Peers, read_file, set_peer, write_file }
import ./harness {
  FakeStore, breached_valley, checksum_line, expect_model_depths, expect_whole_valley, files_in_out,
  in_folder, list_map_checksum, move_file, output, pit, refusal_of, reply_once, run_drain,
  run_folder, store_files, stored, thirds, valley, valley_without_middle, with_folder, with_store,
}

with scenarios
with Peers = FakeStore {}

type CatalogFault = absent | empty | cut_early | cut_late | error_page | redirected

type Cuts = List<u16> where it.size <= 4
type Extra = nothing | other_file | tile_beyond

// ## Either file

test "nothing is written without the catalog" {
  with_store(valley, thirds, () => {
    set_peer("store", :status(503))
    expect run_drain() == CommandResult {
      exit_code: 1,
      stderr: "drain: can't read the store's map.json: the peer responded with 503\n",
    }

    expect read_file("out/depths/r0c0.asc") is none
  })
}

test "a run that can't get the catalog leaves earlier results as they were" {
  with_store(breached_valley(), thirds, () => {
    expect run_drain().exit_code == 0
    before = files_in_out()
    expect before.size == 12

    Peers.files = store_files(valley, thirds)
    name = each("map.json", "SHA256SUMS")
    text = stored(name)
    match each(CatalogFault.all) {
      :absent => Peers.files.swap_remove(name)
      :empty => Peers.files[name] = ""
      :cut_early => Peers.files[name] = text.first_bytes(40)
      :cut_late => Peers.files[name] = text.first_bytes(text.size - 2)
      :error_page => Peers.files[name] = "<html>Try again later</html>"
      :redirected => move_file(name, 302)
    }

    run = run_drain()
    expect run.exit_code == 1 and run.stdout == ""
    expect run.stderr.starts_with("drain: can't read the store's {name}: ")
    expect files_in_out() == before
  })
}

// ## map.json

test "a map.json that doesn't have its listed checksum is fetched again" {
  with_store(valley, thirds, () => {
    list_map_checksum()
    reply_once("map.json", stored("map.json").replace(`"columns": 9`, `"columns": 3`))
    expect run_drain().exit_code == 0
    expect output("report.txt").starts_with("Tiles: 3 (0 missing)")
    expect_whole_valley()
  })
}

test "no change to a number in a listed map.json reaches the results" {
  with_store(valley, thirds, () => {
    list_map_checksum()
    text = stored("map.json")
    at = each(0..text.size)
    if not text[at].is_digit() { return }
    changed = "{text[..at]}{each(1, 2, 6)}{text[at + 1..]}"
    if changed == text { return }

    reply_once("map.json", changed)
    expect run_drain().exit_code == 0
    expect_whole_valley()

    before = files_in_out()
    Peers.files["map.json"] = changed
    expect run_drain() == CommandResult {
      exit_code: 1,
      stderr: "drain: can't read the store's map.json: it doesn't match its checksum\n",
    }

    expect files_in_out() == before
  })
}

// ## SHA256SUMS

test "a SHA256SUMS that breaks off between lines is fetched again" {
  with_store(valley, thirds, () => {
    expect run_drain().exit_code == 0
    reply_once("SHA256SUMS", checksum_line("r0c0.asc", stored("r0c0.asc")))
    expect run_drain().exit_code == 0
    expect_whole_valley()
  })
}

test "tiles of another division don't make up for one that's cut off" {
  with_store(valley, thirds, () => {
    text = checksum_line("r9c9.asc", "") + stored("SHA256SUMS")
    Peers.files["SHA256SUMS"] = text.first_bytes(text.size - 4)
    expect run_drain() == CommandResult {
      exit_code: 1,
      stderr: "drain: can't read the store's SHA256SUMS: it's cut short\n",
    }
  })
}

test "two checksums for map.json or a tile make a failed fetch" {
  with_folder(pit, () => {
    map = in_folder("map.json")
    wrong = checksum_line(each("r0c0.asc", "./r0c0.asc", "map.json"), "")
    write_file("tiles/SHA256SUMS", checksum_line("map.json", map) + in_folder("SHA256SUMS") + wrong)
    run = run_folder()
    expect run.exit_code == 1 and run.stdout == ""
    expect run.stderr.contains("SHA256SUMS: line 3 contradicts an earlier line")
  })
}

test "if any attempt brings all of SHA256SUMS, the others make no difference" (
  cuts: Cuts,
  whole_at: u8,
  extra: Extra,
  lacks_middle: Bool,
) {
  with_store(valley, thirds, () => {
    var whole = stored("SHA256SUMS")
    match extra {
      :nothing => {}
      :other_file => whole = checksum_line("old/r9c9.asc", "") + whole
      :tile_beyond => whole = checksum_line("r9c9.asc", "") + whole
    }

    if lacks_middle {
      whole = whole.replace(checksum_line("r0c1.asc", stored("r0c1.asc")), "")
    }

    // Half the cuts are moved back to the end of a line.
    var replies = cuts.map(cut => {
      text = whole.first_bytes(Int(cut) / 2 % whole.size)
      copy if cut % 2 == 0 { text[..(text.find_last('\n') else -1) + 1] } else { text }
    })

    replies.insert(Int(whole_at) % (replies.size + 1), whole)
    for reply in replies { reply_once("SHA256SUMS", reply) }
    Peers.files.swap_remove("SHA256SUMS")

    if extra is :tile_beyond {
      expect run_drain() == refusal_of("r9c9.asc")
      return
    }

    expect run_drain().exit_code == if lacks_middle { 3 } else { 0 }
    expect_model_depths(if lacks_middle { valley_without_middle() } else { copy valley }, thirds)
  })
}
