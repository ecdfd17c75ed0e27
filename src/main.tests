// The command line. The other tests of the whole command are in tests/, a file to a subject.
import server/scenarios { Peers, run_command, write_file }
import ./tests/harness { FakeStore, diagonal, thirds, valley, with_folder, with_store }

with scenarios
with Peers = FakeStore {}

test "a wrong command line exits with 2" {
  with_store(valley, thirds, () => {
    write_file("out/depths/map.json", "")
    for arguments in ["", "a b --jobs 0", "a b --timeout 0s", "ftp://host out", "out/depths out"] {
      expect run_command(arguments).exit_code == 2
    }
  })
}

test "a store inside OUT is refused" {
  with_folder(diagonal, () => {
    for name, text in diagonal.files() { write_file("out/tiles/{name}", text) }
    run = run_command("out/tiles out --attempts 1")
    expect run.exit_code == 2 and run.stdout == "" and run.stderr.contains("STORE")
  })
}
