// The command line. The other tests of the whole command are in tests/, a file to a subject.
import server/scenarios { Peers, run_command, write_file }
import ./tests/harness { FakeStore, thirds, valley, with_store }

with scenarios
with Peers = FakeStore {}

// ## Refusals

test "a wrong command line exits with 2" {
  with_store(valley, thirds, () => {
    write_file("out/depths/map.json", "")
    for arguments in ["", "a b --jobs 0", "a b --timeout 0s", "ftp://host out", "out/depths out"] {
      expect run_command(arguments).exit_code == 2
    }
  })
}
