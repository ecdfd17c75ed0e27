// Fetches files from the flaky store.
import backoff { Backoff }
import io
import tasks
import web

pub type Location = folder(Path) | server(web.Client)
pub data Store { location: Location, attempts: Int }

// `retry_after` is how long the store asked to be left alone.
pub data Unavailable { reason: Text, retry_after: Duration = 0s }

// The task was canceled, which says nothing about the store.
pub data Canceled {}

// A store that asks for a longer wait than this is given up on, and left for a later run.
const longest_wait = 5m

// Returns what `accept` makes of the file. It's fetched again after any failure, even of `accept`
// or a "not found", since a flaky store can be wrong in those ways too. A file of more than
// `max_bytes` is such a failure, so that the store can't fill memory.
pub fn Store.fetch<T: Owned>(
  self,
  name: Str,
  max_bytes: Int,
  accept: fn(take List<u8>) -> T fails Unavailable,
) -> T {
  var retries = Backoff.new(@attempts, first_delay: 250ms)
  loop {
    return accept(@location.read(name, max_bytes)) catch e {
      if e.retry_after <= longest_wait and retries.wait(e.retry_after) { continue }
      if tasks.is_canceled() { fail Canceled {} }
      fail e
    }
  }
}

fn Location.read(self, name: Str, max_bytes: Int) -> List<u8> {
  match self {
    :folder(folder) => io.read("{folder}/{name}", max_bytes) catch e {
      fail Unavailable { reason: e.unquoted() }
    }
    :server(client) => download(client, name, max_bytes) catch e {
      fail Unavailable { reason: e.operator_message(), retry_after: e.wait() }
    }
  }
}

fn download(client: web.Client, name: Str, max_bytes: Int) -> List<u8> {
  client.request("/{name}", web.Request { max_body: max_bytes }).full_body()
}
