// Fetches files from the flaky store.
import backoff { Backoff }
import io
import tasks
import web

pub type Location = folder(Path) | server(web.Client)
pub data Store { location: Location, attempts: Int }

// `retry_after` is how long the store asked to be left alone.
pub data Unavailable { reason: Text, retry_after: Duration = 0s }

// The task was canceled, which says nothing about the store.
pub data Canceled {}

// A store that asks for a longer wait than this is given up on, and left for a later run.
const longest_wait = 5m

// Returns what `accept` makes of the file. It's fetched again after any failure, even of `accept`
// or a "not found", since a flaky store can be wrong in those ways too. A file of more than
// `max_bytes` is such a failure, so that the store can't fill memory.
pub fn Store.fetch<T: Owned>(
  self,
  name: Str,
  max_bytes: Int,
  accept: fn(take List<u8>) -> T fails Unavailable,
) -> T {
  var retries = Backoff.new(@attempts, first_delay: 250ms)
  loop {
    return accept(@location.read(name, max_bytes)) catch e {
      if e.retry_after <= longest_wait and retries.wait(e.retry_after) { continue }
      if tasks.is_canceled() { fail Canceled {} }
      fail e
    }
  }
}

fn Location.read(self, name: Str, max_bytes: Int) -> List<u8> {
  match self {
    :folder(folder) => io.read("{folder}/{name}", max_bytes) catch e {
      fail Unavailable { reason: e.unquoted() }
    }
    :server(client) => download(client, name, max_bytes)
  }
}

fn download(client: web.Client, name: Str, max_bytes: Int) -> List<u8> {
  // A body with no length may have broken off, which `accept` has to notice in any case. An error
  // page that's too large is cut short, so that its Retry-After isn't lost with it.
  request = web.Request { max_body: max_bytes, allow_close_delimited: true, truncate_body: true }
  read_body(client, name, request) catch reply {
    reason = own_reason(reply)
    reply.require_success(request).full_body() catch e {
      fail Unavailable { reason: reason else e.operator_message(), retry_after: e.wait() }
    }
  }
}

// Unlike `send`, `open` holds at most 16 MiB of an error page, however large the file may be.
fn read_body(client: web.Client, name: Str, request: web.Request) -> List<u8> {
  var call = client.open("/{name}", request, time_limit: client.timeout else forever)
  var body = List<u8>(), piece = List<u8>()
  while call.next(edit piece) { body.extend(piece) }
  body
}

// The library explains these failures by its own settings, which a user can't reach.
fn own_reason(reply: web.SendResult) -> Text? {
  if reply.status() is some(status) and status is 301 | 302 | 303 | 307 | 308 {
    return "the peer responded with {status}, a redirect, which isn't followed: give its address as STORE"
  }

  match reply {
    :too_large(200..=299, _) | :too_large(_, :headers) => "it's too large"
    :truncated(200..=299, :timed_out | :stalled | :out_of_time) =>
      "it didn't all arrive within --timeout"
    else => none
  }
}
