fn fetch_good(replies: [web.SendResult]) -> List<u8> {
  store = Store {
    location: :server(web.Client { site: web.site("https://tiles.example") }),
    attempts: 3,
  }

  with Http = web.FakeHttp { replies } {
    store.fetch("a", 100, file => if file == "good".bytes {
      file
    } else {
      fail Unavailable { reason: "garbled" }
    })
  }
}

fn busy_for(seconds: Int) -> web.SendResult {
  web.reply(429, headers: [("retry-after", "{seconds}")])
}

test "an error or a garbled file is fetched again" {
  bad = each(web.reply(500), web.reply(404), web.reply(200, "go"), :timed_out)
  expect fetch_good([bad, bad, web.reply(200, "good")]) == "good".bytes
  expect fetch_good([bad, bad, bad, web.reply(200, "good")]) fails Unavailable { .. }
}

test "a busy store is left alone for as long as it asks, unless that's too long" {
  start = Clock.monotonic()
  expect fetch_good([busy_for(30), web.reply(200, "good")]) == "good".bytes
  expect Clock.monotonic() - start >= 30s
  expect fetch_good([busy_for(3600), web.reply(200, "good")]) fails Unavailable { .. }
}

fn reason_for(reply: web.SendResult) -> Text {
  _ = fetch_good([reply, reply, reply]) catch Unavailable(e) { return e.reason }
  panic("the fetch has to fail")
}

test "the reason for a redirect says what the user can do" {
  expect reason_for(web.reply(302, headers: [("location", "/moved")]))
    == "the peer responded with 302, a redirect, which isn't followed: give its address as STORE"
}

// A name from the code has an underscore in it, as in max_body.
test "no reason names a setting that's only in the code" {
  status = u16(each(200..600))
  reply = each(
    web.reply(status),
    web.reply(status, headers: [("location", "/moved")]),
    :too_large(status, :body),
    :too_large(status, :headers),
  )
  expect not reason_for(reply).contains("_")
}

test "a body that comes too slowly is put down to --timeout" {
  cause: web.Truncation = each(:timed_out, :stalled, :out_of_time)
  expect reason_for(:truncated(200, cause)) == "it didn't all arrive within --timeout"
}
