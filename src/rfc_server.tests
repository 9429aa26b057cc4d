fn look_up_793(take replies: List<web.SendResult>) -> Document {
  var http = web.FakeHttp { replies }
  server = RfcServer { api: fetching.client("https://rfcs.example") }
  with Http = edit http { server.look_up(793) }
}

const tcp = `{"doc_id":"RFC0793","status":"INTERNET STANDARD","obsoleted_by":["RFC9293"]}`

test "an RFC has a level, and may be obsolete" {
  expect look_up_793([web.reply(200, tcp)])
    == Document { stage: :published, level: :internet_standard, obsoleted_by: [9293] }
}

test "a busy server is asked again" {
  expect look_up_793([web.reply(503), web.reply(429), web.reply(200, tcp)]).is_published()
}

test "anything but its own status leaves an RFC a blocker" {
  (status, body, problem) = each(
    (404, tcp, "the server has no status for it"),
    (500, tcp, "its status can't be fetched: "),
    (200, "<html>", "its status can't be read: "),
    (200, `{"doc_id":"RFC1","status":"HISTORIC"}`, "the server sent another document's status"),
    (200, `{"doc_id":"RFC793","status":"NOT ISSUED"}`, "its status is NOT ISSUED"),
  )
  document = look_up_793([web.reply(u16(status), body)])
  expect document.is_blocker()
  expect document.problem is some(reason) and reason.starts_with(problem)
}
