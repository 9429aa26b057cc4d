import ./drawn_drafts { Draft }
import ./names { Name }

const text = "Internet-Draft\ndraft-a-03\n\n1.  Normative References\n\n   [RFC1]\n"

fn look_up_a(status: Str, take text_reply: web.SendResult = web.reply(200, text)) -> Record {
  var http = web.FakeHttp {}
  http.by_url["https://drafts.example/status/draft-a.json"] = web.reply(200, status)
  http.by_url["https://drafts.example/text/draft-a-03.txt"] = text_reply
  server = DraftServer { api: fetching.client("https://drafts.example") }
  with Http = edit http { server.look_up("draft-a") }
}

test "a draft's references come from its current revision" {
  status = `{"name":"draft-a","state":"Active","rev":"03","intended_std_level":"Experimental"}`
  expect look_up_a(status) == :document(Document {
    stage: :active,
    level: :experimental,
    required: Required { names: [:rfc(1)] },
  })
}

test "a draft may have moved to another name, or into the series" {
  renamed = Record.moved(Name.draft("draft-b"))
  expect look_up_a(`{"name":"draft-a","state":"replaced","replaced_by":"draft-b"}`) == renamed
  expect look_up_a(`{"name":"draft-b","state":"active","rev":"00"}`) == renamed
  expect look_up_a(`{"name":"draft-a","state":"published","rfc":7}`) == :moved(:rfc(7))
}

test "a status that can't be used leaves a blocker" {
  status = each(
    `{"name":"draft-a","state":"replaced"}`,
    `{"name":"draft-a","state":"replaced","replaced_by":"../secret"}`,
    `{"name":"draft-a","state":"published"}`,
    `{"name":"draft-a","state":"published","rfc":0}`,
    `{"name":"draft-a","state":"parked","rev":"03"}`,
    `{"name":"draft-a","state":"approved"}`,
    `{"name":"draft-a","state":"approved","rev":"/.."}`,
    `{"name":"draft-a","state":"appro`,
  )
  expect look_up_a(status) is :document(document) and document.problem is not none
}

test "an approved draft whose text can't be used is a blocker" {
  reply = each(
    web.reply(404),
    web.reply(206, text),
    web.reply(200, ""),
    web.reply(200, "No such file: draft-a-03.txt"),
    web.reply(200, "<html>{text}"),
    web.reply(200, text.replace("draft-a", "draft-b")),
    web.reply(200, text.replace("[RFC1]", "1. RFC 1")),
    web.SendResult.timed_out,
  )
  expect look_up_a(`{"name":"draft-a","state":"approved","rev":"03"}`, reply) is :document(document)
    and document.stage == :approved
    and document.is_blocker()
}

test "a text with no length is trusted only if it reaches the authors' addresses" {
  expect read_text("draft-a", text, true) fails Problem { reason: "its text may have been cut off" }
  expect read_text("draft-a", "{text}\nAuthor's Address\n", true).names == [:rfc(1)]
}

test "a file that was cut short on the server isn't trusted, though its length is right" {
  contents = "Table of Contents\n\n   1.  References . . . 2\n   Author's Address . . . 3\n\n"
  expect read_text("draft-a", "{contents}{text}", false) fails Problem {
    reason: "its text may have been cut off",
  }
}

test "a whole text is trusted, however its last section is titled" {
  title = each("10.  Authors' Addresses", "Author’s Address", "Editors' Addresses")
  expect read_text("draft-a", "{text}\n{title}\n", true).names == [:rfc(1)]
}

test "the text of a draft with a longer name isn't this one's" {
  expect read_text(
    "draft-a",
    text.replace("draft-a", each("draft-ab", "draft-a-bis")),
    false,
  ) fails Problem { reason: "what the server sent isn't its plain text" }
}

// Before the end of its table of contents, a text looks like that of a draft with no references.
test "wherever a draft is cut after its contents, it's refused or has all its references" (
  draft: Draft,
  kept: u16,
  has_no_length: Bool,
) {
  whole = Draft { ..draft, has_contents: true, damaged: none }
  lines = whole.text().lines()
  last = lines.find_where(line => line.contains("Author's Address")) else panic("it has contents")
  end = last + 1 + Int(kept) % (lines.size - last)
  found = read_text("draft-tide-core", lines[..end].join("\n"), has_no_length) catch Problem(_) {
    expect end < lines.size
    return
  }

  expect found.names.map(name => "{name}") == whole.expected()
}
