// These tests run the real main against two fake servers, on a simulated network and clock.
import json
import server/scenarios {
  CommandResult, FakeResponse, PeerRequest, Peers, peer_address, run_command,
}

with scenarios

// ## The fake servers

// `files` has each body by its server and path. `asked` has every request, in the same form.
shared type Library { files: Map<Text, Text> = Map(), asked: List<Text> = [] }

Library is Peers {
  fn respond(edit self, request: PeerRequest) -> FakeResponse {
    expect request.route[0] == "GET"
    file = "{request.peer}/{request.route[1..].join("/")}"
    @asked.push(file)
    FakeResponse { body: @files.get(file) else return FakeResponse { status: 404 } }
  }
}

with Peers = Library {}

// `required` and `background` are words such as draft-b and RFC7.
fn add_draft(name: Str, state: Str, required: Str = "", background: Str = "") {
  status = json.object().put("name", name).put("state", state).put("rev", "02")
  Peers.files["drafts/status/{name}.json"] =
    status.put("intended_std_level", "Proposed Standard").finish()
  Peers.files["drafts/text/{name}-02.txt"] = """
    Internet-Draft
       {name}-02

    8.1.  Normative References

    {entries(required)}
    8.2.  Informative References

    {entries(background)}
    """
}

fn entries(cited: Str) -> Text {
  cited.words().map(word => "   [X]  Author, A., \"Title\", {word}, May 2026.\n").join("\n")
}

fn add_replaced(name: Str, successor: Str) {
  Peers.files["drafts/status/{name}.json"] =
    json.object().put("name", name).put("state", "replaced").put("replaced_by", successor).finish()
}

fn add_published(name: Str, number: Int) {
  Peers.files["drafts/status/{name}.json"] =
    json.object().put("name", name).put("state", "published").put("rfc", number).finish()
}

fn add_rfc(number: Int, level: Str = "PROPOSED STANDARD") {
  Peers.files["rfcs/rfc/rfc{number}.json"] =
    json.object().put("doc_id", "RFC{number}").put("status", level).finish()
}

fn with_servers(scene: fn()) {
  variables: [Str] = ["DRAFTS_URL={peer_address("drafts")}", "RFCS_URL={peer_address("rfcs")}"]
  scenarios.run(main, autostart: false, settings: variables, scene)
}

// ## Tests

test "the chair gets waves, circles and blockers" {
  add_draft("draft-a", "approved", "draft-b-01 draft-old-07 RFC7", background: "draft-gone RFC9")
  add_draft("draft-b", "approved", "draft-a-00 draft-c draft-done")
  add_draft("draft-c", "active", "draft-old")
  add_draft("draft-new", "approved")
  add_replaced("draft-old", "draft-new")
  add_published("draft-done", 7)
  add_rfc(7)
  expected = """
    Your drafts
      draft-a: approved; held up by draft-c
      draft-old, now draft-new: ready, in wave 1
      draft-done, now RFC 7: published

    Publication waves
      Wave 1
        draft-new: ready
      Wave 2
        draft-c: in progress; needs draft-new
      Wave 3
        A circle of 2, to be published together:
          draft-a: approved; held up by 1 blocker; needs draft-b, draft-new
          draft-b: approved; held up by 1 blocker; needs draft-a, draft-c

    Blockers, by the drafts that each would free
      draft-c frees 2 of the 2 that it holds up: draft-a, draft-b

    Warnings
      draft-new has no required references that could be found

    Renamed or published
      draft-done is now RFC 7
      draft-old is now draft-new

    """
  with_servers(() => {
    expect run_command("draft-a-01.txt draft-old draft-done draft-a")
      == CommandResult { stdout: expected }
  })

  // Nothing is fetched twice, and background reading isn't fetched at all.
  expect Peers.asked.size == 11 and Set.of(Peers.asked).size == 11
}

test "what can't be fetched is a blocker, and the exit code says so" {
  add_draft("draft-a", "approved", "draft-gone draft-done ISO")
  add_published("draft-done", 7)
  expected = """
    Your drafts
      draft-a: approved; held up by draft-gone, RFC 7, "Title"

    Publication waves
      Wave 1
        draft-gone: unavailable (the server has no status for it)
        RFC 7: unavailable (the server has no status for it)
        "Title": unavailable (it's on neither server)
      Wave 2
        draft-a: approved; held up by 3 blockers; needs draft-gone, RFC 7, "Title"

    Blockers, by the drafts that each would free
      draft-gone frees 0 of the 1 that it holds up
      RFC 7 frees 0 of the 1 that it holds up
      "Title" frees 0 of the 1 that it holds up

    Renamed or published
      draft-done is now RFC 7

    """
  with_servers(() => {
    expect run_command("draft-a") == CommandResult { exit_code: 1, stdout: expected }
  })
}

test "a less mature RFC is a warning and no blocker, even behind a draft's name" {
  add_draft("draft-a", "approved", "draft-done RFC7")
  add_published("draft-done", 7)
  add_rfc(7, "INFORMATIONAL")
  with_servers(() => {
    run = run_command("draft-a")
    expect run.exit_code == 0 and run.stdout.contains("draft-a: ready, in wave 1")
    expect run.stdout.count("draft-a requires RFC 7, which is less mature") == 1
  })
}

test "a server can't write to the terminal" {
  add_draft("draft-a", "\u{1b}[2J\nready")
  with_servers(() => {
    expect run_command("draft-a").stdout.contains("its state is \u{fffd}[2J\u{fffd}ready")
  })
}

test "a wrong command line or setting fetches nothing" {
  with_servers(() => {
    expect run_command("").exit_code == 2
    expect run_command("draft-a rfc7")
      == CommandResult { exit_code: 2, stderr: "holdup: rfc7 isn't a draft's name\n" }
    expect run_command("RFCS_URL=nowhere draft-a").exit_code == 2
    expect run_command("--help").stdout.contains("DRAFTS_URL")
  })

  expect Peers.asked.is_empty()
}
