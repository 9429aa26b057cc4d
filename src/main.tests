// These tests run the real main against two fake servers, on a simulated network and clock.
import json
import ./model { Number, document_count }
import ./working_group { WorkingGroup }
import server/scenarios {
  CommandResult, FakeResponse, PeerRequest, Peers, peer_address, run_command, set_peer,
  start_command,
}

with scenarios

// ## The fake servers

// `files` has each body by its server and path. `asked` has every request, in the same form.
shared type Library { files: Map<Text, Text> = Map(), asked: List<Text> = [] }

Library is Peers {
  fn respond(edit self, request: PeerRequest) -> FakeResponse {
    expect request.route[0] == "GET"
    file = "{request.peer}/{request.route[1..].join("/")}"
    @asked.push(file)
    FakeResponse { body: @files.get(file) else return FakeResponse { status: 404 } }
  }
}

with Peers = Library {}

// `required` and `background` are words such as draft-b and RFC7.
fn add_draft(name: Str, state: Str, required: Str = "", background: Str = "") {
  status = json.object().put("name", name).put("state", state).put("rev", "02")
  Peers.files["drafts/status/{name}.json"] =
    status.put("intended_std_level", "Proposed Standard").finish()
  Peers.files["drafts/text/{name}-02.txt"] = """
    Internet-Draft
       {name}-02

    8.1.  Normative References

    {entries(required)}
    8.2.  Informative References

    {entries(background)}
    """
}

fn entries(cited: Str) -> Text {
  cited.words().map(word => "   [X]  Author, A., \"Title\", {word}, May 2026.\n").join("\n")
}

fn add_replaced(name: Str, successor: Str) {
  Peers.files["drafts/status/{name}.json"] =
    json.object().put("name", name).put("state", "replaced").put("replaced_by", successor).finish()
}

fn add_published(name: Str, number: Int) {
  Peers.files["drafts/status/{name}.json"] =
    json.object().put("name", name).put("state", "published").put("rfc", number).finish()
}

fn add_rfc(number: Int, level: Str = "PROPOSED STANDARD") {
  Peers.files["rfcs/rfc/rfc{number}.json"] =
    json.object().put("doc_id", "RFC{number}").put("status", level).finish()
}

fn with_servers(scene: fn()) {
  variables: [Str] = ["DRAFTS_URL={peer_address("drafts")}", "RFCS_URL={peer_address("rfcs")}"]
  scenarios.run(main, autostart: false, settings: variables, scene)
}

// ## Tests

test "the chair gets waves, circles and blockers" {
  add_draft("draft-a", "approved", "draft-b-01 draft-old-07 RFC7", background: "draft-gone RFC9")
  add_draft("draft-b", "approved", "draft-a-00 draft-c draft-done")
  add_draft("draft-c", "active", "draft-old")
  add_draft("draft-new", "approved")
  add_replaced("draft-old", "draft-new")
  add_published("draft-done", 7)
  add_rfc(7)
  expected = """
    Your drafts
      draft-a: approved; held up by draft-c
      draft-old, now draft-new: ready, in wave 1
      draft-done, now RFC 7: published

    Publication waves
      Wave 1
        draft-new: ready
      Wave 2
        draft-c: in progress; needs draft-new
      Wave 3
        A circle of 2, to be published together:
          draft-a: approved; held up by 1 blocker; needs draft-b, draft-new
          draft-b: approved; held up by 1 blocker; needs draft-a, draft-c

    Blockers, by the drafts that each would free
      draft-c frees 2 of the 2 that it holds up: draft-a, draft-b

    Warnings
      draft-new has no required references that could be found

    Renamed or published
      draft-done is now RFC 7
      draft-old is now draft-new

    """
  with_servers(() => {
    expect run_command("draft-a-01.txt draft-old draft-done draft-a")
      == CommandResult { stdout: expected }
  })

  // Nothing is fetched twice, and background reading isn't fetched at all.
  expect Peers.asked.size == 11 and Set.of(Peers.asked).size == 11
}

test "what can't be fetched is a blocker, and the exit code says so" {
  add_draft("draft-a", "approved", "draft-gone draft-done ISO")
  add_published("draft-done", 7)
  expected = """
    Your drafts
      draft-a: approved; held up by draft-gone, RFC 7, "Title"

    Publication waves
      Wave 1
        draft-gone: unavailable (the server has no status for it)
        RFC 7: unavailable (the server has no status for it)
        "Title": unavailable (it's on neither server)
      Wave 2
        draft-a: approved; held up by 3 blockers; needs draft-gone, RFC 7, "Title"

    Blockers, by the drafts that each would free
      draft-gone frees 0 of the 1 that it holds up
      RFC 7 frees 0 of the 1 that it holds up
      "Title" frees 0 of the 1 that it holds up

    Renamed or published
      draft-done is now RFC 7

    """
  with_servers(() => {
    expect run_command("draft-a") == CommandResult { exit_code: 1, stdout: expected }
  })
}

test "a less mature RFC is a warning and no blocker, even behind a draft's name" {
  add_draft("draft-a", "approved", "draft-done RFC7")
  add_published("draft-done", 7)
  add_rfc(7, "INFORMATIONAL")
  with_servers(() => {
    run = run_command("draft-a")
    expect run.exit_code == 0 and run.stdout.contains("draft-a: ready, in wave 1")
    expect run.stdout.count("draft-a requires RFC 7, which is less mature") == 1
  })
}

test "a draft whose list is only partly legible isn't ready, and the rest of its list counts" {
  add_draft("draft-a", "approved", "draft-b ISO")
  add_draft("draft-b", "approved")
  file = "drafts/text/draft-a-02.txt"
  Peers.files[file] =
    Peers.files[file].replace(`[X]  Author, A., "Title", ISO`, `2.  Author, A., "Title", ISO`)
  with_servers(() => {
    run = run_command("draft-a")
    expect run.exit_code == 1
    expect part(run.stdout, "Publication waves") == [
      "Wave 1",
      "  draft-b: ready",
      "Wave 2",
      "  draft-a: approved (part of its list of references can't be read); needs draft-b",
    ]
  })
}

test "a server can't write to the terminal" {
  add_draft("draft-a", "\u{1b}[2J\nready")
  with_servers(() => {
    expect run_command("draft-a").stdout.contains("its state is \u{fffd}[2J\u{fffd}ready")
  })
}

test "a wrong command line or setting fetches nothing" {
  with_servers(() => {
    expect run_command("").exit_code == 2
    expect run_command("draft-a rfc7")
      == CommandResult { exit_code: 2, stderr: "holdup: rfc7 isn't a draft's name\n" }
    expect run_command("RFCS_URL=nowhere draft-a").exit_code == 2
    expect run_command("--help").stdout.contains("DRAFTS_URL")
  })

  expect Peers.asked.is_empty()
}

// ## When a server fails

// draft-a is ready if every call works.
fn add_ready_drafts() {
  add_draft("draft-a", "approved", "draft-b draft-old RFC7")
  add_draft("draft-b", "approved", "draft-a RFC8")
  add_draft("draft-new", "approved", "RFC7")
  add_replaced("draft-old", "draft-new")
  add_rfc(7)
  add_rfc(8)
}

test "the RFCs on a server that doesn't answer are blockers" {
  add_ready_drafts()
  with_servers(() => {
    set_peer("rfcs", each(:down, :stall, :drop, :status(500), :status(503), :status(403)))
    run = run_command("draft-a")
    expect run.exit_code == 1 and run.stderr == ""
    expect run.stdout.contains("draft-a: approved; held up by RFC 7, RFC 8\n")
  })
}

test "whatever fails, the report is either whole, or says so and doesn't call the draft ready" {
  add_ready_drafts()
  with_servers(() => {
    whole = run_command("draft-a")
    expect whole.exit_code == 0 and whole.stdout.contains("draft-a: ready, in wave 2")

    set_peer(each("drafts", "rfcs"), :flaky(30))
    run = simulate(only: [], () => run_command("draft-a"))
    if run != whole {
      expect run.exit_code == 1 and run.stdout.contains("can't be fetched")
      expect not run.stdout.contains("draft-a: ready")
    }
  })
}

test "a report that nobody reads is lost, and the exit code says so" {
  with_servers(() => {
    process = start_command("draft-a")
    process.close_output()
    expect process.wait_for_exit(1m) == 3
  })
}

// ## Any working group

type Fate = approved | active | expired | missing | published

test "each verdict matches a plain model, whatever the old names and the background reading" (
  fates: [Fate; document_count],
  required: List<(Number, Number, Bool)>,
  background: List<(Number, Number)>,
) {
  all = List.filled_by(document_count, at => at)
  for at, fate in fates {
    add_replaced("draft-old{at}", "draft-d{at}")
    cited = required
      .filter(link => link.0 == at)
      .map(((_, to, is_old)) => if is_old { "draft-old{to}-00" } else { "draft-d{to}" })
    reading = background.filter(link => link.0 == at).map(link => "draft-d{link.1}")
    if fate == :published {
      add_published("draft-d{at}", at + 1)
      add_rfc(at + 1)
    } else if fate != :missing {
      add_draft("draft-d{at}", fate.name, cited.join(" "), reading.join(" "))
    }
  }

  followed = required.filter(link => fates[link.0] is not (:missing | :published))
  leads = model.closure(followed.map(link => (link.0, link.1)))
  with_servers(() => {
    run = run_command(all.map(at => "draft-d{at}").join(" "))
    expect run.exit_code == if fates.has(:missing) { 1 } else { 0 }
    for at, fate in fates {
      blockers = all.filter(
        other => other != at and leads[at][other] and fates[other] is :active | :expired | :missing
      )
      verdict = run.stdout.lines()[at + 1]
      expect (verdict.cut_text("; held up by ").1 else "")
        == blockers.map(other => "draft-d{other}").join(", ")
      expect verdict.contains(": ready") == (fate == :approved and blockers.is_empty())
      expect run.stdout.count("    draft-d{at}: ") == if fate == :published { 0 } else { 1 }
      expect not run.stdout.contains("draft-old{at}: ")
    }
  })
}

// Each draft also cites all that it doesn't require, as background reading.
fn add_working_group(group: WorkingGroup) {
  for at, fate in group.fates {
    name = "draft-d{at}"
    cited = group.required.filter(link => link.0 == at).map(link => "draft-d{link.1}-01")
    others = List.filled_by(document_count, other => "draft-d{other}-01")
    reading = others.filter(other => not cited.has(other)).join(" ")
    match fate {
      :approved => add_draft(name, "approved", cited.join(" "), reading)
      :active => add_draft(name, "active", cited.join(" "), reading)
      :expired => add_draft(name, "expired", cited.join(" "), reading)
      :withdrawn => add_draft(name, "withdrawn", cited.join(" "), reading)
      :textless => {
        add_draft(name, "approved")
        _ = Peers.files.swap_remove("drafts/text/{name}-02.txt")
      }
      :missing => {}
      :replaced(next) => add_replaced(name, "draft-d{next}")
      :published(is_on_server) => {
        add_published(name, at + 1)
        if is_on_server { add_rfc(at + 1) }
      }
    }
  }
}

// The lines under one of a report's titles.
fn part(printed: Str, title: Str) -> List<Text> {
  found = printed.split_text("\n\n").first_where(text => text.starts_with(title)) else return []
  found.lines()[1..].map(line => "{line.trim_prefix("  ")}")
}

fn expect_models_report(group: WorkingGroup) {
  add_working_group(group)
  expected = group.outcome()
  with_servers(() => {
    run = run_command(group.asked.map(at => "draft-d{at}").join(" "))
    expect run.exit_code == expected.exit_code() and run.stderr == ""
    expect part(run.stdout, "Your drafts") == expected.verdicts()
    expect part(run.stdout, "Publication waves") == expected.waves()
    expect part(run.stdout, "Blockers") == expected.ranking()
    expect part(run.stdout, "Renamed or published") == expected.renames()
  })

  expect Set.of(Peers.asked).size == Peers.asked.size
}

// Most drafts are approved unless they're changed, since that's where a wrong "ready" could hide.
test "the verdicts, waves, circles, ranking and renames match a plain model" (
  changes: [(Number, working_group.Fate); 4],
  successors: [(Number, Number)?; 3],
  required: [(Number, Number)?; 18],
  asked: [Number; 3],
) {
  var fates = [working_group.Fate.approved; document_count]
  for (at, fate) in changes { fates[at] = fate }
  for (at, next) in successors.filter_map(pair => pair) { fates[at] = :replaced(next) }
  expect_models_report(WorkingGroup {
    fates,
    required: required.filter_map(link => link),
    asked: copy asked[..],
  })
}

test "a chain of replacements can close a circle, and a loop or a lost text holds it up" {
  last: working_group.Fate = each(:textless, :replaced(5), :replaced(6), :published(false))
  expect_models_report(WorkingGroup {
    fates: [:approved, :replaced(2), :replaced(3), :approved, :replaced(6), :replaced(4), last],
    required: [(0, 1), (0, 2), (3, 0), (3, 1), (3, 5), (0, 6)],
    asked: [1, 0],
  })
}

// Generated groups seldom have this shape.
test "the blocker that frees the most is printed first, though others hold up more" {
  expect_models_report(WorkingGroup {
    fates: [:active, :missing, :expired, :approved, :approved, :approved, :approved],
    required: [(3, 0), (3, 1), (4, 3), (5, 2)],
    asked: [4, 5],
  })
}
