// The server of the drafts' statuses and texts.
import json { Json }
import web
import ./documents { Document, Record, Stage }
import ./fetching { Problem }
import ./maturity
import ./names { DraftName, RfcNumber }
import ./outline
import ./references { Illegible, Required }

pub data DraftServer { api: web.Client }

data Status is Json {
  name: DraftName,
  state: Text,
  rev: Text? = none,
  intended_std_level: Text? = none,
  replaced_by: DraftName? = none,
  rfc: RfcNumber? = none,
}

pub fn DraftServer.look_up(self, name: DraftName) -> Record {
  @follow_status(name, fetching.get_status<Status>(@api, "/status/{name}.json")) catch problem {
    :document(documents.unavailable(problem.reason))
  }
}

fn DraftServer.follow_status(self, name: DraftName, status: Status) -> Record {
  // A draft whose list was only read in part is a blocker.
  claim if succeeds and result is :document(document) and document.required.is_partial {
    document.problem is not none
  }

  // A server may answer for an old name with the status of the new one.
  if status.name != name { return :moved(:draft(status.name)) }

  state = status.state.lower_ascii()
  stage: Stage = match state[..] {
    "active" => :active
    "approved" => :approved
    "expired" => :expired
    "withdrawn" => :withdrawn
    "replaced" => return :moved(:draft(status.replaced_by else fail lacks("replaced_by")))
    "published" => return :moved(:rfc(status.rfc else fail lacks("rfc")))
    else => fail Problem { reason: "its state is {status.state}, which this program doesn't know" }
  }

  // What the status says is worth reporting even without the text.
  known = Document { stage, level: maturity.parse(status.intended_std_level else "") }
  required = @required_by(status) catch problem {
    return :document(Document { ..known, problem: problem.reason })
  }

  // The references that could be read are still followed.
  problem: Text? = if required.is_partial {
    "part of its list of references can't be read"
  } else {
    none
  }

  :document(Document { ..known, required, problem })
}

fn lacks(field: Str) -> Problem { Problem { reason: "its status has no {field}" } }

fn DraftServer.required_by(self, status: Status) -> Required {
  revision = status.rev else fail lacks("rev")
  if not names.is_revision(revision) { fail Problem { reason: "its rev isn't two digits" } }

  response = fetching.get(@api, "/text/{status.name}-{revision}.txt", "text")
  read_text(status.name, response.lossy_text(), response.maybe_truncated)
}

// An error page or half a text would seem to require nothing, and so make the draft look ready.
fn read_text(name: DraftName, text: Str, has_no_length: Bool) -> Required {
  lower = text.lower_ascii()
  has_title_page =
    has_name(lower, name) and (lower.contains("internet-draft") or lower.contains("internet draft"))
  if not has_title_page or text.trim_start().starts_with("<") {
    fail Problem { reason: "what the server sent isn't its plain text" }
  }

  if is_cut_off(text, has_no_length) { fail Problem { reason: "its text may have been cut off" } }

  references.required_by(text) catch Illegible(_) {
    fail Problem { reason: "its list of references can't be read" }
  }
}

const other_characters = ascii_set_where(c => not names.name_characters.has(c))

// The name has to be whole, since draft-a-bis is another draft than draft-a.
fn has_name(lower: Str, name: DraftName) -> Bool {
  lower.split_in(other_characters).any(word => {
    word.starts_with(name) and (word == name or names.parse_draft(word.trim_suffix(".")) == name)
  })
}

// The addresses come after the references. A text has to reach them if it was sent with no length,
// or if its table of contents lists them.
fn is_cut_off(text: Str, has_no_length: Bool) -> Bool {
  titles = outline.content_lines(text).filter(line => line.names_addresses())
  if has_no_length {
    return not titles.any(line => line.indent == 0 and not line.is_in_contents())
  }

  // A table of contents may have no page numbers, but then its lines are indented and run together.
  not titles.is_empty()
    and titles.all(line => line.is_in_contents() or (line.indent > 0 and not line.follows_gap))
}
