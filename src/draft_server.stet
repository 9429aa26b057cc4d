// The server of the drafts' statuses and texts.
import json { Json }
import web
import ./documents { Document, Record, Stage }
import ./fetching { Problem }
import ./maturity
import ./names { DraftName, RfcNumber }
import ./references { Illegible, Required }

pub data DraftServer { api: web.Client }

data Status is Json {
  name: DraftName,
  state: Text,
  rev: Text? = none,
  intended_std_level: Text? = none,
  replaced_by: DraftName? = none,
  rfc: RfcNumber? = none,
}

pub fn DraftServer.look_up(self, name: DraftName) -> Record {
  @follow_status(name, fetching.get_status<Status>(@api, "/status/{name}.json")) catch problem {
    :document(documents.unavailable(problem.reason))
  }
}

fn DraftServer.follow_status(self, name: DraftName, status: Status) -> Record {
  // A draft whose list was only read in part is a blocker.
  claim if succeeds and result is :document(document) and document.required.is_partial {
    document.problem is not none
  }

  // A server may answer for an old name with the status of the new one.
  if status.name != name { return :moved(:draft(status.name)) }

  state = status.state.lower_ascii()
  stage: Stage = match state[..] {
    "active" => :active
    "approved" => :approved
    "expired" => :expired
    "withdrawn" => :withdrawn
    "replaced" => return :moved(:draft(status.replaced_by else fail lacks("replaced_by")))
    "published" => return :moved(:rfc(status.rfc else fail lacks("rfc")))
    else => fail Problem { reason: "its state is {status.state}, which this program doesn't know" }
  }

  // What the status says is worth reporting even without the text.
  known = Document { stage, level: maturity.parse(status.intended_std_level else "") }
  required = @required_by(status) catch problem {
    return :document(Document { ..known, problem: problem.reason })
  }

  // The references that could be read are still followed.
  problem: Text? = if required.is_partial {
    "part of its list of references can't be read"
  } else {
    none
  }

  :document(Document { ..known, required, problem })
}

fn lacks(field: Str) -> Problem { Problem { reason: "its status has no {field}" } }

fn DraftServer.required_by(self, status: Status) -> Required {
  revision = status.rev else fail lacks("rev")
  if not names.is_revision(revision) { fail Problem { reason: "its rev isn't two digits" } }

  response = fetching.get(@api, "/text/{status.name}-{revision}.txt", "text")
  read_text(status.name, response.lossy_text(), response.maybe_truncated)
}

// An error page or half a text would seem to require nothing, and so make the draft look ready.
fn read_text(name: DraftName, text: Str, may_be_cut_off: Bool) -> Required {
  lower = text.lower_ascii()
  has_title_page =
    lower.contains(name) and (lower.contains("internet-draft") or lower.contains("internet draft"))
  if not has_title_page or text.trim_start().starts_with("<") {
    fail Problem { reason: "what the server sent isn't its plain text" }
  }

  if may_be_cut_off and not has_last_section(lower) {
    fail Problem { reason: "its text may have been cut off" }
  }

  references.required_by(text) catch Illegible(_) {
    fail Problem { reason: "its list of references can't be read" }
  }
}

// The addresses come after the references. In the table of contents, they're indented.
fn has_last_section(lower: Str) -> Bool {
  lower.contains("\nauthor's address") or lower.contains("\nauthors' addresses")
}
