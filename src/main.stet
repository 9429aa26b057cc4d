// holdup DRAFT...
//
// Says what holds up the publication of some drafts, by asking two document servers.
import cli
import client
import error
import io
import settings
import tasks
import ./catalog
import ./documents { Record }
import ./draft_server { DraftServer }
import ./fetching
import ./names { Name }
import ./plan { Plan }
import ./report
import ./rfc_server { RfcServer }

const max_calls_at_once = 8

// Follows the drafts' required references, and prints publication waves and what blocks them.
// Set DRAFTS_URL to the draft server's address, and RFCS_URL to that of the published series.
data Options {
  drafts: Drafts,  // a draft's name, such as draft-ietf-tide-core
}

type Drafts = List<Text> where it.size > 0

Options is cli.Cli { drafts as "DRAFT" }

type Servers { drafts: DraftServer, rfcs: RfcServer }

fn configured_servers() -> Servers {
  drafts_url = settings.url("DRAFTS_URL") else fail error.bad_request("DRAFTS_URL isn't set")
  rfcs_url = settings.url("RFCS_URL") else fail error.bad_request("RFCS_URL isn't set")
  Servers {
    drafts: DraftServer { api: fetching.client(drafts_url) },
    rfcs: RfcServer { api: fetching.client(rfcs_url) },
  }
}

fn Servers.look_up(self, name: Name) -> Record {
  match name {
    :draft(draft) => @drafts.look_up(draft)
    :rfc(number) => :document(@rfcs.look_up(number))
    :outside(_) => :document(documents.unavailable("it's on neither server"))
  }
}

fn main() -> u8 {
  options = cli.read<Options>("holdup") catch e { return cli.report(e) }
  var asked = List<Name>()
  for argument in options.drafts {
    name = names.parse_draft(argument)
      else return io.report(2, "holdup: {argument} isn't a draft's name")
    asked.push(:draft(name))
  }

  servers = configured_servers() catch e { return io.report(2, "holdup: {e}") }

  // The report says why a call failed, so the client needn't log it.
  known = with Http = client.new_pool(quiet: true) {
    catalog.gather(
      asked,
      batch => tasks.map(batch, max_tasks: max_calls_at_once, name => servers.look_up(name)),
    )
  }

  schedule = Plan(known)
  io.write_stdout(report.write(asked, known, schedule)) catch e {
    return io.report(3, "holdup: the report was lost: {e}")
  }

  if schedule.pending.any(each => each.document.problem is not none) { 1 } else { 0 }
}
