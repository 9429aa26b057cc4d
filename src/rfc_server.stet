// The server of the published series.
import json { Json }
import web
import ./documents { Document }
import ./fetching { Problem }
import ./maturity
import ./names { RfcNumber }

pub data RfcServer { api: web.Client }

data Status is Json { doc_id: Text, status: Text, obsoleted_by: List<Text> = [] }

// An RFC's text isn't fetched, since what it requires can't hold anything up any more.
pub fn RfcServer.look_up(self, number: RfcNumber) -> Document {
  read_status(number, fetching.get_status<Status>(@api, "/rfc/rfc{number}.json")) catch problem {
    documents.unavailable(problem.reason)
  }
}

fn read_status(number: RfcNumber, status: Status) -> Document {
  if names.parse_rfc(status.doc_id) != number {
    fail Problem { reason: "the server sent another document's status" }
  }

  // A number that was never used has the status NOT ISSUED.
  level = maturity.parse(status.status)
    else fail Problem { reason: "its status is {status.status}" }
  obsoleted_by = status.obsoleted_by.filter_map(name => names.parse_rfc(name.trim()))
  Document { stage: :published, level, obsoleted_by }
}
