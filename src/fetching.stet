// How either server is asked for a file.
import json { Json }
import web

// Why a document's status or text can't be had, in words for the report.
pub data Problem { reason: Text }

// Reading changes nothing, so a call that fails can be made again.
pub fn client(url: Url) -> web.Client {
  web.Client { site: web.site(url), timeout: 20s, retry: web.Retry { max_attempts: 3 } }
}

// `what` is a word for the file, such as "status".
pub fn get(api: web.Client, path: Url, what: Str) -> web.Response {
  match take api.send(path, web.Request { max_redirects: 5, decompress: true }) {
    :response(response) if response.status == 200 => response
    :response(response) if response.status is 404 | 410 => fail Problem {
      reason: "the server has no {what} for it",
    }
    other => fail Problem { reason: "its {what} can't be fetched: {other.describe()}" }
  }
}

pub fn get_status<T: Json + Owned>(api: web.Client, path: Url) -> T {
  response = get(api, path, "status")
  json.decode<T>(response.body) catch e { fail Problem { reason: "its status can't be read: {e}" } }
}
