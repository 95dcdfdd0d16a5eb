// Reads what callers send into the program's own types, and words the errors that they get.
import error
import json
import server/http
import ./policy { Domain, Entry }
import ./sent
import ./work { Effort, TooMuchWork }

// Close to the most that one TXT record can hold.
pub const max_record_bytes = 60_000

pub fn domain(name: Str) -> Domain { error.found(policy.read_domain(name)) }

pub fn entries(record: Str) -> List<Entry> {
  parsed = sent.read_record(record) catch bad {
    fail naming(error.bad_request("{bad.flaw.message}", code: "bad_record"), "term", bad.term)
  }

  _ = record_of(parsed)
  parsed
}

// Returns the list's text, unless that's too long to publish.
pub fn record_of(list: [Entry]) -> Text {
  record = policy.format(list)
  if record.size > max_record_bytes {
    fail error.new(422, "the record would be over {max_record_bytes} bytes", code: "too_long")
  }

  record
}

// Runs `job` with one request's effort.
pub fn with_effort<R>(job: fn(edit Effort) -> R fails TooMuchWork | error.Error) -> R {
  var effort = work.untimed()
  job(edit effort) catch TooMuchWork(_) { fail too_large() }
}

// For a request that would read too much, or take too much effort.
pub fn too_large() -> error.Error {
  error.new(422, "the lists are too large to follow", code: "too_large")
}

// Adds a field to the error's reply, and keeps its text out of the log.
pub fn naming(take e: error.Error, field: Str, text: Str) -> error.Error {
  error.with_sentence(e, "See the named field.", [(copy field, copy text)])
}

// The library's usual reply, with the field that `naming` added.
pub fn errors(request: http.Request, e: error.Error) -> http.Response {
  (_, fields) = e.sentence() else return http.json_errors(request, e)
  var body = json.object().put("error", e.public_message()).put("code", e.client_code())
  for (field, text) in fields { body = body.put(field, text) }
  http.json(e.status, body.finish())
}
