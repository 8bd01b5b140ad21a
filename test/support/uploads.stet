// Files to import at their real size, and the replies that they get.
import json { Json }
import web
import ./bodies { csv_header }
import ./person { Person }

pub const most_claims = 50_000
pub const most_bytes = 8 << 20

// With long references and codes, the most claims come to just under the most bytes.
pub fn file_of(batch: Str, count: Int = most_claims, is_long: Bool = false) -> Text {
  (reference_size, code_size) = if is_long { (100, 16) } else { (1, 1) }
  var file = "{csv_header}\n"
  for i in 0..count {
    reference = "{batch}-{i}".pad_end(reference_size, '-')
    (product, region) = ("p{i % 20}".pad_end(code_size, '-'), "r{i}".pad_end(code_size, '-'))
    file.add("{reference},{product},{region},1,fallback,fallback,2026-01-01\n")
  }

  file
}

pub data Problem is Json { line: Int }

// The fields that the scripts read, of any reply.
pub data Reply is Json {
  status: Int = 0,
  id: Text = "",
  error: Text = "",
  claim_count: Int = 0,
  problem_count: Int = 0,
  problems: List<Problem> = [],
  replayed: Int = 0,
  imported: Int = 0,
  items: List<Reply> = [],
}

pub fn post(person: Person, path: Url, body: web.Body = :empty) -> Reply {
  request = web.Request { method: "POST", body, timeout: 60s }
  :response(response) = person.api.send(path, request) else panic("there was no response")
  Reply { ..json.decode<Reply>(response.body), status: response.status }
}

pub fn upload(analyst: Person, file: Str) -> Reply {
  post(analyst, "/imports?name=old", :bytes("text/csv", file))
}
