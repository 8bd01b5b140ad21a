// Someone who is logged in to the built server.
import json { Json }
import settings
import tasks
import web
import ./bodies { claim_of }

pub data Made is Json { id: Text }

pub const password = "a long password"

pub data Person { id: Text, api: web.Client }

data Login is Json { name: Text, password: Text }
data LoggedIn is Json { id: Text, token: Text }

pub fn log_in(name: Str) -> Person {
  url = settings.url("URL") else panic("URL isn't set")
  var api = web.Client { site: web.site(url) }
  reply = api.post_json<LoggedIn>("/login", json.encode(Login { name, password }))
  api.auth = web.bearer_from_secret(copy reply.token, url)
  Person { id: reply.id, api }
}

pub fn Person.hire(self, name: Str, role: Str) -> Person {
  new = json.object().put("name", name).put("password", password).put("role", role)
  _ = @api.post_json<Made>("/people", new.finish())
  log_in(name)
}

// An idempotency key takes memory too, and is the first thing that a full server refuses.
fn post_once(handler: Person, path: Url, body: Str, key: Str) -> Text {
  request = web.Request { method: "POST", body: :json(body), headers: [("idempotency-key", key)] }
  json.decode<Made>(handler.api.request(path, request).body).id
}

// Files, takes and resolves claims in this team's queue, and fails if any request does.
pub fn Person.settle_claims(self, batch: Str, count: Int = 2_000, team: Str = "fallback") {
  _ = tasks.map_index(20, clerk => {
    for i in clerk..count by 20 {
      reference = "{batch}-{i}"
      _ = post_once(self, "/claims", claim_of(reference, i), "file-{reference}")
      taken = post_once(self, "/teams/{team}/next", "\{}", "take-{reference}")
      _ = post_once(self, "/claims/{taken}/resolve", "\{}", "resolve-{reference}")
    }
  })
}
