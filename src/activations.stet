// The routes that switch a routing table on. To roll back, an analyst activates an older one.
import error
import json { Json }
import server/http { Request, Response, SignedIn }
import server/verbs { Verbs }
import ./access { Analyst }
import ./paging { Page, Wanted }
import ./state { Activation, Active, database }

pub fn add_routes(edit router: http.Router<Text>) {
  router.write("POST /tables/:id/activate", activate)
  router.read("GET /activations", list)
}

data ActivationView is Json { number: Int, table: Text, by: Text, at: Moment }

fn view(number: Int, activation: Activation) -> ActivationView {
  ActivationView { number, table: activation.table, by: activation.by, at: activation.at }
}

fn activate(analyst: Analyst, request: Request, id: Str) -> Response {
  database.write(request, analyst.caller, (state, tx) => {
    if not state.tables.has(id) { fail error.not_found() }
    if state.active.table == id {
      fail error.conflict("it's active already", code: "already_active")
    }

    number = state.active.number + 1
    activation = Activation { table: id, by: tx.user_id, at: tx.now }
    state.active = Active { number, table: id }
    state.activations.insert(number, activation)
    http.json_of(200, view(number, activation))
  })
}

fn list(_: SignedIn<Text>, request: Request, wanted: Wanted) -> Page<ActivationView> {
  database.read(request, state => {
    newest_first = state.activations.all().reversed()
    paging.reply(newest_first.page(wanted.from, wanted.limit, (number, row) => view(number, row)))
  })
}
