// The routes for teams, and for who is in them.
import error
import json { Json }
import server/http { Created, Reply, Request, Response, SignedIn }
import server/verbs { Verbs }
import ./access { Admin }
import ./routing { Code }
import ./state { database, Name, Seat, State, Team }

pub fn add_routes(edit router: http.Router<Text>) {
  router.write("POST /teams", create)
  router.read("GET /teams", list)
  router.write("PUT /teams/:team/members/:id", add_member)
  router.write("DELETE /teams/:team/members/:id", remove_member)
}

// For a request whose body names a team that doesn't exist, in this field.
pub fn unknown_team(field: Str) -> error.Error {
  error.with_field(error.bad_request("there is no such team", code: "unknown_team"), field)
}

data NewTeam is Json { team: Code, name: Name }

const max_teams = 1_000

fn create(admin: Admin, request: Request, new: NewTeam) -> Response {
  database.write(request, admin, (state, _) => {
    if state.has_team(new.team) { fail error.conflict("that team exists", code: "team_exists") }
    if state.teams.size() >= max_teams {
      fail error.conflict("there can be only {max_teams} teams", code: "too_many_teams")
    }

    state.teams.insert(new.team, Team { name: new.name })
    Created(new).respond()
  })
}

data TeamView { team: Text, name: Text, members: List<Text>, waiting: Int, claimed: Int }
data Teams is Json { teams: List<TeamView> }

fn view(state: State, team: Str, name: Str) -> TeamView {
  TeamView {
    team,
    name,
    members: state.seats.all().under(team).keys().map(((_, person)) => person),
    waiting: state.jobs.count_by(it => it.waiting_in, team),
    claimed: state.jobs.count_by(it => it.claimed_in, team),
  }
}

// The fallback queue comes first, where it's seen.
fn list(_: SignedIn<Text>, request: Request) -> Teams {
  database.read(request, state => {
    var teams: List<TeamView> = [view(state, routing.fallback, "Fallback queue")]
    for row in state.teams.all() { teams.push(view(state, row.key(), row.value().name)) }
    Teams { teams }
  })
}

fn add_member(admin: Admin, request: Request, team: Str, id: Str) -> Response {
  database.write(request, admin, (state, tx) => {
    if not state.has_team(team) or tx.members.get(id) is none { fail error.not_found() }
    if not state.seats.has((team, id)) { state.seats.insert((team, id), Seat { since: tx.now }) }
    http.empty(204)
  })
}

// A holder can transfer or resolve a claim, so nobody leaves a team with one of its claims in hand.
fn remove_member(admin: Admin, request: Request, team: Str, id: Str) -> Response {
  database.write(request, admin, (state, _) => {
    if not state.seats.has((team, id)) { fail error.not_found() }
    if state.jobs.all_with_key(it => it.held_by, id).any(row => row.value().team == team) {
      fail error.conflict("release the claims that they hold first", code: "holds_claims")
    }

    state.seats.remove((team, id))
    http.empty(204)
  })
}
