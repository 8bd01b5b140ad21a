// The routes for teams.
import error
import json { Json }
import server/http { Created, Reply, Request, Response }
import server/verbs { Verbs }
import ./access { Admin }
import ./routing { Code }
import ./state { database, Name, Team }

pub fn add_routes(edit router: http.Router<Text>) { router.write("POST /teams", create) }

data NewTeam is Json { team: Code, name: Name }

const max_teams = 1_000

fn create(admin: Admin, request: Request, new: NewTeam) -> Response {
  database.write(request, admin, (state, _) => {
    if state.has_team(new.team) { fail error.conflict("that team exists", code: "team_exists") }
    if state.teams.size() >= max_teams {
      fail error.conflict("there can be only {max_teams} teams", code: "too_many_teams")
    }

    state.teams.insert(new.team, Team { name: new.name })
    Created(new).respond()
  })
}
