// Who may do what.
import json { Json }
import server/http
import server/verbs

// Each role may do all that the ones above it may. Its rank is what server/members stores.
pub table Role | rank: Int {
  handler      | 0  // files claims, and works on those of their own teams
  analyst      | 1  // writes, tries and activates routing tables
  admin        | 2  // manages people and teams
}

pub Role is Json

pub fn role_with(rank: Int) -> Role {
  Role.all.first_where(role => role.rank == rank) else panic("members only get a Role's rank")
}

pub type Analyst = verbs.HasRole<Text, 1>
pub type Admin = http.Staff<Text>
