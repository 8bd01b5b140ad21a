// Who may do what.
import server/http

// Each role may do all that the ones above it may. Its rank is what server/members stores.
pub table Role | rank: Int {
  handler      | 0  // files claims, and works on those of their own teams
  analyst      | 1  // writes, tries and activates routing tables
  admin        | 2  // manages people and teams
}

pub type Admin = http.Staff<Text>
