// Who may do what. Everyone with an account is on the one ballot team, and may read everything. A
// role includes the ones below it.
import json { Json }
import server/http
import server/verbs

pub table Role | rank: Int {
  clerk        | 0
  operator     | 1
  supervisor   | 2
  admin        | 3
}

pub Role is Json

// An admin whom ADMIN_NAME created has a higher rank than the role's own.
pub fn role_with_rank(rank: Int) -> Role {
  Role.all.last_where(role => role.rank <= rank) else panic("no rank is below a clerk's")
}

// A handler's first parameter is one of these.
pub type Clerk = http.SignedIn<Text>
pub type Operator = verbs.HasRole<Text, 1>
pub type Supervisor = verbs.HasRole<Text, 2>
pub type Admin = http.Staff<Text>
