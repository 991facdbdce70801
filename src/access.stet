// Who may do what. Everyone with an account is on the one ballot team, and may read everything. A
// role includes the ones below it.
import json { Json }
import server/http
import server/verbs

pub table Role | rank: Int {
  clerk        | 0
  operator     | 1
  supervisor   | 2
  admin        | 3
}

pub Role is Json

pub fn role_with_rank(rank: Int) -> Role {
  Role.all.first_where(role => role.rank == rank) else panic("every member is given a Role's rank")
}

// A handler's first parameter is one of these.
pub type Clerk = http.SignedIn<Text>
pub type Operator = verbs.HasRole<Text, 1>
pub type Supervisor = verbs.HasRole<Text, 2>
pub type Admin = http.Staff<Text>
