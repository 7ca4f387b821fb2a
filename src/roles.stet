// Who may do what. A role includes the ones below it, and a handler's first parameter names the
// lowest that may call it.
import json { Json }
import server/http
import server/members
import server/verbs

// Accounts are saved with their role's rank, so these numbers can't change.
pub table Role | rank: Int {
  driver       | 0
  clerk        | 1
  manager      | 2
}

pub Role is Json

pub fn role_of(member: members.Member) -> Role {
  Role.all.first_where(role => role.rank == member.role) else panic("every account has a Role")
}

pub type Clerk = verbs.HasRole<Text, 1>
pub type Manager = http.Staff<Text>
