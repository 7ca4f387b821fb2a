// Who may do what. A role includes the ones below it, and a handler's first parameter names the
// lowest that may call it.
import json { Json }
import server/http
import server/members
import server/verbs

// Accounts are saved with their role's rank, so these numbers can't change.
pub table Role | rank: Int {
  driver       | 0
  clerk        | 1
  manager      | 2
}

pub Role is Json

pub fn role_of(member: members.Member) -> Role {
  Role.all.first_where(role => role.rank == member.role) else panic("every account has a Role")
}

pub type Clerk = verbs.HasRole<Text, 1>
pub type Manager = http.Staff<Text>

// Every fleet manager's id, from the first that was added. Those from before their order was
// recorded come first, in the order of `staff`.
pub fn managers_in_order(staff: [members.Member], recorded: [Text]) -> List<Text> {
  unrecorded = staff.filter(member => role_of(member) == :manager and not recorded.has(member.id))
  unrecorded.map(member => member.id) + recorded
}

// Whether both are fleet managers, and `id` was added first.
pub fn came_before(managers: [Text], id: Text, other_id: Text) -> Bool {
  claim if result {
    any i in 0..managers.size { managers[i] == other_id and managers[..i].has(id) }
  }

  // So the newest can dismiss any other, and can't be locked out by anyone.
  claim if managers.last() == other_id { result == (managers.has(id) and id != other_id) }
  claim if managers.last() == id or id == other_id { not result }

  position = managers.find_last_where(manager => manager == id) else return false
  other_position = managers.find_last_where(manager => manager == other_id) else return false
  position < other_position
}
