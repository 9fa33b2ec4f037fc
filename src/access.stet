// Who may do what. A handler's first parameter is one of the callers here.
import json { Json }
import server/http
import server/members { Members }
import server/verbs

// Each role may also do all that a lower rank may. Accounts store the rank, so don't renumber them.
pub table Role | rank: Int {
  researcher   | 0
  steward      | 1
  lead         | 2
  admin        | 3
}

pub Role is Json

pub fn Role.of_rank(rank: Int) -> Role {
  Role.all.first_where(role => role.rank == rank) else panic("every account's rank is a role's")
}

pub type Steward = verbs.HasRole<Text, 1>
pub type Lead = verbs.HasRole<Text, 2>
pub type Admin = http.Staff<Text>

pub const staff_role = Role.admin.rank

pub fn has_enabled_admin(everyone: Members) -> Bool {
  var cursor = ""
  loop {
    page = everyone.list(cursor, 100)
    if page.items.any(member => member.role == Role.admin.rank and not member.disabled) {
      return true
    }

    cursor = page.next else return false
  }
}
