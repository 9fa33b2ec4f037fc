// Who may do what. A handler's first parameter is one of the callers here.
import server/verbs

// Each role may also do all that the roles above it in this table may.
pub table Role | rank: Int {
  researcher   | 0
  steward      | 1
  lead         | 2
  admin        | 3
}

pub type Steward = verbs.HasRole<Text, 1>
