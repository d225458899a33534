// The kinds of people who use the service.
import json { Json }
import server/verbs

// `rank` is the role as server/members stores it, so it can't change once accounts exist.
pub table Role | rank: Int {
  parent       | 0
  teacher      | 1
  office       | 2
  principal    | 3
}

pub Role is Json

pub fn Role.of_rank(rank: Int) -> Role {
  claim result.rank == rank

  Role.all.first_where(role => role.rank == rank) else panic("every account has a known role")
}

// The principal may do all that the office does.
pub fn Role.does_office_work(self) -> Bool { self is :office | :principal }

// The caller of a route that's for everyone but parents.
pub type Employee = verbs.HasRole<Text, 1>
expect Role.teacher.rank == 1

// The caller of a route that's for the principal alone.
pub type Principal = verbs.HasRole<Text, 3>
expect Role.principal.rank == 3
