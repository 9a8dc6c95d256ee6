// Each account has one role, which is saved as its rank (`user.role`). A higher rank doesn't
// include a lower one: the coordinator plans no pictures, and no desk plans for another.

import ../share/desks { Desk }

// Everyone who joins starts at rank 0. The gaps are for roles that are added later, since a saved
// rank can't change its meaning.
pub table Role | rank: Int | label: Str {
  waiting      | 0         | "Waiting for a role"
  observer     | 10        | "Observer"
  farming      | 20        | "Farming planner"
  mapping      | 21        | "Mapping planner"
  flood        | 22        | "Flood planner"
  coordinator  | 40        | "Ground coordinator"
  lead         | 50        | "Mission lead"
}

pub fn with_rank(rank: Int) -> Role {
  claim every role: Role {
    if role.rank == rank { result == role }
  }

  claim result.rank == rank or result is :waiting  // An unknown rank gives no rights.

  Role.all.first_where(role => role.rank == rank) else :waiting
}

pub fn Role.runs_the_ground(self) -> Bool { self is :coordinator | :lead }

pub table Role.plans_for(self, desk: Desk) -> Bool {
  :farming | :farming => true
  :mapping | :mapping => true
  :flood   | :flood   => true
  :lead    | _        => true
  _        | _        => false
}

// The store's rules and the mutations both ask these functions, so only a claim would notice a slip
// in them.
claim every role: Role {
  every desk: Desk {
    role.plans_for(desk) == (role is :lead or role.name == desk.name)
  }
}

claim Role.all.filter(role => role.runs_the_ground()) == [:coordinator, :lead]
