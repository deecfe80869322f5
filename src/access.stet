// Who may do what. Every member works for the same regulator, and may read all of its filings.
import error
import json { Json }
import server/members
import server/saved_state { Tx }
import ./docket { Docket }

// Each role includes those before it. Accounts store the rank.
pub table Role | rank: Int {
  analyst      | 0
  senior       | 1
  admin        | 2
}

pub Role is Json

pub fn may_decide(tx: Tx) -> Bool {
  // The routes and the rules both call this, so the rules' proofs wouldn't notice a slip in it.
  claim every role: Role {
    if tx.role == role.rank { result == (role is :senior | :admin) }
  }

  tx.role >= Role.senior.rank
}

pub fn may_withdraw(tx: Tx, docket: Docket) -> Bool {
  // An analyst can't destroy a colleague's work, or what a senior analyst has decided on.
  claim if result and not may_decide(tx) {
    docket.staged.member == tx.user_id and docket.kept is none and docket.committed is none
  }

  may_decide(tx) or (docket.status() is :staged and docket.staged.member == tx.user_id)
}

pub fn may_correct(tx: Tx, docket: Docket) -> Bool {
  // Nobody changes what has been decided on, and an analyst can't change a colleague's work.
  claim if result { docket.kept is none and docket.committed is none }
  claim if result and not may_decide(tx) { docket.staged.member == tx.user_id }

  docket.status() is :staged and (may_decide(tx) or docket.staged.member == tx.user_id)
}

// The permission to remove a member or change their role. `members.as_staff` leaves out admins.
pub fn permission_over(tx: Tx, member: Str) -> members.Permission {
  // The role is read again, as another admin may have lowered it since the request began.
  if member == tx.user_id or tx.members.get(tx.user_id)?.role != Role.admin.rank {
    fail error.forbidden(code: "outranked")
  }

  members.allowed_by_app()
}
