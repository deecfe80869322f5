// Edits the stored data as the routes would, but with none of their checks.
import ./docket { Decision, Docket, Signature }
import ./filing { Filing }
import ./fixtures { filing_with }
import ./state { State }

pub const signed = Signature { member: "ann", name: "Ann", at: Moment.epoch() }

pub fn signed_at(time: Duration) -> Signature { Signature { ..signed, at: signed.at + time } }

pub fn stage(edit state: State, id: Str, filing: Filing, by: Signature = signed) {
  state.filings.insert(id, filing)
  state.dockets.insert(id, Docket {
    title: filing.title,
    staged: by,
    staged_on: state.register.version,
  })
}

pub fn correct(edit state: State, id: Str, by: Signature = signed) {
  state.filings.put(id, Filing { ..filing_with(70), title: "Corrected" })
  _ = state.dockets.update(id, docket => {
    docket.title = "Corrected"
    docket.corrected.push(by)
  })
}

pub fn withdraw(edit state: State, id: Str) {
  state.dockets.remove(id)
  state.filings.remove(id)
  state.highest_withdrawn_id = id
}

pub fn keep(edit state: State, id: Str, reviewed_version: Int) {
  _ = state.dockets.update(id, docket => {
    docket.kept = Decision { by: signed, reviewed_version }
  })
}

// Marks the filing as committed, and leaves the register alone.
pub fn sign_off(edit state: State, id: Str, reviewed_version: Int) {
  _ = state.dockets.update(id, docket => {
    docket.committed = Decision { by: signed, reviewed_version }
    docket.overwrote = false
  })
}

pub fn commit(edit state: State, id: Str, reviewed_version: Int) {
  sign_off(edit state, id, reviewed_version)
  state.register.commit(state.filing(id) catch _ { panic("no such filing") })
}
