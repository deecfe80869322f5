// Who may do what. Every member works for the same regulator, and may read all of its filings.
import json { Json }

// Each role includes those before it. Accounts store the rank.
pub table Role | rank: Int {
  analyst      | 0
  senior       | 1
  admin        | 2
}

pub Role is Json
