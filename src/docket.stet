// The record of what has been done with a filing, and by whom.
import json { Json }
import ./company { Name }

pub const max_corrections = 50

// The name is kept here, since the member's account may be removed.
pub data Signature is Json { member: Text, name: Text, at: Moment }

pub data Decision is Json { by: Signature, reviewed_version: Int }

// Earlier releases didn't record `staged_on` or `overwrote`.
pub data Docket {
  title: Name,
  staged: Signature,
  staged_on: Int? = none,  // The register's version at the time. Read it with `State.staged_on`.
  kept: Decision? = none,  // Kept as a scenario, which may still be committed later.
  committed: Decision? = none,
  overwrote: Bool? = none,          // Whether its committer chose to replace what had overtaken it.
  corrected: List<Signature> = [],  // Oldest first.
} where committed is not none or overwrote is none

pub type Status = staged | scenario | committed
pub Status is Json

pub fn Docket.status(self) -> Status {
  if @committed is not none { :committed } else if @kept is not none { :scenario } else { :staged }
}

pub fn Docket.signatures(self) -> List<Signature> {
  [@staged] + @corrected + [@kept, @committed].filter_map(decision => decision?.by)
}

// Whether this says all that `earlier` did, apart from a title that has been corrected.
pub fn Docket.adds_to(self, earlier: Docket) -> Bool {
  Docket { title, staged, staged_on, kept, committed, overwrote, corrected } = earlier
  (@title == title or @corrected.size > corrected.size)
    and @corrected.first_items(corrected.size) == corrected
    and @staged == staged
    and @staged_on == staged_on
    and (kept is none or @kept == kept)
    and (committed is none or (@committed == committed and @overwrote == overwrote))
}
