// The record of what has been done with a filing, and by whom.
import json { Json }
import ./company { Name }

// The name is kept here, since the member's account may be removed.
pub data Signature is Json { member: Text, name: Text, at: Moment }

pub data Decision is Json { by: Signature, reviewed_version: Int }
pub data Docket { title: Name, staged: Signature, committed: Decision? = none }

pub type Status = staged | committed
pub Status is Json

pub fn Docket.status(self) -> Status {
  if @committed is none { :staged } else { :committed }
}
