// The holdings whose votes differ between two states of the register.
import json { Json }
import ./company { CompanyId, Holding, votes_by_holder, votes_of }
import ./control { Companies }

// `before` or `after` is 0 if there's no such holding.
pub data HoldingChange is Json { company: CompanyId, holder: CompanyId, before: Int, after: Int }

spec fn votes_in(companies: Companies, id: CompanyId, holder: CompanyId) -> Int {
  if companies.get(id) is some(company) { votes_of(holder, company.holdings) } else { 0 }
}

// These are just the holdings whose votes differ, each with its own two numbers.
pub spec fn are_holding_changes(
  shown: [HoldingChange],
  before: Companies,
  after: Companies,
) -> Bool {
  (every change in shown {
    change.before == votes_in(before, change.company, change.holder)
      and change.after == votes_in(after, change.company, change.holder)
      and change.before != change.after
  })
    and every id, _ in after {
      every holder: CompanyId {
        votes_in(before, id, holder) == votes_in(after, id, holder)
          or shown.any(change => change.company == id and change.holder == holder)
      }
    }
}

// A filing removes no company, so `after` has all of them.
pub fn holding_changes(before: Companies, after: Companies) -> List<HoldingChange> {
  claim are_holding_changes(result, before, after)

  var changes = List<HoldingChange>()
  for id, company in after {
    invariant every done, _ in after {
      every holder: CompanyId {
        _rest.has(done)
          or votes_in(before, done, holder) == votes_in(after, done, holder)
          or changes.any(change => change.company == done and change.holder == holder)
      }
    }

    was: [Holding] = if before.get(id) is some(earlier) { earlier.holdings } else { [] }
    if was != company.holdings { changes.append(changes_in(id, was, company.holdings)) }
  }

  changes.sort_by(change => (change.company[..], change.holder[..]))
  changes
}

fn changes_in(company: CompanyId, was: [Holding], now: [Holding]) -> List<HoldingChange> {
  claim every change in result {
    change.company == company
      and change.before == votes_of(change.holder, was)
      and change.after == votes_of(change.holder, now)
      and change.before != change.after
  }

  claim every holder: CompanyId {
    votes_of(holder, was) == votes_of(holder, now) or result.any(change => change.holder == holder)
  }

  (old_votes, new_votes) = (votes_by_holder(was), votes_by_holder(now))
  holders = Set.of(old_votes.keys() + new_votes.keys())
  prove every holder: CompanyId {
    holders.has(holder) or votes_of(holder, was) == votes_of(holder, now)
  }

  var changes = List<HoldingChange>()
  for holder in holders {
    invariant every done in holders {
      _rest.has(done)
        or votes_of(done, was) == votes_of(done, now)
        or changes.any(change => change.holder == done)
    }

    (before, after) = (old_votes.get(holder) else 0, new_votes.get(holder) else 0)
    if before != after {
      changes.push(HoldingChange { company, holder, before, after })
    }
  }

  changes
}
