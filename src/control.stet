// Traces which companies one company controls.
part proofs/control

import json { Json }
import ./company { Company, CompanyId, Holding, Votes, votes_of }

pub type Companies = Map<CompanyId, Company>

// SPEC.md's definition: "A company controls another when it and the companies it already controls
// hold most of the votes."
pub spec fn controls(companies: Companies, controller: CompanyId, id: CompanyId) -> Bool {
  controller != id and is_or_controls(companies, controller, id)
}

pub spec fn is_or_controls(companies: Companies, top: CompanyId, id: CompanyId) -> Bool {
  opaque

  any steps: Steps { reaches(companies, top, id, steps.count) }
}

spec data Steps { count: Int }

// A step only counts the votes of companies that earlier steps reached, which is the "already".
spec fn reaches(companies: Companies, top: CompanyId, id: CompanyId, steps: Int) -> Bool {
  decreases steps

  if id == top { return true }
  if steps <= 0 { return false }
  company = companies.get(id) else return false
  held = company.holdings.sum(holding => {
    if reaches(companies, top, holding.holder, steps - 1) { holding.votes } else { 0 }
  })

  2 * held > company.total_votes
}

// One company that's controlled, with the holdings in it that establish that.
pub data Finding is Json {
  company: CompanyId,
  total_votes: Votes,
  votes_held: Int,
  holdings: List<Holding>,
}

// Votes, by the company that they're cast in.
type Stakes = Map<CompanyId, Int>

// Stakes, by their holder.
type Portfolios = Map<CompanyId, Stakes>

// The companies, indexed by holder so that a trace only visits those that it has votes in.
pub type Ownership { pub readonly companies: Companies, portfolios: Portfolios }
  claim every holder: CompanyId {
    every id, company in @companies {
      stake(@portfolios, holder, id) == votes_of(holder, company.holdings)
    }
  }

spec fn stake(portfolios: Portfolios, holder: CompanyId, id: CompanyId) -> Int {
  if portfolios.get(holder) is some(stakes) { stakes.get(id) else 0 } else { 0 }
}

spec fn votes_of_all(holders: [CompanyId], holdings: [Holding]) -> Int {
  holdings.sum(holding => if holders.has(holding.holder) { holding.votes } else { 0 })
}

// A company, and those that it has been found to control.
spec fn bloc(controller: CompanyId, findings: [Finding]) -> [CompanyId] {
  [controller] + findings.map(finding => finding.company)
}

// The finding lists just what `holders` hold in its company, and that's over half of the votes.
spec fn establishes(companies: Companies, holders: [CompanyId], finding: Finding) -> Bool {
  companies.get(finding.company) is some(company)
    and finding.holdings == company.holdings.filter(holding => holders.has(holding.holder))
    and finding.votes_held == finding.holdings.sum(holding => holding.votes)
    and finding.total_votes == company.total_votes
    and 2 * finding.votes_held > company.total_votes
}

pub spec fn is_established(
  companies: Companies,
  controller: CompanyId,
  findings: [Finding],
) -> Bool {
  every at, finding in findings {
    establishes(companies, bloc(controller, findings[..at]), finding)
  }
}

spec fn is_closed(companies: Companies, holders: [CompanyId]) -> Bool {
  every id, company in companies {
    holders.has(id) or 2 * votes_of_all(holders, company.holdings) <= company.total_votes
  }
}

pub fn Ownership.new(take companies: Companies) -> Ownership {
  claim identical(result.companies, old companies)

  var portfolios = Portfolios()
  for id, company in companies {
    invariant every holder: CompanyId {
      every other, held in companies {
        stake(portfolios, holder, other)
          == if _rest.has(other) { 0 } else { votes_of(holder, held.holdings) }
      }
    }

    add_stakes(edit portfolios, id, company)
  }

  Ownership { companies, portfolios }
}

fn add_stakes(edit portfolios: Portfolios, id: CompanyId, company: Company) {
  claim every holder: CompanyId, other: CompanyId {
    stake(portfolios, holder, other)
      == stake(old portfolios, holder, other)
        + if other == id { votes_of(holder, company.holdings) } else { 0 }
  }

  for at, holding in company.holdings {
    invariant every holder: CompanyId, other: CompanyId {
      stake(portfolios, holder, other)
        == stake(old portfolios, holder, other)
          + if other == id { votes_of(holder, company.holdings[..at]) } else { 0 }
    }

    portfolios.get_or_insert(holding.holder, Stakes()).get_or_insert(id, 0) += holding.votes
  }
}

// Returns the companies that `controller` controls.
pub fn Ownership.controlled_by(self, controller: CompanyId) -> List<Finding> {
  claim every id: CompanyId {
    result.any(finding => finding.company == id) == controls(@companies, controller, id)
  }

  // Each finding rests only on those before it, so a circle can't be its own evidence.
  claim is_established(@companies, controller, result)

  // Nothing is missed: together they hold no more than half of any other company.
  claim is_closed(@companies, bloc(controller, result))

  // No company is listed twice, and the controller isn't listed at all.
  claim every at, finding in result {
    finding.company != controller
      and every earlier in result[..at] { earlier.company != finding.company }
  }

  var found = Found { queue: [controller], members: Set.of([controller]) }
  var pooled = Stakes(), next = 0
  while next < found.queue.size {
    invariant 0 <= next <= found.queue.size and found.is_sound(@companies, controller)
    invariant every id, company in @companies {
      (pooled.get(id) else 0) == votes_of_all(found.queue[..next], company.holdings)
    }

    invariant every id, company in @companies {
      found.members.has(id) or 2 * (pooled.get(id) else 0) <= company.total_votes
    }

    spec earlier = found.queue[..next]
    holder = copy found.queue[next]
    prove every _, company in @companies {
      votes_of_all(earlier + [holder], company.holdings)
        == votes_of_all(earlier, company.holdings) + votes_of(holder, company.holdings)
    } by {
      one_more_holder(earlier, holder, company.holdings)
    }

    next += 1
    prove found.queue[..next] == earlier + [holder]
    stakes = @portfolios.get(holder) else continue
    pool(edit pooled, stakes)
    for id, _ in stakes {
      invariant found.is_sound(@companies, controller)
      invariant next <= found.queue.size and found.queue[..next] == earlier + [holder]
      invariant every other, company in @companies {
        _rest.has(other)
          or found.members.has(other)
          or 2 * (pooled.get(other) else 0) <= company.total_votes
      }

      company = @companies[id]
      if 2 * pooled[id] > company.total_votes and not found.members.has(id) {
        proof more_holders(earlier + [holder], found.queue, company.holdings)
        found.add(id, @companies)
      }
    }
  }

  prove found.queue[..next] == found.queue
  proof trace_is_exact(@companies, controller, found.findings)
  found.findings
}

fn pool(edit pooled: Stakes, stakes: Stakes) {
  claim every id: CompanyId {
    (pooled.get(id) else 0) == ((old pooled).get(id) else 0) + (stakes.get(id) else 0)
  }

  for id, votes in stakes { pooled.get_or_insert(id, 0) += votes }
}

// What a trace has found so far. `queue` has the controller, and then each finding's company.
// `members` has the same ids, for looking them up.
type Found { queue: List<CompanyId>, members: Set<CompanyId>, findings: List<Finding> = [] }

spec fn Found.is_sound(self, companies: Companies, controller: CompanyId) -> Bool {
  @queue == bloc(controller, @findings)
    and (every id: CompanyId { @members.has(id) == @queue.has(id) })
    and (every at, id in @queue { not @queue[..at].has(id) })
    and is_established(companies, controller, @findings)
}

fn Found.add(edit self, id: CompanyId, companies: Companies) {
  proved require @queue.size > 0 and @is_sound(companies, @queue[0]) and not @members.has(id)
  proved require companies.get(id) is some(company)
    and 2 * votes_of_all(@queue, company.holdings) > company.total_votes

  claim @queue == old @queue + [id] and @is_sound(companies, @queue[0])

  company = companies[id]
  holdings = company.holdings.filter(holding => @members.has(holding.holder))
  votes_held = holdings.sum(holding => holding.votes)
  finding = Finding { company: id, total_votes: company.total_votes, votes_held, holdings }
  prove establishes(companies, @queue, finding)
  @findings.push(finding)
  @members.add(id)
  @queue.push(id)
}
