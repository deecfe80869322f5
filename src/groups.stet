// Sorts companies into groups. A group is named after its head, the company that controls all the
// others. If several do, because they control each other, the head is the one with the first id.
import random
import ./company { Company, CompanyId }
import ./control { Ownership }

// A company that stands alone has no entry.
pub type Groups { heads: Map<CompanyId, CompanyId> }

pub fn Groups.new(ownership: Ownership) -> Groups {
  // The order doesn't affect the answer. Going up a long chain from its bottom would trace each
  // company once for every one above it, and a shuffle makes that about log n times.
  var candidates = ownership.companies.keys(), rng = random.new(0)
  rng.shuffle(edit candidates)

  var groups = under_any_head(ownership, candidates)
  groups.rename_circles(ownership, candidates)
  groups
}

// Two majorities of one company's votes have a holder in common. So if two traces reach the same
// company, one contains the other, and a company's group is the largest trace that reaches it.
fn under_any_head(ownership: Ownership, candidates: [CompanyId]) -> Groups {
  var heads = Map<CompanyId, CompanyId>()
  for candidate in candidates {
    if heads.has(candidate) { continue }
    findings = ownership.controlled_by(candidate)
    for finding in findings { heads[finding.company] = candidate }
    if not findings.is_empty() { heads[candidate] = candidate }
  }

  Groups { heads }
}

// Gives each group the first id among those that control its head.
fn Groups.rename_circles(edit self, ownership: Ownership, candidates: [CompanyId]) {
  var names = Map<CompanyId, CompanyId>()
  for id, head in @heads {
    if id == head and @is_held_from_within(ownership.companies[head]) { names[head] = head }
  }

  var below_circles = Set<CompanyId>()
  for candidate in candidates {
    head = @head_of(candidate)
    edit name = names.get(head) else continue
    if name <= candidate or below_circles.has(candidate) { continue }
    controlled = ownership.controlled_by(candidate).map(finding => finding.company)
    if controlled.has(head) { name = candidate } else { below_circles.extend(controlled) }
  }

  for _, edit head in @heads {
    if names.get(head) is some(name) { head = name }
  }
}

// Only such a head can be controlled by another company in its group.
fn Groups.is_held_from_within(self, head: Company) -> Bool {
  within = head.holdings.filter(holding => @head_of(holding.holder) == head.id)
  2 * within.sum(holding => holding.votes) > head.total_votes
}

pub fn Groups.head_of(self, id: CompanyId) -> CompanyId { @heads.get(id) else id }
