// Sorts companies into groups. A group is named after its head, the company that controls all the
// others. If several do, because they control each other, the head is the one with the first id.
import random
import ./company { CompanyId }
import ./control { Ownership }

// A company that stands alone has no entry.
pub type Groups { heads: Map<CompanyId, CompanyId> }

// Two majorities of one company's votes have a holder in common. So if two traces reach the same
// company, one contains the other, and a company's group is the largest trace that reaches it.
pub fn Groups.new(ownership: Ownership) -> Groups {
  // The order doesn't affect the answer. Going up a long chain from its bottom would trace each
  // company once for every one above it, and a shuffle makes that about log n times.
  var candidates = ownership.companies.keys(), rng = random.new(0)
  rng.shuffle(edit candidates)

  var heads = Map<CompanyId, CompanyId>(), subordinates = Set<CompanyId>()
  for candidate in candidates {
    head_so_far = copy (heads.get(candidate) else candidate)
    if subordinates.has(candidate) or head_so_far < candidate { continue }

    findings = ownership.controlled_by(candidate)
    if findings.is_empty() { continue }

    members = findings.map(finding => finding.company) + [candidate]
    if members.has(head_so_far) {
      for member in members { heads[member] = candidate }
    } else {
      subordinates.extend(members)
    }
  }

  Groups { heads }
}

pub fn Groups.head_of(self, id: CompanyId) -> CompanyId { @heads.get(id) else id }
