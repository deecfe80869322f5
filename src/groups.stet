// Sorts companies into groups. A group is named after its head, the company that controls all the
// others. If several do, because they control each other, the head is the one with the first id.
part proofs/groups

import json
import random
import sha256
import ./company { Company, CompanyId }
import ./control { Companies, Ownership, controls, is_or_controls }

// A company that stands alone has no entry.
pub type Groups { heads: Map<CompanyId, CompanyId> }

pub spec fn Groups.follow_control(self, companies: Companies) -> Bool {
  @keep_control_together(companies) and @are_led_by_heads(companies)
}

// A company is in the same group as each company that it controls.
pub spec fn Groups.keep_control_together(self, companies: Companies) -> Bool {
  every controller: CompanyId, id: CompanyId {
    if companies.has(controller) and controls(companies, controller, id) {
      @head_of(controller) == @head_of(id)
    }
  }
}

// A group's head is a company, and controls all of its other members.
pub spec fn Groups.are_led_by_heads(self, companies: Companies) -> Bool {
  every id: CompanyId {
    @head_of(id) == id or (companies.has(@head_of(id)) and controls(companies, @head_of(id), id))
  }
}

// Of several companies that control each other, the head has the first id.
spec fn Groups.have_first_ids(self, companies: Companies) -> Bool {
  every id, _ in companies {
    if controls(companies, id, @head_of(id)) { @head_of(id) < id }
  }
}

pub fn Groups.new(ownership: Ownership) -> Groups {
  claim result.follow_control(ownership.companies) and result.have_first_ids(ownership.companies)

  candidates = tracing_order(ownership.companies)
  var groups = under_any_head(ownership, candidates)
  groups.rename_circles(ownership, candidates)
  groups
}

// The order doesn't affect the answer. Going up a long chain from its bottom would trace each
// company once for every one above it, and a shuffle makes that about log n times.
fn tracing_order(companies: Companies) -> List<CompanyId> {
  claim every id: CompanyId { result.has(id) == companies.has(id) }

  // A filer who knew the order could lay a chain along it, so any change to a holding changes it.
  var hash = sha256.Sha256()
  for _, company in companies { hash.add(json.encode(company)) }

  var ids = companies.keys(), rng = random.new(hash.digest().load_le64(0))
  rng.shuffle(edit ids)
  ids
}

// Two majorities of one company's votes have a holder in common. So if two traces reach the same
// company, one contains the other, and a company's group is the largest trace that reaches it.
fn under_any_head(ownership: Ownership, candidates: [CompanyId]) -> Groups {
  proved require every id: CompanyId { candidates.has(id) == ownership.companies.has(id) }

  claim result.follow_control(ownership.companies) and result.list_their_heads()

  var heads = Map<CompanyId, CompanyId>()
  for done, candidate in candidates {
    // A trace either takes over the whole of an earlier one, or doesn't touch it.
    invariant has_whole_traces(heads, ownership.companies)
    invariant every tried in candidates[..done] { is_placed(heads, ownership.companies, tried) }

    if heads.has(candidate) { continue }
    spec earlier = heads
    put_under(edit heads, ownership, candidate)
    proof larger_trace_takes_over(earlier, heads, ownership.companies, candidate)
  }

  proof whole_traces_follow_control(Groups { heads }, ownership.companies)
  Groups { heads }
}

fn put_under(edit heads: Map<CompanyId, CompanyId>, ownership: Ownership, head: CompanyId) {
  claim is_put_under(old heads, heads, ownership.companies, head)

  findings = ownership.controlled_by(head)
  for at, finding in findings {
    invariant every id: CompanyId {
      heads.get(id)
        == if findings[..at].any(it => it.company == id) { some(head) } else { (old heads).get(id) }
    }

    heads[finding.company] = head
  }

  if not findings.is_empty() { heads[head] = head }
}

// Gives each group the first id among those that control its head.
fn Groups.rename_circles(edit self, ownership: Ownership, candidates: [CompanyId]) {
  proved require every id: CompanyId { candidates.has(id) == ownership.companies.has(id) }
  proved require @follow_control(ownership.companies) and @list_their_heads()

  claim @follow_control(ownership.companies) and @have_first_ids(ownership.companies)

  var names = Map<CompanyId, CompanyId>()
  for id, head in @heads {
    invariant every named, name in names { name == named }
    invariant every other, top in @heads {
      if other == top and not _rest.has(other) and is_in_circle(ownership.companies, other) {
        names.has(other)
      }
    }

    if id == head and @is_held_from_within(head, ownership.companies) { names[head] = head }
  }

  var below_circles = Set<CompanyId>()
  for done, candidate in candidates {
    invariant are_names(names, ownership.companies)
    invariant every other, top in @heads {
      if other == top and is_in_circle(ownership.companies, other) { names.has(other) }
    }

    invariant every id in below_circles {
      not is_or_controls(ownership.companies, id, @head_of(id))
    }

    invariant every tried in candidates[..done] {
      is_outranked(self, names, ownership.companies, tried)
    }

    head = @head_of(candidate)
    edit name = names.get(head) else continue
    if name <= candidate or below_circles.has(candidate) { continue }
    controlled = ownership.controlled_by(candidate).map(finding => finding.company)
    prove every id: CompanyId {
      controlled.has(id) == controls(ownership.companies, candidate, id)
    }

    proof below_is_not_in_circle(self, ownership.companies, candidate)
    if controlled.has(head) { name = candidate } else { below_circles.extend(controlled) }
  }

  for _, edit head in @heads {
    if names.get(head) is some(name) { head = name }
  }

  proof renaming_follows_control(old self, self, names, ownership.companies)
  proof renaming_gives_first_ids(old self, self, names, ownership.companies)
}

// Only such a head can be controlled by another company in its group.
fn Groups.is_held_from_within(self, head: CompanyId, companies: Companies) -> Bool {
  proved require @follow_control(companies) and @head_of(head) == head

  claim result or not is_in_circle(companies, head)

  company = companies[head]
  within = company.holdings.filter(holding => @head_of(holding.holder) == head)
  proof circle_is_held_from_within(self, companies, head)
  2 * within.sum(holding => holding.votes) > company.total_votes
}

pub fn Groups.head_of(self, id: CompanyId) -> CompanyId { @heads.get(id) else id }
