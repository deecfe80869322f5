// Lemmas about groups.
part of groups

// Each head has all that it controls under it, and nothing else.
spec fn has_whole_traces(heads: Map<CompanyId, CompanyId>, companies: Companies) -> Bool {
  every id, head in heads {
    companies.has(head)
      and is_or_controls(companies, head, id)
      and heads.get(head) == head
      and every other: CompanyId {
        if is_or_controls(companies, head, other) { heads.get(other) == head }
      }
  }
}

spec fn controls_nothing(companies: Companies, id: CompanyId) -> Bool {
  every other: CompanyId { not controls(companies, id, other) }
}

spec fn is_placed(heads: Map<CompanyId, CompanyId>, companies: Companies, id: CompanyId) -> Bool {
  heads.has(id) or controls_nothing(companies, id)
}

spec fn is_put_under(
  before: Map<CompanyId, CompanyId>,
  after: Map<CompanyId, CompanyId>,
  companies: Companies,
  head: CompanyId,
) -> Bool {
  every id: CompanyId {
    after.get(id)
      == if controls(companies, head, id)
          or (id == head and not controls_nothing(companies, head)) {
            some(head)
          } else {
            before.get(id)
          }
  }
}

spec fn are_names(names: Map<CompanyId, CompanyId>, companies: Companies) -> Bool {
  every head, name in names {
    name == head or (name < head and companies.has(name) and controls(companies, name, head))
  }
}

proof fn larger_trace_takes_over(
  before: Map<CompanyId, CompanyId>,
  after: Map<CompanyId, CompanyId>,
  companies: Companies,
  top: CompanyId,
) {
  require has_whole_traces(before, companies), is_put_under(before, after, companies, top)
  require companies.has(top), not before.has(top)

  claim has_whole_traces(after, companies)

  control.is_itself(companies, top)
  prove every id, head in before {
    every other: CompanyId {
      if is_or_controls(companies, head, other) and is_or_controls(companies, top, other) {
        is_or_controls(companies, top, id)
      }
    }
  } by {
    control.controllers_are_nested(companies, top, head, other)
    control.control_passes_down(companies, top, head, id)
  }
}

proof fn whole_traces_follow_control(groups: Groups, companies: Companies) {
  require has_whole_traces(groups.heads, companies)
  require every id, _ in companies { is_placed(groups.heads, companies, id) }

  claim groups.follow_control(companies)

  prove every controller: CompanyId, id: CompanyId {
    if companies.has(controller) and controls(companies, controller, id) {
      groups.head_of(controller) == groups.head_of(id)
    }
  } by {
    control.control_passes_down(companies, groups.head_of(controller), controller, id)
  }
}

spec fn is_renamed(before: Groups, after: Groups, names: Map<CompanyId, CompanyId>) -> Bool {
  every id: CompanyId {
    after.heads.get(id) == before.heads.get(id).map(head => names.get(head) else head)
  }
}

proof fn renaming_follows_control(
  before: Groups,
  after: Groups,
  names: Map<CompanyId, CompanyId>,
  companies: Companies,
) {
  require before.follow_control(companies),
    are_names(names, companies),
    is_renamed(before, after, names)
  require every head, _ in names { before.heads.has(head) }

  claim after.follow_control(companies)

  prove every id: CompanyId {
    after.head_of(id) == (names.get(before.head_of(id)) else before.head_of(id))
  }

  prove every id: CompanyId { is_or_controls(companies, after.head_of(id), id) } by {
    control.control_passes_down(companies, after.head_of(id), before.head_of(id), id)
  }
}

spec fn is_in_circle(companies: Companies, head: CompanyId) -> Bool {
  any id, _ in companies { controls(companies, id, head) }
}

spec fn Groups.list_their_heads(self) -> Bool {
  every _, head in @heads { @heads.get(head) == head }
}

spec fn Groups.hold_most_of(self, companies: Companies, head: CompanyId) -> Bool {
  companies.get(head) is some(company)
    and 2 * company.holdings.sum(holding => if @head_of(holding.holder) == head {
      holding.votes
    } else {
      0
    }) > company.total_votes
}

spec fn is_outranked(
  groups: Groups,
  names: Map<CompanyId, CompanyId>,
  companies: Companies,
  id: CompanyId,
) -> Bool {
  if is_or_controls(companies, id, groups.head_of(id))
      and names.get(groups.head_of(id)) is some(name) {
    name <= id
  } else {
    true
  }
}

proof fn circle_is_held_from_within(groups: Groups, companies: Companies, head: CompanyId) {
  require groups.follow_control(companies), groups.head_of(head) == head

  claim if is_in_circle(companies, head) { groups.hold_most_of(companies, head) }
}

proof fn below_is_not_in_circle(groups: Groups, companies: Companies, top: CompanyId) {
  require groups.follow_control(companies), companies.has(top)

  claim every id: CompanyId {
    if controls(companies, top, id) and is_or_controls(companies, id, groups.head_of(id)) {
      is_or_controls(companies, top, groups.head_of(top))
    }
  } by {
    control.control_passes_down(companies, top, id, groups.head_of(id))
  }
}

proof fn renaming_gives_first_ids(
  before: Groups,
  after: Groups,
  names: Map<CompanyId, CompanyId>,
  companies: Companies,
) {
  require before.follow_control(companies), before.list_their_heads()
  require are_names(names, companies), is_renamed(before, after, names)
  require every id, head in before.heads {
    if id == head and is_in_circle(companies, id) { names.has(id) }
  }

  require every id, _ in companies { is_outranked(before, names, companies, id) }

  claim after.have_first_ids(companies)

  prove every id, _ in companies {
    if controls(companies, id, after.head_of(id)) { after.head_of(id) < id }
  } by {
    head = before.head_of(id)
    control.control_passes_down(companies, id, after.head_of(id), head)
  }
}
