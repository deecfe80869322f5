// Lemmas about control.
part of control

proof fn one_more_holder(holders: [CompanyId], holder: CompanyId, holdings: [Holding]) {
  require not holders.has(holder)

  claim votes_of_all(holders + [holder], holdings)
    == votes_of_all(holders, holdings) + votes_of(holder, holdings)
}

proof fn more_holders(few: [CompanyId], many: [CompanyId], holdings: [Holding]) {
  require every holder in few { many.has(holder) }

  claim votes_of_all(few, holdings) <= votes_of_all(many, holdings)
}

proof fn trace_is_exact(companies: Companies, controller: CompanyId, findings: [Finding]) {
  require is_established(companies, controller, findings)
  require is_closed(companies, bloc(controller, findings))

  claim every id: CompanyId {
    bloc(controller, findings).has(id) == is_or_controls(companies, controller, id)
  }

  findings_are_reached(companies, controller, findings, findings.size)

  prove every id: CompanyId, steps: Steps {
    if reaches(companies, controller, id, steps.count) { bloc(controller, findings).has(id) }
  } by {
    nothing_escapes(companies, bloc(controller, findings), controller, id, steps.count)
  }
}

proof fn findings_are_reached(
  companies: Companies,
  top: CompanyId,
  findings: [Finding],
  count: Int,
) {
  require is_established(companies, top, findings), 0 <= count <= findings.size
  decreases count

  claim every id in bloc(top, findings[..count]) { reaches(companies, top, id, count) }

  if count > 0 {
    findings_are_reached(companies, top, findings, count - 1)
    earlier = bloc(top, findings[..count - 1])
    prove every id in earlier { reaches(companies, top, id, count) } by {
      more_steps(companies, top, id, count - 1, count)
    }

    last = findings[count - 1]
    prove establishes(companies, earlier, last)
  }
}

proof fn nothing_escapes(
  companies: Companies,
  holders: [CompanyId],
  top: CompanyId,
  id: CompanyId,
  steps: Int,
) {
  require is_closed(companies, holders), holders.has(top), reaches(companies, top, id, steps)
  decreases steps

  claim holders.has(id)

  if id != top and companies.get(id) is some(company) {
    prove every holding in company.holdings {
      if reaches(companies, top, holding.holder, steps - 1) { holders.has(holding.holder) }
    } by {
      nothing_escapes(companies, holders, top, holding.holder, steps - 1)
    }
  }
}

proof fn more_steps(companies: Companies, top: CompanyId, id: CompanyId, few: Int, many: Int) {
  require few <= many, reaches(companies, top, id, few)
  decreases few

  claim reaches(companies, top, id, many)

  if id != top and companies.get(id) is some(company) {
    prove every holding in company.holdings {
      if reaches(companies, top, holding.holder, few - 1) {
        reaches(companies, top, holding.holder, many - 1)
      }
    } by {
      more_steps(companies, top, holding.holder, few - 1, many - 1)
    }
  }
}

proof fn reached(companies: Companies, top: CompanyId, id: CompanyId, count: Int) {
  require reaches(companies, top, id, count)

  claim is_or_controls(companies, top, id)
}

proof fn steps_add_up(
  companies: Companies,
  top: CompanyId,
  middle: CompanyId,
  id: CompanyId,
  upper: Int,
  lower: Int,
) {
  require upper >= 0, lower >= 0
  require reaches(companies, top, middle, upper), reaches(companies, middle, id, lower)
  decreases lower

  claim reaches(companies, top, id, upper + lower)

  if id == middle {
    more_steps(companies, top, id, upper, upper + lower)
  } else if companies.get(id) is some(company) {
    prove every holding in company.holdings {
      if reaches(companies, middle, holding.holder, lower - 1) {
        reaches(companies, top, holding.holder, upper + lower - 1)
      }
    } by {
      steps_add_up(companies, top, middle, holding.holder, upper, lower - 1)
    }
  }
}

// Whoever controls a company controls all that it does.
pub proof fn control_passes_down(
  companies: Companies,
  top: CompanyId,
  middle: CompanyId,
  id: CompanyId,
) {
  require is_or_controls(companies, top, middle), is_or_controls(companies, middle, id)

  claim is_or_controls(companies, top, id)

  prove every upper: Steps, lower: Steps {
    if reaches(companies, top, middle, upper.count)
        and reaches(companies, middle, id, lower.count) {
      is_or_controls(companies, top, id)
    }
  } by {
    steps_add_up(companies, top, middle, id, max(upper.count, 0), max(lower.count, 0))
  }
}

// Two majorities of one company's votes have a holder in common, which both reached a step earlier.
proof fn majorities_overlap(
  companies: Companies,
  first: CompanyId,
  second: CompanyId,
  id: CompanyId,
  first_steps: Int,
  second_steps: Int,
) {
  require reaches(companies, first, id, first_steps), reaches(companies, second, id, second_steps)
  decreases first_steps

  claim is_or_controls(companies, first, second) or is_or_controls(companies, second, first)

  if id == first {
    reached(companies, second, id, second_steps)
  } else if id == second {
    reached(companies, first, id, first_steps)
  } else if companies.get(id) is some(company) {
    common = company.holdings.first_where(
      holding => reaches(companies, first, holding.holder, first_steps - 1)
        and reaches(companies, second, holding.holder, second_steps - 1)
    )
    if common is some(holding) {
      majorities_overlap(
        companies,
        first,
        second,
        holding.holder,
        first_steps - 1,
        second_steps - 1,
      )
    }
  }
}

// No company has two rival controllers: of any two, one controls the other.
pub proof fn controllers_are_nested(
  companies: Companies,
  first: CompanyId,
  second: CompanyId,
  id: CompanyId,
) {
  require is_or_controls(companies, first, id), is_or_controls(companies, second, id)

  claim is_or_controls(companies, first, second) or is_or_controls(companies, second, first)

  prove every one: Steps, other: Steps {
    if reaches(companies, first, id, one.count) and reaches(companies, second, id, other.count) {
      is_or_controls(companies, first, second) or is_or_controls(companies, second, first)
    }
  } by {
    majorities_overlap(companies, first, second, id, one.count, other.count)
  }
}

pub proof fn is_itself(companies: Companies, id: CompanyId) {
  claim is_or_controls(companies, id, id)
}

// Exactly half never gives control, even with the votes of every company that is controlled.
pub proof fn control_takes_a_majority(companies: Companies, controller: CompanyId, id: CompanyId) {
  require controls(companies, controller, id)

  claim companies.get(id) is some(company) and has_majority(companies, controller, company)
}

pub spec fn has_majority(companies: Companies, top: CompanyId, company: Company) -> Bool {
  held = company.holdings.sum(holding => if is_or_controls(companies, top, holding.holder) {
    holding.votes
  } else {
    0
  })

  2 * held > company.total_votes
}
