// Lemmas about control.
part of control

proof fn one_more_holder(holders: [CompanyId], holder: CompanyId, holdings: [Holding]) {
  require not holders.has(holder)

  claim votes_of_all(holders + [holder], holdings)
    == votes_of_all(holders, holdings) + votes_of(holder, holdings)
}

proof fn more_holders(few: [CompanyId], many: [CompanyId], holdings: [Holding]) {
  require every holder in few { many.has(holder) }

  claim votes_of_all(few, holdings) <= votes_of_all(many, holdings)
}

proof fn trace_is_exact(companies: Companies, controller: CompanyId, findings: [Finding]) {
  require is_established(companies, controller, findings)
  require is_closed(companies, bloc(controller, findings))

  claim every id: CompanyId {
    bloc(controller, findings).has(id) == is_or_controls(companies, controller, id)
  }

  findings_are_reached(companies, controller, findings, findings.size)
  prove findings[..findings.size] == findings
  prove every id in bloc(controller, findings) { is_or_controls(companies, controller, id) } by {
    reached(companies, controller, id, findings.size)
  }

  prove every id: CompanyId, steps: Steps {
    if reaches(companies, controller, id, steps.count) { bloc(controller, findings).has(id) }
  } by {
    nothing_escapes(companies, bloc(controller, findings), controller, id, steps.count)
  }
}

proof fn findings_are_reached(
  companies: Companies,
  top: CompanyId,
  findings: [Finding],
  count: Int,
) {
  require is_established(companies, top, findings), 0 <= count <= findings.size
  decreases count

  claim every id in bloc(top, findings[..count]) { reaches(companies, top, id, count) }

  if count > 0 {
    findings_are_reached(companies, top, findings, count - 1)
    earlier = bloc(top, findings[..count - 1])
    prove every id in earlier { reaches(companies, top, id, count) } by {
      more_steps(companies, top, id, count - 1, count)
    }

    last = findings[count - 1]
    prove establishes(companies, earlier, last)
    prove last.votes_held == votes_of_all(earlier, companies[last.company].holdings)
    prove reaches(companies, top, last.company, count)
    prove bloc(top, findings[..count]) == earlier + [last.company]
  }
}

proof fn nothing_escapes(
  companies: Companies,
  holders: [CompanyId],
  top: CompanyId,
  id: CompanyId,
  steps: Int,
) {
  require is_closed(companies, holders), holders.has(top), reaches(companies, top, id, steps)
  decreases steps

  claim holders.has(id)

  if id != top and companies.get(id) is some(company) {
    prove every holding in company.holdings {
      if reaches(companies, top, holding.holder, steps - 1) { holders.has(holding.holder) }
    } by {
      nothing_escapes(companies, holders, top, holding.holder, steps - 1)
    }
  }
}

proof fn more_steps(companies: Companies, top: CompanyId, id: CompanyId, few: Int, many: Int) {
  require few <= many, reaches(companies, top, id, few)
  decreases few

  claim reaches(companies, top, id, many)

  if id != top and companies.get(id) is some(company) {
    prove every holding in company.holdings {
      if reaches(companies, top, holding.holder, few - 1) {
        reaches(companies, top, holding.holder, many - 1)
      }
    } by {
      more_steps(companies, top, holding.holder, few - 1, many - 1)
    }
  }
}

proof fn reached(companies: Companies, top: CompanyId, id: CompanyId, count: Int) {
  require reaches(companies, top, id, count)

  claim is_or_controls(companies, top, id)

  prove reaches(companies, top, id, Steps { count }.count)
}
