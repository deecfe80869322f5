// The companies whose names or total votes differ between two states of the register.
import json { Json }
import ./company { Company, CompanyId, Name, Votes }
import ./control { Companies }

pub data Particulars is Json { name: Name, total_votes: Votes }

// A new company has no `before`.
pub data CompanyChange { company: CompanyId, before: Particulars?, after: Particulars }
pub CompanyChange is Json { writes_null = true }

spec fn particulars_in(companies: Companies, id: CompanyId) -> Particulars? {
  // A new field of Company won't compile until it's listed here, so no preview omits it unnoticed.
  Company { id: _, name, total_votes, holdings: _ } = try companies.get(id)
  Particulars { name, total_votes }
}

// These are just the companies that are new or have other particulars, each with its own.
pub spec fn are_company_changes(
  shown: [CompanyChange],
  before: Companies,
  after: Companies,
) -> Bool {
  (every change in shown {
    change.before == particulars_in(before, change.company)
      and particulars_in(after, change.company) == change.after
      and change.before != change.after
  })
    and every id, _ in after {
      particulars_in(before, id) == particulars_in(after, id)
        or shown.any(change => change.company == id)
    }
}

fn particulars_of(company: Company) -> Particulars {
  Particulars { name: company.name, total_votes: company.total_votes }
}

// A filing removes no company, so `after` has all of them.
pub fn company_changes(before: Companies, after: Companies) -> List<CompanyChange> {
  claim are_company_changes(result, before, after)

  var changes = List<CompanyChange>()
  for id, company in after {
    (was, now) = (before.get(id).map(particulars_of), particulars_of(company))
    if was != now {
      changes.push(CompanyChange { company: id, before: was, after: now })
    }
  }

  changes.sort_by(change => change.company[..])
  changes
}
