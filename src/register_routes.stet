// The routes that read the register, as it is now or as it was at an earlier version.
import error
import json { Json }
import server/http { Request, SignedIn }
import server/verbs { Verbs }
import ./company { Company, CompanyId }
import ./control { Finding, Ownership }
import ./groups { Groups }
import ./register { Register }
import ./state { database }

pub fn add_routes(edit router: http.Router<Text>) {
  router.read("GET /companies/:id", show_company)
}

pub data AsOf { version: Size? = none }
pub AsOf is http.Query

// The version that was asked for, or else the latest.
pub fn AsOf.version_in(self, register: Register) -> Int {
  version = @version else return register.version
  if version > register.version { fail error.not_found("The register has no such version.") }
  version
}

data CompanyView is Json {
  version: Int,
  company: Company,
  group: CompanyId,
  controls: List<Finding>,
}

fn show_company(_: SignedIn<Text>, request: Request, id: CompanyId, as_of: AsOf) -> CompanyView {
  database.read(request, state => {
    version = as_of.version_in(state.register)
    ownership = Ownership(state.register.at(version).companies)
    CompanyView {
      version,
      company: error.found(ownership.companies.get(id)),
      group: Groups(ownership).head_of(id),
      controls: ownership.controlled_by(id),
    }
  })
}
