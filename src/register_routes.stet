// The routes that read the register, as it is now or as it was at an earlier version.
import error
import json { Json }
import server/http { Request, SignedIn }
import server/verbs { Verbs }
import ./company { Company, CompanyId }
import ./control { Finding, Ownership }
import ./groups { Groups }
import ./market { Figure, Figures }
import ./register { Register }
import ./route_limits { heavy_work }
import ./sales { MarketId }
import ./state { database }

pub fn add_routes(edit router: http.Router<Text>) {
  router.with(heavy_work, group => {
    group.read("GET /companies/:id", show_company)
    group.read("GET /groups", list_groups)
    group.read("GET /markets", list_markets)
    group.read("GET /markets/:id", show_market)
  })
}

data AsOf is http.Query { version: Size? = none }

// The version that was asked for, or else the latest.
fn AsOf.version_in(self, register: Register) -> Int {
  version = @version else return register.version
  if version > register.version { fail error.not_found("The register has no such version.") }
  version
}

data CompanyView is Json {
  version: Int,
  company: Company,
  group: CompanyId,
  controls: List<Finding>,
}

fn show_company(_: SignedIn<Text>, request: Request, id: CompanyId, as_of: AsOf) -> CompanyView {
  database.read(request, state => {
    version = as_of.version_in(state.register)
    ownership = Ownership(state.register.at(version).companies)
    CompanyView {
      version,
      company: error.found(ownership.companies.get(id)),
      group: Groups(ownership).head_of(id),
      controls: ownership.controlled_by(id),
    }
  })
}

data GroupView is Json { head: CompanyId, members: List<CompanyId> }
data GroupList is Json { version: Int, groups: List<GroupView> }

fn list_groups(_: SignedIn<Text>, request: Request, as_of: AsOf) -> GroupList {
  database.read(request, state => {
    version = as_of.version_in(state.register)
    ownership = Ownership(state.register.at(version).companies)
    grouping = Groups(ownership)
    by_head = ownership.companies.keys().group_by(id => grouping.head_of(id))
    var groups = by_head.map((head, members) => GroupView { head, members })
    groups.sort_by(group => group.head[..])
    GroupList { version, groups }
  })
}

fn markets_at(register: Register, version: Int) -> Map<MarketId, Figures> {
  snapshot = register.at(version)
  snapshot.markets(Groups(Ownership(snapshot.companies)))
}

data MarketSummary { market: MarketId, outside_sales: Int, hhi: Figure?, cr4: Figure? }
MarketSummary is Json { writes_null = true }
data MarketList is Json { version: Int, markets: List<MarketSummary> }

fn list_markets(_: SignedIn<Text>, request: Request, as_of: AsOf) -> MarketList {
  database.read(request, state => {
    version = as_of.version_in(state.register)
    markets = markets_at(state.register, version).map((market, figures) => {
      Figures { outside_sales, hhi, cr4, .. } = figures
      MarketSummary { market, outside_sales, hhi, cr4 }
    })

    MarketList { version, markets }
  })
}

data MarketView is Json { version: Int, market: MarketId, figures: Figures }

fn show_market(_: SignedIn<Text>, request: Request, id: MarketId, as_of: AsOf) -> MarketView {
  database.read(request, state => {
    version = as_of.version_in(state.register)
    figures = error.found(markets_at(state.register, version).get(id))
    MarketView { version, market: id, figures }
  })
}
