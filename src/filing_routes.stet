// The routes that take a filing from its upload to a decision.
import error
import json { Json }
import server/http { Created, Reply, Request, Response, SignedIn }
import server/verbs { Verbs }
import ./access
import ./docket { Docket, Signature }
import ./filing { Filing, Problem }
import ./state { database, signature }

pub fn add_routes(edit router: http.Router<Text>) {
  // allow(mass-assignment): a Filing is exactly what the analyst sent.
  router.write("POST /filings", stage)
  router.read("GET /filings", list)
  router.read("GET /filings/:id", show)
  router.read("GET /filings/:id/contents", show_contents)
  router.write("DELETE /filings/:id", withdraw)
}

data DocketView is Json { id: Text, title: Text, staged: Signature }

fn view_of(id: Str, docket: Docket) -> DocketView {
  DocketView { id, title: docket.title, staged: docket.staged }
}

data Rejection is Json { error: Text, message: Text, problems: List<Problem> }

fn stage(caller: SignedIn<Text>, request: Request, filing: Filing) -> Response {
  database.write(request, caller, (state, tx) => {
    problems = filing.problems(_ => false)  // There's no register yet.
    if not problems.is_empty() {
      message = "The filing has {problems.size.with_noun("problem", "problems")}."
      return http.json(422, json.encode(Rejection { error: "invalid_filing", message, problems }))
    }

    id = tx.new_id()
    state.filings.insert(id, filing)
    docket = Docket { title: filing.title, staged: signature(tx) }
    state.dockets.insert(id, docket)
    Created(view_of(id, docket)).respond()
  })
}

type PageSize = Int where 1 <= it <= 200
data Wanted is http.Query { from: Text = "", limit: PageSize = 50 }
data DocketPage { filings: List<DocketView>, next: Text? }
DocketPage is Json { writes_null = true }

fn list(_: SignedIn<Text>, request: Request, wanted: Wanted) -> DocketPage {
  database.read(request, state => {
    page = state.dockets.all()
      .reversed()
      .page(wanted.from, wanted.limit, (id, docket) => { view_of(id, docket) })

    DocketPage { filings: page.items, next: page.next }
  })
}

fn show(_: SignedIn<Text>, id: Str) -> DocketView {
  view_of(id, error.found(database.state().dockets.get(id)))
}

fn show_contents(_: SignedIn<Text>, request: Request, id: Str) -> Response {
  database.read(request, state => http.json_of(200, error.found(state.filings.get(id))))
}

fn withdraw(caller: SignedIn<Text>, request: Request, id: Str) -> Response {
  database.write(request, caller, (state, tx) => {
    docket = error.found(state.dockets.get(id))
    if not access.may_withdraw(tx, docket) {
      fail error.forbidden("Ask a senior analyst to withdraw this filing.")
    }

    state.dockets.remove(id)
    state.filings.remove(id)
    http.empty(204)
  })
}
