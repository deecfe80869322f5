// The routes that take a filing from its upload to a decision.
import error
import json { Json }
import server/http { Created, Reply, Request, Response, SignedIn }
import server/saved_state { Tx }
import server/store
import server/verbs { Verbs }
import ./access
import ./docket { Decision, Docket, Signature, Status, max_corrections }
import ./filing { Filing, Problem }
import ./overtaken { has_overtaken }
import ./preview { Comparison, Preview }
import ./route_limits { heavy_work }
import ./state { State, database, signature }
import ./transfer { Shortfall }

pub fn add_routes(edit router: http.Router<Text>) {
  router.with(http.Options { max_body: 4 << 20, cpu: 2s }, group => {
    // allow(mass-assignment): a Filing is exactly what the analyst sent.
    group.write("POST /filings", stage)

    // allow(mass-assignment): so is a correction.
    group.write("PUT /filings/:id", correct)
  })

  router.read("GET /filings", list)
  router.read("GET /filings/:id", show)
  router.read("GET /filings/:id/contents", show_contents)
  router.write("DELETE /filings/:id", withdraw)
  router.with(heavy_work, group => {
    group.read("GET /filings/:id/preview", show_preview)
    group.read("GET /previews", preview_together)
    group.read("GET /filings/:id/scenario", show_scenario)
    group.write("POST /filings/:id/scenario", keep_as_scenario)
    group.write("POST /filings/:id/commit", commit)
  })
}

data DocketView is Json {
  id: Text,
  title: Text,
  status: Status,
  staged: Signature,
  corrected: List<Signature>?,  // Left out if there are none.
  kept: Decision?,
  committed: Decision?,
}

fn view_of(id: Str, docket: Docket) -> DocketView {
  Docket { title, staged, kept, committed, .. } = docket
  corrected = if docket.corrected.is_empty() { none } else { some(docket.corrected) }
  DocketView { id, title, status: docket.status(), staged, corrected, kept, committed }
}

data Rejection is Json { error: Text, message: Text, problems: List<Problem> }

// The reply that refuses the filing, if it has any problems.
fn rejection_of(filing: Filing, state: State) -> Response? {
  problems = filing.problems(company => state.register.has_company(company))
  if problems.is_empty() { return none }

  message = "The filing has {problems.size.with_noun("problem", "problems")}."
  http.json(422, json.encode(Rejection { error: "invalid_filing", message, problems }))
}

fn stage(caller: SignedIn<Text>, request: Request, filing: Filing) -> Response {
  database.write(request, caller, (state, tx) => {
    // An id that's worked out from the stored ones could be a withdrawn filing's.
    claim before store.Table<Text, Filing>.insert(_, key, _) { Tx.new_id returned key }

    if rejection_of(filing, state) is some(rejection) { return rejection }

    id = tx.new_id()
    state.filings.insert(id, filing)
    docket = Docket {
      title: filing.title,
      staged: signature(tx),
      staged_on: state.register.version,
    }

    state.dockets.insert(id, docket)
    Created(view_of(id, docket)).respond()
  })
}

type PageSize = Int where 1 <= it <= 200
data Wanted is http.Query { status: Status? = none, from: Text = "", limit: PageSize = 50 }
data DocketPage { filings: List<DocketView>, next: Text? }
DocketPage is Json { writes_null = true }

fn list(_: SignedIn<Text>, request: Request, wanted: Wanted) -> DocketPage {
  database.read(request, state => {
    page = state.dockets.all().reversed().page(wanted.from, wanted.limit, (id, docket) => {
      if wanted.status is none or wanted.status == docket.status() {
        view_of(id, docket)
      } else {
        none
      }
    })

    DocketPage { filings: page.items, next: page.next }
  })
}

fn show(_: SignedIn<Text>, id: Str) -> DocketView {
  view_of(id, error.found(database.state().dockets.get(id)))
}

fn show_contents(_: SignedIn<Text>, request: Request, id: Str) -> Response {
  database.read(request, state => http.json_of(200, state.filing(id)))
}

data ShortOfVotes is Json {
  error: Text,
  message: Text,
  filing: Text,
  transfer: Int,
  available: Int,
}

fn short_of_votes(id: Str, short: Shortfall) -> Response {
  http.json(409, json.encode(ShortOfVotes {
    error: "short_of_votes",
    message: "A transfer moves more votes than its giver has.",
    filing: id,
    transfer: short.transfer,
    available: short.available,
  }))
}

// A committed filing goes on showing the preview that it was committed on.
fn show_preview(_: SignedIn<Text>, request: Request, id: Str) -> Response {
  database.read(request, state => {
    docket = error.found(state.dockets.get(id))
    version = docket.committed?.reviewed_version else state.register.version
    http.json_of(200, Preview(state, id, docket, version)) catch Shortfall(short) {
      short_of_votes(id, short)
    }
  })
}

// The docket of a filing that hasn't been committed.
fn open_docket(state: State, id: Str) -> Docket {
  docket = error.found(state.dockets.get(id))
  if docket.status() is :committed {
    fail error.conflict("This filing has been committed.", code: "already_committed")
  }

  docket
}

fn already_kept() -> error.Error {
  error.conflict("This filing is already a scenario.", code: "already_kept")
}

data Together is http.Query { filings: Text }

fn Together.ids(self) -> List<Text> {
  ids = @filings.split(',').map(id => Text(id))
  if not 2 <= ids.size <= 10 or Set.of(ids).size < ids.size {
    fail error.bad_request("Name 2 to 10 different filings.")
  }

  ids
}

// This commits the filings to a copy of the data, so it can't differ from what their commits do.
fn preview_together(_: SignedIn<Text>, request: Request, together: Together) -> Response {
  ids = together.ids()
  database.read(request, state => {
    // An unknown id is refused first, wherever it is in the list.
    for id in ids { _ = error.found(state.dockets.get(id)) }
    for id in ids { _ = open_docket(state, id) }

    var trial = copy state
    for id in ids {
      filing = state.filing(id)

      // allow(lost-edit): a preview saves nothing.
      trial.register.commit(filing) catch short { return short_of_votes(id, short) }
      trial.check_register_quota()
    }

    http.json_of(200, Comparison(state.register, trial.register))
  })
}

// This is kept as text, since a number that's too large for an Int is stale, and not malformed.
type WholeNumber = Text
  where not it.is_empty() and it.bytes.all(byte => byte.is_digit()),
    "must be a whole number from 0 up"

// `builds_on` is the number of corrections that the sender has seen.
data Basis { builds_on: WholeNumber? = none }
Basis is http.Query { null_is_none = false }

fn Basis.is_current(self, docket: Docket, sender: Str) -> Bool {
  if @builds_on is some(seen) { return seen.to_int() == docket.corrected.size }
  latest = docket.corrected.last() else return true
  latest.member == sender
}

// The docket of a filing that the caller may now replace with this one.
fn docket_to_correct(state: State, tx: Tx, id: Str, basis: Basis, filing: Filing) -> Docket {
  if filing.is_empty() {
    fail error.bad_request(
      "A correction replaces the whole filing, so it needs a company, a return or a transfer."
    )
  }

  docket = open_docket(state, id)
  if docket.status() is :scenario { fail already_kept() }
  if not access.may_correct(tx, docket) {
    fail error.forbidden("Ask its author or a senior analyst to correct this filing.")
  }

  if docket.corrected.size >= max_corrections {
    fail error.conflict(
      "A filing can be corrected {max_corrections} times. Withdraw it, and upload it again.",
      code: "too_many_corrections",
    )
  }

  if not basis.is_current(docket, tx.user_id) {
    fail error.conflict(
      "Read the filing as it is now, and send the number of its corrections as builds_on.",
      code: "stale_correction",
    )
  }

  docket
}

fn correct(
  caller: SignedIn<Text>,
  request: Request,
  id: Str,
  basis: Basis,
  filing: Filing,
) -> Response {
  database.write(request, caller, (state, tx) => {
    // It stores just what was sent, with one more correction on its record, or changes nothing.
    claim identical(state, old state)
      or (state.filings.row(id) == filing
        and (old state).dockets.row(id) is some(was)
        and state.dockets.row(id)?.corrected.size == was.corrected.size + 1)
    claim identical(state.register, (old state).register)

    // No correction replaces another member's, unless its sender says that they've seen it.
    claim if (old state).dockets.row(id) is some(was)
        and was.corrected.last() is some(latest)
        and latest.member != old tx.user_id {
      identical(state, old state) or basis.builds_on?.to_int() == was.corrected.size
    }

    var docket = docket_to_correct(state, tx, id, basis, filing)
    if rejection_of(filing, state) is some(rejection) { return rejection }

    state.filings.put(id, filing)
    docket.title = filing.title
    docket.corrected.push(signature(tx))
    state.dockets.put(id, docket)
    http.json_of(200, view_of(id, docket))
  })
}

fn withdraw(caller: SignedIn<Text>, request: Request, id: Str) -> Response {
  database.write(request, caller, (state, tx) => {
    docket = open_docket(state, id)
    if not access.may_withdraw(tx, docket) {
      fail error.forbidden("Ask a senior analyst to withdraw this filing.")
    }

    state.dockets.remove(id)
    state.filings.remove(id)
    if id > state.highest_withdrawn_id { state.highest_withdrawn_id = id }
    http.empty(204)
  })
}

// The bodies that keep and commit a filing. An Approval can't hold a `format.Flat<Review>`, since
// that's read last, so a 400 would no longer name the first bad field.
data Review is Json { reviewed_version: Size, reviewed_corrections: Size = 0 }

data Approval is Json {
  reviewed_version: Size,
  reviewed_corrections: Size = 0,
  overwrite: Bool = false,
}

// A filing changes only by a correction, so the number of those and the register's version say
// exactly what the reviewer saw.
fn decision_after(
  reviewed_version: Int,
  reviewed_corrections: Int,
  docket: Docket,
  state: State,
  tx: Tx,
) -> Decision {
  // The rules only see the version that's recorded, so it has to be the one that the reviewer sent.
  claim if succeeds { result.reviewed_version == reviewed_version }
  claim succeeds
    == (access.may_decide(tx)
      and reviewed_version == state.register.version
      and reviewed_corrections == docket.corrected.size)

  if not access.may_decide(tx) {
    fail error.forbidden("Only a senior analyst decides on a filing.")
  }

  version = state.register.version
  if reviewed_version != version {
    fail error.conflict(
      "The register is at version {version}. Review the filing again.",
      code: "stale_review",
    )
  }

  if reviewed_corrections != docket.corrected.size {
    fail error.conflict(
      "Review the filing as it is now, and send its preview's corrections as reviewed_corrections.",
      code: "stale_review",
    )
  }

  Decision { by: signature(tx), reviewed_version: version }
}

// Returns whether the commit replaces anything that was committed after the filing was staged.
fn Approval.overwrites(self, is_overtaken: Bool) -> Bool {
  // The rules only see the choice that's recorded, so it has to be one that the reviewer sent.
  claim if succeeds and result { @overwrite }
  claim fails == (is_overtaken and not @overwrite)

  if is_overtaken and not @overwrite {
    fail error.conflict(
      "This would replace newer filings, as its preview lists. To do so, send overwrite.",
      code: "overtaken",
    )
  }

  is_overtaken
}

// The filing was checked as it was sent. That still holds, as no company leaves the register.
fn commit(caller: SignedIn<Text>, request: Request, id: Str, sent: Approval) -> Response {
  database.write(request, caller, (state, tx) => {
    claim identical(state, old state)
      or (old state).dockets.row(id)?.corrected.size == sent.reviewed_corrections

    var docket = open_docket(state, id)
    decision = decision_after(sent.reviewed_version, sent.reviewed_corrections, docket, state, tx)
    filing = state.filing(id)
    is_overtaken = has_overtaken(state, filing, state.staged_on(id, docket))
    state.register.commit(filing) catch short { return short_of_votes(id, short) }

    // The quota comes first, so that nobody is asked to overwrite with a filing that can't fit.
    state.check_register_quota()
    docket.committed = decision
    docket.overwrote = sent.overwrites(is_overtaken)
    state.dockets.put(id, docket)
    http.json_of(200, view_of(id, docket))
  })
}

fn keep_as_scenario(caller: SignedIn<Text>, request: Request, id: Str, sent: Review) -> Response {
  database.write(request, caller, (state, tx) => {
    claim identical(state, old state)
      or (old state).dockets.row(id)?.corrected.size == sent.reviewed_corrections

    var docket = open_docket(state, id)
    decision = decision_after(sent.reviewed_version, sent.reviewed_corrections, docket, state, tx)
    if docket.status() is :scenario { fail already_kept() }

    _ = state.register.companies_after(
      state.filing(id),
      decision.reviewed_version,
    ) catch Shortfall(short) {
      return short_of_votes(id, short)
    }

    docket.kept = decision
    state.dockets.put(id, docket)
    http.json_of(200, view_of(id, docket))
  })
}

// The preview as it was when the filing was kept, whatever has been committed since.
fn show_scenario(_: SignedIn<Text>, request: Request, id: Str) -> Response {
  database.read(request, state => {
    docket = error.found(state.dockets.get(id))
    version = error.found(docket.kept).reviewed_version
    http.json_of(200, Preview(state, id, docket, version)) catch Shortfall(_) {
      panic("a scenario had the votes when it was kept")
    }
  })
}
