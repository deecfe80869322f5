// The routes that take a filing from its upload to a decision.
import json { Json }
import server/http { Created, Reply, Request, Response, SignedIn }
import server/verbs { Verbs }
import ./filing { Filing, Problem }
import ./state { database }

pub fn add_routes(edit router: http.Router<Text>) {
  // allow(mass-assignment): a Filing is exactly what the analyst sent.
  router.write("POST /filings", stage)
}

data Staged is Json { id: Text }
data Rejection is Json { error: Text, message: Text, problems: List<Problem> }

fn stage(caller: SignedIn<Text>, request: Request, filing: Filing) -> Response {
  database.write(request, caller, (state, tx) => {
    problems = filing.problems(_ => false)  // There's no register yet.
    if not problems.is_empty() {
      message = "The filing has {problems.size.with_noun("problem", "problems")}."
      return http.json(422, json.encode(Rejection { error: "invalid_filing", message, problems }))
    }

    id = tx.new_id()
    state.filings.insert(id, filing)
    Created(Staged { id }).respond()
  })
}
