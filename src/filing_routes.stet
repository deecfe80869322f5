// The routes that take a filing from its upload to a decision.
import json { Json }
import server/http { Created, Reply, Request, Response, SignedIn }
import server/verbs { Verbs }
import ./filing { Filing }
import ./state { database }

pub fn add_routes(edit router: http.Router<Text>) {
  // allow(mass-assignment): a Filing is exactly what the analyst sent.
  router.write("POST /filings", stage)
}

data Staged is Json { id: Text }

fn stage(caller: SignedIn<Text>, request: Request, filing: Filing) -> Response {
  database.write(request, caller, (state, tx) => {
    id = tx.new_id()
    state.filings.insert(id, filing)
    Created(Staged { id }).respond()
  })
}
