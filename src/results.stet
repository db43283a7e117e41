// The route by which a lead lists the grades of an endpoint's finished sessions.
import error
import json { Json }
import server/http { Request, Staff }
import server/verbs { Verbs }
import ./access
import ./grading { Grade }
import ./paging { Paging }
import ./state { database, EndpointName, Session }

pub fn add_routes(edit router: http.Router<Text>) {
  router.read("GET /endpoints/:name/results", list_results)
}

data Result is Json { session: Text, developer: Text, version: Int, seed: Int, grade: Grade? }

data ResultList { results: List<Result>, next: Text? }
ResultList is Json { writes_null = true }

fn list_results(
  lead: Staff<Text>,
  request: Request,
  name: EndpointName,
  paging: Paging,
) -> ResultList {
  people = database.members()
  caller = http.caller_of_staff(lead)
  database.read(request, state => {
    if not state.latest_versions.has(name) { fail error.not_found() }
    newest_first = state.sessions.all_with_key(it => it.finished_on, name).reversed()
    page = newest_first.page(paging.cursor, paging.limit, (id, stored) => {
      Session { version, seed, grade, .. } = access.review(state, caller, id).session(state)
      developer = people.get(stored.owner) else panic("accounts are never removed")
      Result { session: id, developer: developer.name, version, seed, grade }
    })

    ResultList { results: page.items, next: page.next }
  })
}
