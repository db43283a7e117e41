// The routes that finish a session and show how it went.
import json { Json }
import server/http { Request, Response }
import server/private_rows { Private }
import server/verbs { Verbs }
import ./access { Viewer }
import ./accounts { Developer }
import ./contract { Contract }
import ./findings
import ./grading { Grade, Remark }
import ./history { Call, Transcript }
import ./records
import ./sessions
import ./state { database, Session, State }

pub fn add_routes(edit router: http.Router<Text>) {
  router.write("POST /sessions/:id/finish", finish)
}

data Report is Json { grade: Grade, findings: List<Remark> }

fn report(session: Session, remarks: List<Remark>) -> Report {
  Report { grade: session.grade else panic("a finished session has a grade"), findings: remarks }
}

// The report is saved, so a later release's way of grading can't change it. Finishing again just
// shows it.
fn finish(developer: Developer, request: Request, id: Str) -> Response {
  database.write(request, developer.caller, (state, tx) => {
    viewer = access.writer_for(tx)
    var session = viewer.session(state, id)
    if state.remarks.get(id) is some(saved) {
      return http.json_of(200, report(session, viewer.open(saved)))
    }

    calls = state.calls.all().under(id).values().map(stored => viewer.open(stored))
    seen = transcript(state, viewer, id, sessions.script_of(state, session).contract, calls)
    remarks = findings.study(calls, seen).map(finding => grading.remark_on(seen, finding))
    session.grade = grading.grade(calls, remarks)
    state.sessions.put(id, Private(tx.user_id, session))
    state.remarks.insert(id, Private(tx.user_id, remarks))
    http.json_of(200, report(session, remarks))
  })
}

fn transcript(
  state: State,
  viewer: Viewer,
  id: Str,
  contract: Contract,
  calls: [Call],
) -> Transcript {
  var furthest: Size = 0
  for call in calls {
    if call.seen.answer is :page(page) { furthest = max(furthest, page.end) }
  }

  listed = List.filled_by(
    furthest,
    position => records.record(state, viewer, id, contract, position + 1).reference,
  )
  Transcript { contract, calls: calls.map(call => call.seen), listed }
}
