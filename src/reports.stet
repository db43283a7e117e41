// The routes that finish a session, which grades it, and show its report.
import error
import json { Json }
import server/http { Request, SignedIn }
import server/private_rows { Private }
import server/verbs { Verbs }
import ./access
import ./accounts { Developer }
import ./evidence
import ./grading { Grade, Remark, Undone }
import ./hand_in { HandIn }
import ./history { Call, Transcript }
import ./jobs { Imported }
import ./records
import ./sessions { LoadedSession }
import ./state { database, Session, State }

pub fn add_routes(edit router: http.Router<Text>) {
  router.with(hand_in.options, group => group.write("POST /sessions/:id/finish", finish))
  router.read("GET /sessions/:id/report", show_report)
}

pub data Report is Json {
  grade: Grade,
  findings: List<Remark>,
  undone: Undone?,
  imported: Imported?,
}

fn report(session: Session, remarks: List<Remark>) -> Report {
  grade = session.grade else panic("a finished session has a grade")
  Report { grade, findings: remarks, undone: session.undone, imported: session.imported }
}

// The report is saved, so a later release's way of grading can't change it. Finishing again just
// shows it.
fn finish(developer: Developer, id: Str, body: http.Body, sent: http.Later<HandIn>) -> Report {
  database.change(developer.caller, (state, tx) => {
    viewer = access.writer_for(tx)
    row = viewer.session(state, id)
    if state.is_finished(id) { return report(row, viewer.remarks(state, id)) }

    session = sessions.load(state, viewer, id, row)
    made = assess(state, session, hand_in.list_in(session.script.contract, body, sent))
    graded = Session {
      ..session.row,
      grade: made.grade,
      undone: made.undone,
      imported: made.imported,
    }

    state.sessions.put(id, Private(tx.user_id, graded))
    state.remarks.insert(id, Private(tx.user_id, made.findings))
    made
  })
}

fn assess(state: State, session: LoadedSession, imported: Imported?) -> Report {
  // The report is fair to the stored history, and to the pages that the client was sent.
  claim if succeeds {
    calls = session.viewer.calls(state, session.id)
    seen = transcript(state, session, calls)
    (on_calls, on_list) = (grading.remarks_on(calls, seen), jobs.remarks_on(seen, imported))
    result.findings == on_calls + on_list
      and evidence.is_fair_report(calls, seen, on_calls)
      and evidence.is_fair_to_list(seen, imported, on_list)
      and evidence.is_what_is_undone(seen, imported, result.undone)
      and result.imported == imported
      and (if imported is some(ids) {
        every kept in ids { evidence.was_shown(seen, kept) }
      })
      and result.grade == grading.grade(calls, seen.is_cut_off, result.findings, result.undone)
  }

  calls = session.viewer.calls(state, session.id)
  seen = transcript(state, session, calls)
  if imported is some(ids) and jobs.first_not_shown(seen, ids) is some(record) {
    fail error.bad_request("no call of this session gave record {record}", code: "not_shown")
  }

  remarks = grading.remarks_on(calls, seen) + jobs.remarks_on(seen, imported)
  undone = jobs.undone(seen, imported)
  grade = grading.grade(calls, seen.is_cut_off, remarks, undone)
  Report { grade, findings: remarks, undone, imported }
}

fn transcript(state: State, session: LoadedSession, calls: [Call]) -> Transcript {
  claim if succeeds {
    evidence.is_transcript_of(calls, result)
      and evidence.lists_existing_first(result)
      and result.contract == session.script.contract
      and result.is_cut_off == session.viewer.session(state, session.id).is_cut_off
      and every position, reference in result.listed {
        records.record(state, session, position + 1).reference == reference
      }
  }

  var furthest: Size = 0
  for call in calls {
    :page(page) = call.seen.answer else continue
    if page.start > furthest { panic("a cursor never skips a record") }
    furthest = max(furthest, page.end)
  }

  listed =
    List.filled_by(furthest, position => records.record(state, session, position + 1).reference)
  is_cut_off = session.viewer.session(state, session.id).is_cut_off
  Transcript {
    contract: session.script.contract,
    calls: calls.map(call => call.seen),
    listed,
    is_cut_off,
  }
}

fn show_report(developer: Developer, request: Request, id: Str) -> Report {
  database.read(request, state => report_for(state, developer.caller, id))
}

pub fn report_for(state: State, caller: SignedIn<Text>, id: Str) -> Report {
  review = access.review(state, caller, id)
  if not state.is_finished(id) {
    fail error.conflict("finish the session first", code: "unfinished")
  }

  report(review.session(state), review.remarks(state))
}
