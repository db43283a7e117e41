// The routes that finish a session and show how it went.
import error
import json { Json }
import server/http { Request, SignedIn, Staff }
import server/private_rows { Private }
import server/verbs { Verbs }
import ./access { Viewer }
import ./accounts { Developer }
import ./contract { Contract }
import ./evidence
import ./faults { Operation }
import ./grading { Grade, Remark, Undone }
import ./history { Call, Transcript }
import ./jobs { Imported }
import ./paging { Paging }
import ./records
import ./sessions
import ./state { database, EndpointName, Session, State }

pub fn add_routes(edit router: http.Router<Text>) {
  router.with(http.Options { ignores_unknown_names: true }, group => {
    group.write("POST /sessions/:id/finish", finish)
  })

  router.read("GET /sessions/:id/report", show_report)
  router.read("GET /sessions/:id/calls", show_calls)
  router.read("GET /endpoints/:name/results", list_results)
}

pub data Report is Json {
  grade: Grade,
  findings: List<Remark>,
  undone: Undone?,
  imported: Imported?,
}

fn report(session: Session, remarks: List<Remark>) -> Report {
  grade = session.grade else panic("a finished session has a grade")
  Report { grade, findings: remarks, undone: session.undone, imported: session.imported }
}

data HandIn is Json { imported: Imported?? }

// A finish can't be undone, so other fields alone are taken for a misspelling.
fn list_in(sent: HandIn, body: http.Body) -> Imported? {
  if sent.imported is some(ids) { return ids }

  // The body has been read as an object, so it has a field just if it has a quote.
  if not body.bytes.has('"') { return none }
  fail error.with_field(error.bad_request("is needed if the body has other fields"), "imported")
}

// The report is saved, so a later release's way of grading can't change it. Finishing again just
// shows it. The body is read only if there's a list to hand in, and otherwise may be anything.
fn finish(developer: Developer, id: Str, body: http.Body, sent: http.Later<HandIn>) -> Report {
  database.change(developer.caller, (state, tx) => {
    viewer = access.writer_for(tx)
    var session = viewer.session(state, id)
    if state.is_finished(id) { return report(session, viewer.remarks(state, id)) }

    contract = sessions.script_of(state, session).contract
    imported = if contract.imports() and body.bytes.size > 0 {
      list_in(sent.read(), body)
    } else {
      none
    }

    made = assess(state, viewer, id, contract, imported)
    session = Session { ..session, grade: made.grade, undone: made.undone, imported: made.imported }
    state.sessions.put(id, Private(tx.user_id, session))
    state.remarks.insert(id, Private(tx.user_id, made.findings))
    made
  })
}

fn assess(
  state: State,
  viewer: Viewer,
  id: Str,
  contract: Contract,
  imported: Imported?,
) -> Report {
  // The report is fair to the stored history, and to the pages that the client was sent.
  claim if succeeds {
    calls = viewer.calls(state, id)
    seen = transcript(state, viewer, id, contract, calls)
    (on_calls, on_list) = (grading.remarks_on(calls, seen), jobs.remarks_on(seen, imported))
    result.findings == on_calls + on_list
      and evidence.is_fair_report(calls, seen, on_calls)
      and evidence.is_fair_to_list(seen, imported, on_list)
      and evidence.is_what_is_undone(seen, imported, result.undone)
      and result.imported == imported
      and (if imported is some(ids) {
        every kept in ids { evidence.was_shown(seen, kept) }
      })
      and result.grade == grading.grade(calls, seen.is_cut_off, result.findings, result.undone)
  }

  calls = viewer.calls(state, id)
  seen = transcript(state, viewer, id, contract, calls)
  if imported is some(ids) and jobs.first_not_shown(seen, ids) is some(record) {
    fail error.bad_request("no call of this session gave record {record}", code: "not_shown")
  }

  remarks = grading.remarks_on(calls, seen) + jobs.remarks_on(seen, imported)
  undone = jobs.undone(seen, imported)
  grade = grading.grade(calls, seen.is_cut_off, remarks, undone)
  Report { grade, findings: remarks, undone, imported }
}

fn transcript(
  state: State,
  viewer: Viewer,
  id: Str,
  contract: Contract,
  calls: [Call],
) -> Transcript {
  claim if succeeds {
    evidence.is_transcript_of(calls, result)
      and evidence.lists_existing_first(result)
      and result.contract == contract
      and result.is_cut_off == viewer.session(state, id).is_cut_off
      and every position, reference in result.listed {
        records.record(state, viewer, id, contract, position + 1).reference == reference
      }
  }

  var furthest: Size = 0
  for call in calls {
    :page(page) = call.seen.answer else continue
    if page.start > furthest { panic("a cursor never skips a record") }
    furthest = max(furthest, page.end)
  }

  listed = List.filled_by(
    furthest,
    position => records.record(state, viewer, id, contract, position + 1).reference,
  )
  is_cut_off = viewer.session(state, id).is_cut_off
  Transcript { contract, calls: calls.map(call => call.seen), listed, is_cut_off }
}

fn show_report(developer: Developer, request: Request, id: Str) -> Report {
  database.read(request, state => report_for(state, developer.caller, id))
}

pub fn report_for(state: State, caller: SignedIn<Text>, id: Str) -> Report {
  review = access.review(state, caller, id)
  if not state.is_finished(id) {
    fail error.conflict("finish the session first", code: "unfinished")
  }

  report(review.session(state), review.remarks(state))
}

// ## The history

pub data CallView is Json {
  number: Int,
  at_ms: Int,
  operation: Operation,
  status: u16,
  reference: Text? = none,
  key: Text? = none,
  after_call: Int? = none,
  record: Int? = none,
  page: PageView? = none,
  retry_at_ms: Int? = none,
  fault: Int? = none,
  saved: Int? = none,
}

pub data PageView is Json { first_record: Int?, size: Int, has_more: Bool }

// The view has what a reader needs to check a finding that cites this call.
spec fn is_view_of(view: CallView, call: Call, is_finished: Bool) -> Bool {
  seen = call.seen
  has_ask = match seen.ask {
    :create(new) => view.operation is :create and view.reference == new.reference
    :list(wanted) => view.operation is :list and view.after_call == wanted.cursor
  }

  has_answer = view.status == seen.answer.status() and match seen.answer {
    :paused(until_ms) => view.retry_at_ms == until_ms
    :paused_silently if is_finished => view.retry_at_ms == call.silent_until_ms
    :paused_silently => view.retry_at_ms is none
    :page(page) => view.page?.has_more == page.has_more
    else => true
  }

  has_ask
    and has_answer
    and view.at_ms == seen.at_ms
    and if is_finished { view.saved == call.saved }
}

fn call_view(number: Int, call: Call, is_finished: Bool) -> CallView {
  // What happened behind an answer stays hidden while the client could still use it.
  claim is_finished or (result.fault is none and result.saved is none)

  seen = call.seen
  var view = CallView {
    number,
    at_ms: seen.at_ms,
    operation: :create,
    status: seen.answer.status(),
  }

  match seen.ask {
    :create(new) => view = CallView { ..view, reference: new.reference, key: new.key }
    :list(wanted) => view = CallView { ..view, operation: :list, after_call: wanted.cursor }
  }

  match seen.answer {
    :created(record) => view.record = record
    :page(page) => {
      first_record: Int? = if page.start < page.end { page.start + 1 } else { none }
      view.page = PageView { first_record, size: page.end - page.start, has_more: page.has_more }
    }
    :paused(until_ms) => view.retry_at_ms = until_ms
    :paused_silently => if is_finished { view.retry_at_ms = call.silent_until_ms }
    :failed(_) | :key_reused => {}
  }

  if is_finished { CallView { ..view, fault: call.fault, saved: call.saved } } else { view }
}

pub data CallList is Json { calls: List<CallView> }

fn show_calls(developer: Developer, request: Request, id: Str) -> CallList {
  database.read(request, state => calls_for(state, developer.caller, id))
}

pub fn calls_for(state: State, caller: SignedIn<Text>, id: Str) -> CallList {
  // Calls have the numbers that remarks cite. Until the finish, none shows a fault or a hidden
  // save.
  claim if succeeds {
    every at, call in result.calls {
      call.number == at + 1
        and (state.remarks.row(id) is not none or (call.fault is none and call.saved is none))
    }
  }

  // Every stored call is shown, in its place.
  claim if succeeds {
    review = access.review(state, caller, id)
    stored = review.calls(state)
    result.calls.size == stored.size and every at, view in result.calls {
      is_view_of(view, stored[at], state.remarks.row(id) is not none)
    }
  }

  calls = access.review(state, caller, id).calls(state)
  is_finished = state.is_finished(id)
  CallList { calls: List.filled_by(calls.size, at => call_view(at + 1, calls[at], is_finished)) }
}

// ## Results, for leads

data Result is Json { session: Text, developer: Text, version: Int, seed: Int, grade: Grade? }

data ResultList { results: List<Result>, next: Text? }
ResultList is Json { writes_null = true }

fn list_results(
  lead: Staff<Text>,
  request: Request,
  name: EndpointName,
  paging: Paging,
) -> ResultList {
  people = database.members()
  caller = http.caller_of_staff(lead)
  database.read(request, state => {
    if not state.latest_versions.has(name) { fail error.not_found() }
    newest_first = state.sessions.all_with_key(it => it.finished_on, name).reversed()
    page = newest_first.page(paging.cursor, paging.limit, (id, stored) => {
      Session { version, seed, grade, .. } = access.review(state, caller, id).session(state)
      developer = people.get(stored.owner) else panic("accounts are never removed")
      Result { session: id, developer: developer.name, version, seed, grade }
    })

    ResultList { results: page.items, next: page.next }
  })
}
