// The routes that a client practices on. Every call that's answered goes in the session's history,
// in the same change as its effects.
//
// These use `database.change`. A `database.write` would discard a call that's answered with a
// failure, and would answer a repeated request key without the session seeing the call.
import error
import json { Json }
import server/http { Response }
import server/private_rows { Private }
import server/saved_state { Tx }
import server/verbs { Verbs }
import ./access { Viewer }
import ./accounts { Developer }
import ./contract { Contract }
import ./history { Call, Create, Exchange }
import ./practice { KeyUse }
import ./sessions
import ./state { database, Record, Script, Session, State }

pub fn add_routes(edit router: http.Router<Text>) {
  router.with(http.Options { max_body: 4_096 }, group => {
    group.write("POST /sessions/:id/records", create)
  })
}

fn session_with_room(state: State, viewer: Viewer, id: Str) -> Session {
  session = viewer.session(state, id)
  if state.calls.count_under(id) >= history.max_calls {
    fail error.conflict("this session can't take any more calls", code: "quota")
  }

  session
}

// Returns the call's number.
fn add_to_history(edit state: State, tx: Tx, id: Str, session: Session, call: Call) -> Int {
  number = state.calls.count_under(id) + 1
  state.calls.insert((id, number), Private(tx.user_id, call))
  state.sessions.put(id, Private(tx.user_id, session))
  number
}

// ## Creating

type RequestKey = Text where it.size <= 255
data KeyHeader is http.Header { idempotency_key: RequestKey? }

fn create(developer: Developer, id: Str, header: KeyHeader, body: json.Doc) -> Response {
  var fields = ""
  body.root().write_sorted_json(edit fields)
  database.change(developer.caller, (state, tx) => {
    viewer = access.writer_for(tx)
    var session = session_with_room(state, viewer, id)
    script = sessions.script_of(state, session)
    new = Create { reference: reference_in(body, script.contract), key: header.idempotency_key }
    call = try_create(edit state, viewer, tx, id, edit session, script, new, fields)
    number = add_to_history(edit state, tx, id, session, call)
    respond(state, viewer, id, number, call.seen)
  })
}

fn reference_in(body: json.Doc, contract: Contract) -> Text {
  if body.at(contract.reference_field).as_text() is some(reference) and 1 <= reference.size <= 200 {
    return reference
  }

  fail error.bad_request(
    "the contract's reference_field must be a string of 1 to 200 bytes",
    code: "bad_reference",
  )
}

fn try_create(
  edit state: State,
  viewer: Viewer,
  tx: Tx,
  id: Str,
  edit session: Session,
  script: Script,
  new: Create,
  fields: Str,
) -> Call {
  // If a record of this session already has the request key, no record is added or changed.
  claim if new.key is some(key)
      and (old state).records.rows_with(it => it.key, (id, key)).size() > 0 {
    identical(state.records, old state.records)
  }

  key = key_use(state, viewer, id, new.key, fields)
  call = session.progress.create(script, session.seed, new, key)
  if call.saved is some(number) {
    record = Record { reference: new.reference, key: new.key, fields }
    state.records.insert((id, number), Private(tx.user_id, record))
  }

  call
}

fn key_use(state: State, viewer: Viewer, id: Str, sent: Text?, fields: Str) -> KeyUse {
  key = sent else return :unused
  ((_, number), stored) = state.records.find(it => it.key, (id, key)) else return :unused
  if viewer.open(stored).fields == fields { :same_fields(number) } else { :other_fields }
}

// ## Responses

data RecordView is Json { id: Int, fields: json.RawJson }

fn record_view(state: State, viewer: Viewer, id: Str, number: Size) -> RecordView {
  stored = state.records.get((id, number)) else panic("a session's records are never removed")
  fields = json.RawJson.read_json(viewer.open(stored).fields) else panic("fields are saved as JSON")
  RecordView { id: number, fields }
}

data Problem is Json { error: Text, message: Text, retry_at_ms: Int? = none }

fn refuse(status: u16, problem: Problem) -> Response { http.json(status, json.encode(problem)) }

// This is only given what the client may see, so a hidden save looks like any other failure.
fn respond(state: State, viewer: Viewer, id: Str, number: Int, seen: Exchange) -> Response {
  response = match seen.answer {
    :created(record) => http.json_of(201, record_view(state, viewer, id, record))
    :key_reused =>
      refuse(409, Problem { error: "key_reused", message: "that key was used for another record" })
    :failed(status) => refuse(status, Problem {
      error: "failed",
      message: "the call failed, but may have taken effect",
    })
    :paused(until_ms) => {
      problem = Problem {
        error: "paused",
        message: "wait before you call again",
        retry_at_ms: until_ms,
      }

      refuse(429, problem).header("retry-after", "{(until_ms - seen.at_ms).ceil_div(1_000)}")
    }
  }

  response.header("x-call", "{number}").header("x-clock-ms", "{seen.at_ms}")
}
