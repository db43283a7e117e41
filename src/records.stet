// The routes that a client practices on. Every call that's answered goes in the session's history,
// in the same change as its effects.
//
// These use `database.change`. A `database.write` would discard a call that's answered with a
// failure, and would answer a repeated request key without the session seeing the call.
import error
import json { Json }
import server/http { Response }
import server/private_rows { Private }
import server/saved_state { Tx }
import server/verbs { Verbs }
import ./access
import ./accounts { Developer }
import ./contract { Contract, existing_reference, Reference }
import ./history { Call, Create, Exchange, ListFrom, Page }
import ./practice { KeyUse }
import ./sessions { LoadedSession }
import ./state { database, Record, Session, State }

const max_record_bytes = 4_096

pub fn add_routes(edit router: http.Router<Text>) {
  router.with(http.Options { max_body: max_record_bytes }, group => {
    group.write("POST /sessions/:id/records", create)
  })

  // This is a write, since the call goes in the history.
  router.write("GET /sessions/:id/records", list)
}

// ## What every call goes through

// A call at its developer's limit cuts the session off. That has to be saved, so the change returns
// this and doesn't fail.
type Limited<T> = within_quota(T) | over_quota

// `make_call` does the call's own work, if the session can take it.
fn take_call(
  developer: Developer,
  id: Str,
  make_call: fn(edit State, Tx, edit LoadedSession) -> Call fails error.Error,
) -> Response {
  outcome: Limited<Response> = database.change(developer.caller, (state, tx) => {
    :within_quota(admitted) = admit_call(edit state, edit tx, id) else return :over_quota
    var session = admitted
    call = make_call(edit state, tx, edit session)
    :within_quota(answer(edit state, tx, session, call))
  })

  :within_quota(reply) = take outcome else fail sessions.too_many_calls()
  reply
}

fn admit_call(edit state: State, edit tx: Tx, id: Str) -> Limited<LoadedSession> {
  claim if succeeds {
    (result is :over_quota) == (old state).is_at_call_limit(tx.user_id)
  }

  claim if succeeds and result is :over_quota {
    access.writer_for(tx).peek(state.sessions.row(id))?.is_cut_off == true
  }

  // A call that's admitted starts from the session as it's stored.
  claim if succeeds and result is :within_quota(session) {
    identical(state, old state)
      and session.id == id
      and access.writer_for(tx).sees(state.sessions.row(session.id), session.row)
  }

  viewer = access.writer_for(tx)
  row = sessions.unfinished(state, viewer, id)
  if row.is_cut_off {
    fail error.conflict(
      "this session was cut off at your limit of calls, so delete a session and start another",
      code: "quota",
    )
  }

  if state.is_at_call_limit(tx.user_id) {
    // Even a full server has to remember that the client was kept from going on.
    tx.allow_when_full()
    state.sessions.put(id, Private(tx.user_id, Session { ..row, is_cut_off: true }))
    return :over_quota
  }

  if state.calls.count_under(id) >= history.max_calls {
    fail error.conflict("this session can't take any more calls", code: "quota")
  }

  :within_quota(sessions.load(state, viewer, id, row))
}

// Returns the call's number.
fn add_to_history(edit state: State, tx: Tx, session: LoadedSession, call: Call) -> Int {
  claim result == (old state).calls.count_in(:under(session.id)) + 1
  claim state.calls.row((session.id, result)) == Private(tx.user_id, call)
  claim state.sessions.row(session.id) == Private(tx.user_id, session.row)

  // The proofs of the store's rules need these three.
  claim state.sessions.differs_only_at((old state).sessions, session.id)
  claim access.writer_for(tx).sees(state.sessions.row(session.id), session.row)
  claim identical(state.remarks, (old state).remarks)

  number = state.calls.count_under(session.id) + 1
  state.calls.insert((session.id, number), Private(tx.user_id, call))
  state.sessions.put(session.id, Private(tx.user_id, session.row))
  number
}

fn answer(edit state: State, tx: Tx, session: LoadedSession, call: Call) -> Response {
  // A reply is made only from what has gone in the history, and under its number there.
  claim before respond(number: number, seen: seen) {
    last add_to_history(call: added) returned numbered and numbered == number and added.seen == seen
  }

  number = add_to_history(edit state, tx, session, call)
  respond(state, session, number, call.seen)
}

// ## Creating

type RequestKey = Text where it.size <= 255
data KeyHeader is http.Header { idempotency_key: RequestKey? }

fn create(developer: Developer, id: Str, header: KeyHeader, body: json.Doc) -> Response {
  claim never uses respond except [answer]

  var fields = ""
  body.root().write_sorted_json(edit fields)
  take_call(developer, id, (state, tx, session) => {
    reference = reference_in(body, session.script.contract)
    new = Create { reference, key: header.idempotency_key }
    try_create(edit state, tx, edit session, new, fields)
  })
}

fn reference_in(body: json.Doc, contract: Contract) -> Reference {
  sent = body.at(contract.reference_field).as_text()
  if sent is some(text) and Reference.of(text) is some(reference) { return reference }

  fail error.bad_request(
    "the contract's reference_field must be a string of 1 to 200 bytes",
    code: "bad_reference",
  )
}

fn try_create(
  edit state: State,
  tx: Tx,
  edit session: LoadedSession,
  new: Create,
  fields: Str,
) -> Call {
  // If a record of this session already has the request key, no record is added or changed.
  claim if new.key is some(key)
      and (old state).records.rows_with(it => it.key, (session.id, key)).size() > 0 {
    identical(state.records, old state.records)
  }

  // The same, said of the rows, so that it doesn't rest on how they're indexed.
  claim every number: Size {
    if new.key is not none
        and session.viewer.peek((old state).records.row((session.id, number)))?.key == new.key {
      identical(state.records, old state.records)
    }
  }

  // A create with a fresh key, or with none, is saved unless a fault or a pause is in its way.
  claim if new.key is none
      or new.key is some(key)
        and (old state).records.rows_with(it => it.key, (session.id, key)).size() == 0 {
    succeeds
      and (result.saved is not none
        or result.fault is not none
        or result.seen.answer is :paused(_) | :paused_silently)
  }

  // The history says that a record was saved whenever one was.
  claim if succeeds and result.saved is none { identical(state.records, old state.records) }
  claim if succeeds { result.seen.ask == :create(new) }

  // A record is saved with its key, for a retry to find.
  claim if succeeds and result.saved is some(number) {
    state.records.row((session.id, number)) is some(stored)
      and stored == Private(tx.user_id, Record { reference: new.reference, key: new.key, fields })
  }

  // Only the session's progress changes.
  claim identical(session, LoadedSession { ..old session, row: session.row })
  claim session.row == Session { ..(old session).row, progress: session.row.progress }

  key = key_use(state, session, new.key, fields)
  call = session.row.progress.create(session.script, session.row.seed, new, key)
  if call.saved is some(number) {
    record = Record { reference: new.reference, key: new.key, fields }
    state.records.insert((session.id, number), Private(tx.user_id, record))
  }

  call
}

fn key_use(state: State, session: LoadedSession, sent: Text?, fields: Str) -> KeyUse {
  key = sent else return :unused
  ((_, number), stored) = state.records.find(it => it.key, (session.id, key)) else return :unused
  saved = session.viewer.open(stored).fields
  is_same = saved == fields or fully_sorted(saved) == fully_sorted(fields)
  if is_same { :same_fields(number) } else { :other_fields }
}

// A request's JSON is parsed only 100 levels down. Anything deeper is saved as it was sent, and may
// even repeat a name.
fn fully_sorted(fields: Str) -> Text {
  options = json.Options { max_depth: max_record_bytes, allow_duplicates: true }
  parsed = json.parse_with(fields, options) catch _ { panic("fields are written as JSON") }
  var sorted = ""
  parsed.root().write_sorted_json(edit sorted)
  sorted
}

// ## Listing

data CursorQuery is http.Query { cursor: Text? }

fn list(developer: Developer, id: Str, query: CursorQuery) -> Response {
  claim never uses respond except [answer]

  take_call(developer, id, (state, _, session) => {
    wanted = read_cursor(state, session, query.cursor)
      else fail error.bad_request("no page of this session gave that cursor", code: "bad_cursor")
    session.row.progress.list(session.script, session.row.seed, wanted)
  })
}

// A cursor names the call that gave it out. So a client can't make one up to skip records, and an
// empty page still gives a new one.
const cursor_prefix = "after-call-"

fn read_cursor(state: State, session: LoadedSession, sent: Text?) -> ListFrom? {
  // A listing starts at the top, or just where the page that gave its cursor ended.
  claim if succeeds and result is some(wanted) {
    if wanted.cursor is some(number) {
      session.viewer.peek(state.calls.row((session.id, number)))?.seen.answer is some(:page(page))
        and page.has_more
        and wanted.position == page.end
    } else {
      wanted.position == 0 and sent is none
    }
  }

  cursor = sent else return ListFrom { position: 0, cursor: none }
  number = try (try cursor.strip_prefix(cursor_prefix)).to_int()
  offer = session.viewer.open(try state.calls.get((session.id, number)))
  :page(page) = offer.seen.answer else return none
  if page.has_more { ListFrom { position: page.end, cursor: number } } else { none }
}

// ## Responses

// The records that a session starts with aren't stored, since the contract says what they are.
pub fn record(state: State, session: LoadedSession, number: Size) -> Record {
  claim if succeeds and number > session.script.contract.existing_records {
    session.viewer.sees(state.records.row((session.id, number)), result)
  }

  contract = session.script.contract
  if number > contract.existing_records {
    stored = state.records.get((session.id, number)) else panic("records are never removed")
    return session.viewer.open(stored)
  }

  reference = existing_reference(number)
  Record {
    reference,
    key: none,
    fields: json.object().put(contract.reference_field, reference).finish(),
  }
}

data RecordView is Json { id: Int, fields: json.RawJson }

fn record_view(state: State, session: LoadedSession, number: Size) -> RecordView {
  fields = json.RawJson.read_json(record(state, session, number).fields)
  RecordView { id: number, fields: fields else panic("fields are saved as JSON") }
}

data PageView { records: List<RecordView>, next: Text? }
PageView is Json { writes_null = true }

// `number` is that of the call which got the page.
fn page_view(state: State, session: LoadedSession, number: Int, page: Page) -> PageView {
  // The client is sent just the records that the history says it was, and is told of any more.
  claim if succeeds {
    (result.next is not none) == page.has_more
      and result.records.size == page.end - page.start
      and every index, sent in result.records {
        sent.id == page.start + index + 1
          and json.RawJson.read_json(record(state, session, sent.id).fields) == sent.fields
      }
  }

  records = List.filled_by(
    page.end - page.start,
    index => record_view(state, session, page.start + index + 1),
  )
  PageView { records, next: if page.has_more { "{cursor_prefix}{number}" } else { none } }
}

data Problem is Json { error: Text, message: Text, retry_at_ms: Int? = none }

const pause_problem = Problem { error: "paused", message: "wait before you call again" }

fn refuse(status: u16, problem: Problem) -> Response { http.json(status, json.encode(problem)) }

// This is given only the client's side of the call, so a hidden save looks like any other failure.
fn respond(state: State, session: LoadedSession, number: Int, seen: Exchange) -> Response {
  status = seen.answer.status()
  response = match seen.answer {
    :created(made) => http.json_of(201, record_view(state, session, made))
    :page(page) => http.json_of(200, page_view(state, session, number, page))
    :key_reused => refuse(status, Problem {
      error: "key_reused",
      message: "that key was used for another record",
    })
    :failed(_) => refuse(status, Problem {
      error: "failed",
      message: "the call failed, but may have taken effect",
    })
    :paused_silently => refuse(status, pause_problem)
    :paused(until_ms) => {
      problem = Problem { ..pause_problem, retry_at_ms: until_ms }
      refuse(status, problem).header("retry-after", "{(until_ms - seen.at_ms).ceil_div(1_000)}")
    }
  }

  response.header("x-call", "{number}").header("x-clock-ms", "{seen.at_ms}")
}
