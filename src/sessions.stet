// The routes by which a developer starts a session, and moves its simulated clock.
import error
import json { Json }
import sha256 { sha256 }
import server/http { Created, Reply, Request, Response, SignedIn }
import server/private_rows { Private }
import server/saved_state { Tx }
import server/verbs { Verbs }
import ./access { Viewer }
import ./accounts { Developer }
import ./contract { Contract }
import ./endpoints
import ./faults { Seed }
import ./grading { Grade }
import ./paging { Paging }
import ./practice { Progress }
import ./state { database, EndpointName, KeyedStart, Script, Session, State }

const max_sessions = 200  // for each developer

pub fn add_routes(edit router: http.Router<Text>) {
  router.write("POST /sessions", start)
  router.read("GET /sessions", list)
  router.read("GET /sessions/:id", show)
  router.write("DELETE /sessions/:id", delete)
  router.write("POST /sessions/:id/wait", wait)
}

fn script_of(state: State, session: Session) -> Script {
  state.scripts.get((session.endpoint, session.version)) else panic("versions are never removed")
}

// A session that a change is working on, with its script and the right to read its rows. `row` is a
// copy, so an edit to it has to be saved.
pub data LoadedSession { id: Text, viewer: Viewer, row: Session, script: Script }

pub fn load(state: State, take viewer: Viewer, id: Str, take row: Session) -> LoadedSession {
  script = script_of(state, row)
  LoadedSession { id, viewer, row, script }
}

pub fn unfinished(state: State, viewer: Viewer, id: Str) -> Session {
  session = viewer.session(state, id)
  if state.is_finished(id) {
    fail error.conflict("this session is finished", code: "finished")
  }

  session
}

pub fn too_many_calls() -> error.Error {
  error.conflict("your sessions hold too many calls, so delete a session", code: "quota")
}

pub data SessionView is Json {
  id: Text,
  endpoint: Text,
  version: Int,
  seed: Int,
  contract: Contract,
  clock_ms: Int,
  grade: Grade?,
}

fn view(state: State, id: Str, session: Session) -> SessionView {
  SessionView {
    id,
    endpoint: session.endpoint,
    version: session.version,
    seed: session.seed,
    contract: script_of(state, session).contract,
    clock_ms: session.progress.clock_ms,
    grade: session.grade,
  }
}

data NewSession is Json { endpoint: EndpointName, version: Int?, seed: Seed? }

// The request's key is kept in the session's own row, so it lasts just as long.
fn start(developer: Developer, request: Request, body: http.Body, new: NewSession) -> Response {
  keyed_start = keyed_start_of(request, body)
  database.change(developer.caller, (state, tx) => {
    if keyed_start is some(sent) and answer_repeat(state, tx, request, sent) is some(reply) {
      return reply
    }

    (version, script) = endpoints.find(state, new.endpoint, new.version)
    if state.sessions.count_by(it => it.owner, tx.user_id) >= max_sessions {
      fail error.conflict("you have too many sessions, so delete one", code: "quota")
    }

    if state.is_at_call_limit(tx.user_id) { fail too_many_calls() }

    id = tx.new_id()
    seed: Seed = new.seed else Random.below(faults.seed_count)
    progress = Progress { records: script.contract.existing_records }
    session = Session { endpoint: new.endpoint, version, seed, progress, keyed_start }
    state.sessions.insert(id, Private(tx.user_id, session))
    Created(view(state, id, session)).respond()
  })
}

// This refuses the same keys as `database.write` does, and tells requests apart in the same way.
fn keyed_start_of(request: Request, body: http.Body) -> KeyedStart? {
  key = try (request.header("idempotency-key") catch _ { fail odd_key() })
  if key is "" | `""` { fail odd_key() }
  KeyedStart { key: sha256(key), request: sha256(concat([request.target(), " ", body.bytes])) }
}

fn odd_key() -> error.Error {
  refusal = error.bad_request("must be sent once, and can't be empty", code: "odd_key")
  error.with_field(refusal, "idempotency-key")
}

// Returns none unless one of the developer's sessions was started under this key.
fn answer_repeat(state: State, tx: Tx, request: Request, sent: KeyedStart) -> Response? {
  (id, stored) = try state.sessions.find(it => it.start_key, (tx.user_id, sent.key))
  session = access.writer_for(tx).open(stored)
  if session.keyed_start == sent {
    first = SessionView { ..view(state, id, session), clock_ms: 0, grade: none }
    return Created(first).respond().as_repeat()
  }

  reused = error.conflict("this key was already used for a different request", code: "key_reused")
  http.coded_errors(request, reused).header("x-key-conflict", "key_reused")
}

data SessionList { sessions: List<SessionView>, next: Text? }
SessionList is Json { writes_null = true }

fn list(developer: Developer, request: Request, paging: Paging) -> SessionList {
  database.read(request, state => {
    viewer = access.viewer_for(developer.caller)
    newest_first = state.sessions.all_with_key(it => it.owner, developer.caller.id).reversed()
    page = newest_first.page(paging.cursor, paging.limit, (id, stored) => {
      view(state, id, viewer.open(stored))
    })

    SessionList { sessions: page.items, next: page.next }
  })
}

fn show(developer: Developer, request: Request, id: Str) -> SessionView {
  database.read(request, state => session_for(state, developer.caller, id))
}

pub fn session_for(state: State, caller: SignedIn<Text>, id: Str) -> SessionView {
  view(state, id, access.review(state, caller, id).session(state))
}

fn delete(developer: Developer, id: Str) {
  database.change(developer.caller, (state, tx) => {
    _ = access.writer_for(tx).session(state, id)
    state.remove_session(id)
  })
}

type WaitLength = Int where 0 <= it <= 2_592_000_000, "must be from 0 to 30 days, in milliseconds"
data Wait is Json { ms: WaitLength }
data ClockView is Json { clock_ms: Int }

// A client calls this in place of sleeping. Nothing else moves the clock.
fn wait(developer: Developer, id: Str, wanted: Wait) -> ClockView {
  database.change(developer.caller, (state, tx) => {
    var session = unfinished(state, access.writer_for(tx), id)
    session.progress.clock_ms = Size.of(session.progress.clock_ms + wanted.ms)
      else fail error.conflict("the clock can't go any further", code: "quota")
    state.sessions.put(id, Private(tx.user_id, session))
    ClockView { clock_ms: session.progress.clock_ms }
  })
}
