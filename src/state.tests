// These tests break each rule in `State.rules` on purpose. The routes never do, so nothing else
// would notice if a rule were weakened.
import ./history { Ask, Create, Exchange }

fn session_of(owner: Str, seed: Seed = 1) -> Private<Session> {
  Private(owner, Session { endpoint: "orders", version: 1, seed, progress: Progress {} })
}

fn call_of(owner: Str, at_ms: Size = 0) -> Private<Call> {
  ask: Ask = :create(Create { reference: "A-1", key: none })
  Private(owner, Call { seen: Exchange { at_ms, ask, answer: :created(1) } })
}

fn record_of(owner: Str, key: Str = "k") -> Private<Record> {
  Private(owner, Record { reference: "A-1", key, fields: "\{}" })
}

fn sample_state() -> State {
  var state = State {}
  state.scripts.insert(("orders", 1), Script { contract: Contract {} })
  state.sessions.insert("open", session_of("ann"))
  state.calls.insert(("open", 1), call_of("ann"))
  state.records.insert(("open", 1), record_of("ann"))
  state.sessions.insert("done", session_of("ann"))
  state.remarks.insert("done", Private("ann", List<Remark>()))
  state
}

// Returns whether the rules let someone make this edit to the sample state.
fn is_allowed(user_id: Str, role: Role, make_edit: fn(edit State)) -> Bool {
  before = sample_state()
  var after = copy before, tx = saved_state.fake_tx(user_id, Moment.epoch(), role: role.rank)
  make_edit(edit after)
  saved_state.run_rules(before, after, edit tx)
  tx.broken_rule is none
}

test "only a lead can define an endpoint" {
  script = Script { contract: Contract {} }
  expect is_allowed("lia", :lead, state => state.scripts.insert(("orders", 2), script))
  expect not is_allowed("ann", :developer, state => state.scripts.insert(("orders", 2), script))
  expect not is_allowed("ann", :developer, state => state.latest_versions.put("orders", 2))
}

test "a version of an endpoint never changes" {
  script = Script { contract: Contract { tries: 1 } }
  expect not is_allowed("lia", :lead, state => state.scripts.put(("orders", 1), script))
  expect not is_allowed("lia", :lead, state => state.scripts.remove(("orders", 1)))
}

test "only its developer can change a session" {
  expect is_allowed("ann", :developer, state => state.sessions.remove("open"))
  expect not is_allowed("lia", :lead, state => state.sessions.remove("open"))
  expect not is_allowed("bo", :developer, state => state.sessions.put("open", session_of("bo")))
  expect not is_allowed("bo", :developer, state => state.sessions.put("new", session_of("ann")))
  expect not is_allowed("bo", :developer, state => state.calls.put(("open", 2), call_of("ann")))
}

test "calls and records stay as they are until their session is deleted" {
  expect is_allowed("ann", :developer, state => state.calls.put(("open", 2), call_of("ann")))
  expect not is_allowed("ann", :developer, state => state.calls.put(("open", 1), call_of("ann", 5)))
  expect not is_allowed("ann", :developer, state => state.calls.remove(("open", 1)))
  expect not is_allowed("ann", :developer, state => state.records.remove(("open", 1)))
}

test "two of a session's records can't have the same request key" {
  records = sample_state().records
  expect records.has_conflict(("open", 2), record_of("ann", "k"))
  expect not records.has_conflict(("open", 2), record_of("ann", "another"))
  expect not records.has_conflict(("another", 1), record_of("ann", "k"))
}

test "a finished session can only be deleted" {
  expect not is_allowed(
    "ann",
    :developer,
    state => state.sessions.put("done", session_of("ann", 2)),
  )
  expect not is_allowed("ann", :developer, state => state.calls.put(("done", 1), call_of("ann")))
  expect not is_allowed("ann", :developer, state => state.remarks.remove("done"))
  expect is_allowed("ann", :developer, state => {
    state.sessions.remove("done")
    state.remarks.remove("done")
  })
}

test "deleting a session leaves none of its rows, and all of the others'" {
  var state = sample_state()
  state.remove_session("done")
  expect state.remarks.size() == 0 and state.calls.size() == 1 and state.records.size() == 1
  state.remove_session("open")
  expect state.sessions.size() == 0 and state.calls.size() == 0 and state.records.size() == 0
}
