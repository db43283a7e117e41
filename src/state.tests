// These tests break each rule in `State.rules` on purpose. The routes never do, so nothing else
// would notice if a rule were weakened.
import ./accounts { Role }
import ./history { Ask, Create, Exchange }

const sample_session = Session {
  endpoint: "orders",
  version: 1,
  seed: 1,
  progress: Progress { clock_ms: 5 },
}

const finished_session = Session {
  ..sample_session,
  grade: Grade { verdict: :untested, score: none, calls: 0, faults_met: 0 },
}

fn session_of(owner: Str) -> Private<Session> { Private(owner, sample_session) }

fn call_of(owner: Str, at_ms: Size = 0) -> Private<Call> {
  ask: Ask = :create(Create { reference: "A-1", key: none })
  Private(owner, Call { seen: Exchange { at_ms, ask, answer: :created(1) } })
}

fn record_of(owner: Str, key: Str = "k") -> Private<Record> {
  Private(owner, Record { reference: "A-1", key, fields: "\{}" })
}

fn sample_state() -> State {
  var state = State {}
  state.scripts.insert(("orders", 1), Script { contract: Contract {} })
  state.sessions.insert("open", session_of("ann"))
  state.calls.insert(("open", 1), call_of("ann"))
  state.records.insert(("open", 1), record_of("ann"))
  state.sessions.insert("done", Private("ann", finished_session))
  state.remarks.insert("done", Private("ann", List<Remark>()))
  state
}

// Returns whether the rules let someone make this edit to the sample state.
fn is_allowed(user_id: Str, role: Role, make_edit: fn(edit State)) -> Bool {
  is_allowed_in(sample_state(), user_id, role, make_edit)
}

fn is_allowed_in(before: State, user_id: Str, role: Role, make_edit: fn(edit State)) -> Bool {
  var after = copy before, tx = saved_state.fake_tx(user_id, Moment.epoch(), role: role.rank)
  make_edit(edit after)
  saved_state.run_rules(before, after, edit tx)
  tx.broken_rule is none
}

fn may_become(session: Session) -> Bool {
  is_allowed("ann", :developer, state => state.sessions.put("open", Private("ann", session)))
}

test "only a lead can define an endpoint" {
  script = Script { contract: Contract {} }
  expect is_allowed("lia", :lead, state => state.scripts.insert(("orders", 2), script))
  expect not is_allowed("ann", :developer, state => state.scripts.insert(("orders", 2), script))
  expect not is_allowed("ann", :developer, state => state.latest_versions.put("orders", 2))
}

test "a version of an endpoint never changes" {
  script = Script { contract: Contract { tries: 1 } }
  expect not is_allowed("lia", :lead, state => state.scripts.put(("orders", 1), script))
  expect not is_allowed("lia", :lead, state => state.scripts.remove(("orders", 1)))
}

test "only its developer can change a session" {
  expect is_allowed("ann", :developer, state => state.sessions.remove("open"))
  expect not is_allowed("lia", :lead, state => state.sessions.remove("open"))
  expect not is_allowed("bo", :developer, state => state.sessions.put("open", session_of("bo")))
  expect not is_allowed("bo", :developer, state => state.sessions.put("new", session_of("ann")))
  expect not is_allowed("bo", :developer, state => state.calls.put(("open", 2), call_of("ann")))
}

test "nobody can put rows of their own in another's session, or in none" {
  for id in ["open", "missing"] {
    expect not is_allowed("bo", :developer, state => state.calls.put((id, 2), call_of("bo")))
    expect not is_allowed(
      "bo",
      :developer,
      state => state.records.put((id, 2), record_of("bo", "b")),
    )
    expect not is_allowed(
      "bo",
      :developer,
      state => state.remarks.put(id, Private("bo", List<Remark>())),
    )
  }

  expect is_allowed(
    "ann",
    :developer,
    state => state.records.put(("open", 2), record_of("ann", "b")),
  )
}

test "a session keeps its script and its seed, and its clock never goes back" {
  expect may_become(Session { ..sample_session, progress: Progress { clock_ms: 6 } })
  expect not may_become(Session { ..sample_session, progress: Progress { clock_ms: 4 } })
  expect not may_become(Session { ..sample_session, seed: 2 })
  expect not may_become(Session { ..sample_session, version: 2 })
  expect not may_become(Session { ..sample_session, endpoint: "invoices" })
}

test "a session gets its grade and its report together" {
  remarks = Private("ann", List<Remark>())
  expect not may_become(finished_session)
  expect not is_allowed("ann", :developer, state => state.remarks.put("open", remarks))
  expect is_allowed("ann", :developer, state => {
    state.sessions.put("open", Private("ann", finished_session))
    state.remarks.put("open", remarks)
  })
}

test "calls are numbered with no gaps" {
  for number in [0, 3] {
    expect not is_allowed(
      "ann",
      :developer,
      state => state.calls.put(("open", number), call_of("ann")),
    )
  }
}

// Ann has this many calls, of which one is in her open session. Bo has a session too.
fn state_with_calls(count: Int) -> State {
  var state = sample_state()
  for number in 1..count { state.calls.insert(("done", number), call_of("ann")) }
  state.sessions.insert("bo's", session_of("bo"))
  state
}

test "no call takes a developer past their limit, and one who's over it loses nothing" {
  count = each(19_999, 20_000, 32_000)
  full = state_with_calls(count)
  expect is_allowed_in(
    full,
    "ann",
    :developer,
    state => state.calls.put(("open", 2), call_of("ann")),
  ) == (count < 20_000)
  expect is_allowed_in(full, "bo", :developer, state => state.calls.put(("bo's", 1), call_of("bo")))
  expect is_allowed_in(full, "ann", :developer, state => state.remove_session("open"))
  expect is_allowed_in(full, "ann", :developer, state => {
    state.sessions.put("open", Private("ann", finished_session))
    state.remarks.put("open", Private("ann", List<Remark>()))
  })
}

test "a session that's cut off stays so, and takes no more calls" {
  cut_off = Session { ..sample_session, is_cut_off: true }
  expect may_become(cut_off)

  var before = sample_state()
  before.sessions.put("open", Private("ann", cut_off))
  expect is_allowed_in(before, "ann", :developer, state => state.remove_session("open"))
  expect not is_allowed_in(
    before,
    "ann",
    :developer,
    state => state.sessions.put("open", session_of("ann")),
  )
  expect not is_allowed_in(
    before,
    "ann",
    :developer,
    state => state.calls.put(("open", 2), call_of("ann")),
  )
}

test "calls and records stay as they are until their session is deleted" {
  expect is_allowed("ann", :developer, state => state.calls.put(("open", 2), call_of("ann")))
  expect not is_allowed("ann", :developer, state => state.calls.put(("open", 1), call_of("ann", 5)))
  expect not is_allowed("ann", :developer, state => state.calls.remove(("open", 1)))
  expect not is_allowed("ann", :developer, state => state.records.remove(("open", 1)))
}

test "two of a session's records can't have the same request key" {
  records = sample_state().records
  expect records.has_conflict(("open", 2), record_of("ann", "k"))
  expect not records.has_conflict(("open", 2), record_of("ann", "another"))
  expect not records.has_conflict(("another", 1), record_of("ann", "k"))
}

test "a finished session can only be deleted" {
  later = Private("ann", Session { ..finished_session, progress: Progress { clock_ms: 6 } })
  expect not is_allowed("ann", :developer, state => state.sessions.put("done", later))
  expect not is_allowed(
    "ann",
    :developer,
    state => state.records.put(("done", 1), record_of("ann")),
  )
  expect not is_allowed("ann", :developer, state => state.calls.put(("done", 1), call_of("ann")))
  expect not is_allowed("ann", :developer, state => state.remarks.remove("done"))
  expect is_allowed("ann", :developer, state => {
    state.sessions.remove("done")
    state.remarks.remove("done")
  })
}

test "deleting a session leaves none of its rows, and all of the others'" {
  var state = sample_state()
  state.remove_session("done")
  expect state.remarks.size() == 0 and state.calls.size() == 1 and state.records.size() == 1
  state.remove_session("open")
  expect state.sessions.size() == 0 and state.calls.size() == 0 and state.records.size() == 0
}
