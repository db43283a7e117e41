// The stored data, and the rules that every change has to follow.
import server/private_rows { Private }
import server/saved_state { Tx }
import server/store
import ./access { Viewer }
import ./accounts { Role }
import ./contract { Contract }
import ./faults { Fault, Seed }
import ./grading { Grade, Remark, Undone }
import ./history { Call }
import ./jobs { Imported }
import ./practice { Progress }

const name_bytes = ascii_set_where(c => c is 'a'..='z' | '0'..='9' | '-' | '_')

pub type EndpointName = Text
  where 1 <= it.size <= 64 and it.bytes.all(byte => name_bytes.has(byte)),
    "must be 1 to 64 lower-case letters, digits, dashes or underscores"

// One version of an endpoint.
pub data Script { contract: Contract, faults: List<Fault> = [] }

// The request key that a session was started under, and that request. Both are hashes, since either
// may be long.
pub data KeyedStart { key: [u8; 32], request: [u8; 32] }

pub data Session {
  endpoint: Text,
  version: Int,
  seed: Seed,
  progress: Progress,
  grade: Grade? = none,
  is_cut_off: Bool = false,  // A call was refused at its developer's limit, so it takes no more.
  keyed_start: KeyedStart? = none,

  // These two are parts of a job's report, and are set along with the grade.
  undone: Undone? = none,
  imported: Imported? = none,
}

// With another script or seed, the same calls would meet other faults.
fn Session.follows(self, earlier: Session) -> Bool {
  @endpoint == earlier.endpoint
    and @version == earlier.version
    and @seed == earlier.seed
    and @progress.clock_ms >= earlier.progress.clock_ms
}

pub data SessionIndexes {
  owner: store.Index<Text>,
  finished_on: store.Index<Text>,
  start_key: store.Index<(Text, [u8; 32])>,  // by developer
}

pub SessionIndexes is store.Indexes<Text, Private<Session>> {
  fn add_keys(edit self, _id: Text, stored: Private<Session>) {
    @owner.add(stored.owner)
    session = stored.read_for_index(@finished_on)
    if session.grade is not none { @finished_on.add(session.endpoint) }
    if session.keyed_start is some(start) { @start_key.add_unique((stored.owner, start.key)) }
  }
}

pub const max_developer_calls = 20_000  // in all of one developer's sessions

pub data CallIndexes { owner: store.Index<Text> }

pub CallIndexes is store.Indexes<(Text, Int), Private<Call>> {
  fn add_keys(edit self, _id: (Text, Int), stored: Private<Call>) { @owner.add(stored.owner) }
}

// `fields` is the JSON that the client sent, with its members sorted down to 100 levels.
pub data Record { reference: Text, key: Text?, fields: Text }

pub data RecordIndexes { key: store.Index<(Text, Text)> }

pub RecordIndexes is store.Indexes<(Text, Size), Private<Record>> {
  // The store refuses any change that would give two of a session's records the same request key.
  fn add_keys(edit self, id: (Text, Size), stored: Private<Record>) {
    if stored.read_for_index(@key).key is some(key) { @key.add_unique((id.0, key)) }
  }
}

pub type State {
  // By endpoint and version. Versions count up from 1.
  pub scripts: store.Table<(Text, Int), Script> = store.Table(),
  pub latest_versions: store.Table<Text, Int> = store.Table(),
  pub sessions: store.Table<Text, Private<Session>, store.InMemory, SessionIndexes> = store.Table(),

  // These two are by session and number.
  pub calls: store.Table<(Text, Int), Private<Call>, store.InMemory, CallIndexes> = store.Table(),
  pub records: store.Table<(Text, Size), Private<Record>, store.InMemory, RecordIndexes> =
    store.Table(),

  // By session. A session is finished once it has a row here, and it gets its grade at that time.
  pub remarks: store.Table<Text, Private<List<Remark>>> = store.Table(),
}

pub State is store.Tables

pub const database = saved_state.Database<State>.new()

pub fn State.remove_session(edit self, id: Str) {
  @sessions.remove(id)
  @remarks.remove(id)
  _ = @calls.remove_range(:under(id))
  _ = @records.remove_range(:under(id))
}

pub fn State.is_at_call_limit(self, developer: Str) -> Bool {
  @calls.count_by(it => it.owner, developer) >= max_developer_calls
}

pub State is saved_state.Stored {
  keeps_members = true

  fn rules(before: State, after: State, edit tx: Tx) {
    State { scripts, latest_versions, sessions, calls, records, remarks } = after

    is_lead = tx.role >= Role.lead.rank
    by_a_lead = scripts.all_changes(before.scripts, (_, _, _) => is_lead)
      and latest_versions.all_changes(before.latest_versions, (_, _, _) => is_lead)
    tx.guard_rule("only a lead can define an endpoint", by_a_lead)

    scripts_are_fixed = scripts.all_old_rows(before.scripts, _ => false)
    kept_scripts = tx.keeps_rule("a version of an endpoint never changes", scripts_are_fixed)
    proved require kept_scripts

    only_own = changes_only_own(before.sessions, sessions, tx.user_id)
    kept_only_own = tx.keeps_rule("only its developer can change a session", only_own)
    proved require kept_only_own

    only_own_rows = changes_only_own(before.calls, calls, tx.user_id)
      and changes_only_own(before.records, records, tx.user_id)
      and changes_only_own(before.remarks, remarks, tx.user_id)
    tx.guard_rule("only its developer can change a session's rows", only_own_rows)

    kept_in_own_session = tx.keeps_rule(
      "only its developer can add to a session",
      adds_only_to_own(before, after, tx.user_id),
    )
    proved require kept_in_own_session

    viewer = access.writer_for(tx)
    kept_course = tx.keeps_rule(
      "a session keeps its script and its seed, and its clock never goes back",
      stays_on_course(before, after, viewer),
    )
    proved require kept_course

    kept_graded = tx.keeps_rule(
      "a session gets its grade and its report together",
      is_graded_with_report(before, after, viewer),
    )
    proved require kept_graded

    has_no_gaps = calls.all_changes(
      before.calls,
      ((id, number), _, call) => call is none or 1 <= number <= calls.count_under(id),
    )
    kept_numbers = tx.keeps_rule("calls are numbered with no gaps", has_no_gaps)
    proved require kept_numbers

    // Someone who's already over the limit can still do anything that adds no call.
    within_quota = calls.all_new_values(
      before.calls,
      call => call.owner,
      owner => calls.count_by(it => it.owner, owner) <= max_developer_calls,
    )
    kept_quota = tx.keeps_rule("no call takes a developer past their limit", within_quota)
    proved require kept_quota

    kept_cut_off = tx.keeps_rule(
      "a session that's cut off stays so, and takes no more calls",
      stays_cut_off(before, after, viewer),
    )
    proved require kept_cut_off

    history_only_grows = calls.all_changes(
      before.calls,
      ((id, _), old_call, _) => old_call is none or not sessions.has(id),
    )
      and records.all_changes(
        before.records,
        ((id, _), old_record, _) => old_record is none or not sessions.has(id),
      )
    kept_history = tx.keeps_rule(
      "calls and records stay as they are until their session is deleted",
      history_only_grows,
    )
    proved require kept_history

    finished_is_final = sessions.all_changes(
      before.sessions,
      (id, old_session, session) => old_session is none
        or session is none
        or not before.remarks.has(id),
    )
      and calls.all_changes(
        before.calls,
        ((id, _), _, call) => call is none or not before.remarks.has(id),
      )
      and records.all_changes(
        before.records,
        ((id, _), _, record) => record is none or not before.remarks.has(id),
      )
      and remarks.all_changes(
        before.remarks,
        (id, old_remarks, _) => old_remarks is none or not sessions.has(id),
      )
    kept_final = tx.keeps_rule("a finished session can only be deleted", finished_is_final)
    proved require kept_final
  }
}

fn adds_only_to_own(before: State, after: State, user_id: Str) -> Bool {
  after.calls.all_changes(
    before.calls,
    ((id, _), _, row) => row is none or after.is_own(id, user_id),
  )
    and after.records.all_changes(
      before.records,
      ((id, _), _, row) => row is none or after.is_own(id, user_id),
    )
    and after.remarks.all_changes(
      before.remarks,
      (id, _, row) => row is none or after.is_own(id, user_id),
    )
}

fn State.is_own(self, id: Str, user_id: Str) -> Bool { @sessions.get(id)?.owner == user_id }

// This rule and the next two can't see into others' sessions, but no change may touch those.
fn stays_on_course(before: State, after: State, viewer: Viewer) -> Bool {
  after.sessions.all_changes(before.sessions, (_, old_row, row) => {
    match (viewer.peek(old_row), viewer.peek(row)) {
      (some(earlier), some(later)) => later.follows(earlier)
      else => true
    }
  })
}

fn stays_cut_off(before: State, after: State, viewer: Viewer) -> Bool {
  is_never_reopened = after.sessions.all_changes(before.sessions, (_, old_row, row) => {
    viewer.peek(old_row)?.is_cut_off != true or viewer.peek(row)?.is_cut_off != false
  })

  takes_no_calls = after.calls.all_changes(before.calls, ((id, _), _, call) => {
    call is none or viewer.peek(before.sessions.get(id))?.is_cut_off != true
  })

  is_never_reopened and takes_no_calls
}

fn is_graded_with_report(before: State, after: State, viewer: Viewer) -> Bool {
  grade_has_report = after.sessions.all_changes(before.sessions, (id, old_row, row) => {
    is_new_grade = viewer.peek(old_row)?.grade is none and viewer.peek(row)?.grade is not none
    not is_new_grade or after.remarks.has(id)
  })

  report_has_grade = after.remarks.all_changes(before.remarks, (id, _, row) => {
    row is none or viewer.peek(after.sessions.get(id))?.grade is not none
  })

  grade_has_report and report_has_grade
}

fn changes_only_own<K: store.SavedKey, V: store.Row + Copy + Owned + Equal, By: store.Indexes<K, Private<V>>>(
  before: store.Table<K, Private<V>, store.InMemory, By>,
  after: store.Table<K, Private<V>, store.InMemory, By>,
  user_id: Str,
) -> Bool {
  after.all_old_rows(before, row => row.owner == user_id)
    and after.all_new_values(before, row => row.owner, owner => owner == user_id)
}
