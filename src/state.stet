// The stored data, and the rules that every change has to follow.
import server/private_rows { Private }
import server/saved_state { Tx }
import server/store
import ./access
import ./contract { Contract }
import ./faults { Fault, Seed }
import ./grading { Grade, Remark, Undone }
import ./history { Call }
import ./jobs { Imported }
import ./practice { Progress }
import ./rules

const name_bytes = ascii_set_where(c => c is 'a'..='z' | '0'..='9' | '-' | '_')

pub type EndpointName = Text
  where 1 <= it.size <= 64 and it.bytes.all(byte => name_bytes.has(byte)),
    "must be 1 to 64 lower-case letters, digits, dashes or underscores"

// One version of an endpoint.
pub data Script { contract: Contract, faults: List<Fault> = [] }

// The request key that a session was started under, and that request. Both are hashes, since either
// may be long.
pub data KeyedStart { key: [u8; 32], request: [u8; 32] }

pub data Session {
  endpoint: Text,
  version: Int,
  seed: Seed,
  progress: Progress,
  grade: Grade? = none,
  is_cut_off: Bool = false,  // A call was refused at its developer's limit, so it takes no more.
  keyed_start: KeyedStart? = none,

  // These two are parts of a job's report, and are set along with the grade.
  undone: Undone? = none,
  imported: Imported? = none,
}

pub data SessionIndexes {
  owner: store.Index<Text>,
  finished_on: store.Index<Text>,
  start_key: store.Index<(Text, [u8; 32])>,  // by developer
}

pub SessionIndexes is store.Indexes<Text, Private<Session>> {
  fn add_keys(edit self, _id: Text, stored: Private<Session>) {
    @owner.add(stored.owner)
    session = stored.read_for_index(@finished_on)

    // An index sees only its own row, so it can't ask `State.is_finished`.
    if session.grade is not none { @finished_on.add(session.endpoint) }
    if session.keyed_start is some(start) { @start_key.add_unique((stored.owner, start.key)) }
  }
}

pub const max_developer_calls = 20_000  // in all of one developer's sessions

pub data CallIndexes { owner: store.Index<Text> }

pub CallIndexes is store.Indexes<(Text, Int), Private<Call>> {
  fn add_keys(edit self, _id: (Text, Int), stored: Private<Call>) { @owner.add(stored.owner) }
}

// `fields` is the JSON that the client sent, with its members sorted down to 100 levels.
pub data Record { reference: Text, key: Text?, fields: Text }

pub data RecordIndexes { key: store.Index<(Text, Text)> }

pub RecordIndexes is store.Indexes<(Text, Size), Private<Record>> {
  // The store refuses any change that would give two of a session's records the same request key.
  fn add_keys(edit self, id: (Text, Size), stored: Private<Record>) {
    if stored.read_for_index(@key).key is some(key) { @key.add_unique((id.0, key)) }
  }
}

pub type State {
  // By endpoint and version. Versions count up from 1.
  pub scripts: store.Table<(Text, Int), Script> = store.Table(),
  pub latest_versions: store.Table<Text, Int> = store.Table(),
  pub sessions: store.Table<Text, Private<Session>, store.InMemory, SessionIndexes> = store.Table(),

  // These two are by session and number.
  pub calls: store.Table<(Text, Int), Private<Call>, store.InMemory, CallIndexes> = store.Table(),
  pub records: store.Table<(Text, Size), Private<Record>, store.InMemory, RecordIndexes> =
    store.Table(),

  // The findings in each finished session's report.
  pub remarks: store.Table<Text, Private<List<Remark>>> = store.Table(),
}

pub State is store.Tables

pub const database = saved_state.Database<State>.new()

// This goes by the report, since a lead may not read a session's row until it's finished. The rule
// `is_graded_with_report` keeps the grade in step.
pub fn State.is_finished(self, id: Str) -> Bool { @remarks.has(id) }

pub fn State.remove_session(edit self, id: Str) {
  @sessions.remove(id)
  @remarks.remove(id)
  _ = @calls.remove_range(:under(id))
  _ = @records.remove_range(:under(id))
}

pub fn State.is_at_call_limit(self, developer: Str) -> Bool {
  @calls.count_by(it => it.owner, developer) >= max_developer_calls
}

pub State is saved_state.Stored {
  keeps_members = true

  fn rules(before: State, after: State, edit tx: Tx) {
    viewer = access.writer_for(tx)

    tx.guard_rule(
      "only a lead can define an endpoint",
      rules.only_a_lead_defines(before, after, tx.role),
    )

    kept_scripts = tx.keeps_rule(
      "a version of an endpoint never changes",
      rules.versions_are_fixed(before, after),
    )
    proved require kept_scripts

    kept_only_own = tx.keeps_rule(
      "only its developer can change a session",
      rules.changes_only_own_sessions(before, after, tx.user_id),
    )
    proved require kept_only_own

    tx.guard_rule(
      "only its developer can change a session's rows",
      rules.changes_only_own_rows(before, after, tx.user_id),
    )

    kept_in_own_session = tx.keeps_rule(
      "only its developer can add to a session",
      rules.adds_only_to_own(before, after, tx.user_id),
    )
    proved require kept_in_own_session

    kept_course = tx.keeps_rule(
      "a session keeps its script and its seed, and its clock never goes back",
      rules.stays_on_course(before, after, viewer),
    )
    proved require kept_course

    kept_graded = tx.keeps_rule(
      "a session gets its grade and its report together",
      rules.is_graded_with_report(before, after, viewer),
    )
    proved require kept_graded

    kept_numbers =
      tx.keeps_rule("calls are numbered with no gaps", rules.calls_have_no_gaps(before, after))
    proved require kept_numbers

    kept_quota = tx.keeps_rule(
      "no call takes a developer past their limit",
      rules.calls_are_within_quota(before, after),
    )
    proved require kept_quota

    kept_cut_off = tx.keeps_rule(
      "a session that's cut off stays so, and takes no more calls",
      rules.stays_cut_off(before, after, viewer),
    )
    proved require kept_cut_off

    kept_history = tx.keeps_rule(
      "calls and records stay as they are until their session is deleted",
      rules.history_only_grows(before, after),
    )
    proved require kept_history

    kept_final = tx.keeps_rule(
      "a finished session can only be deleted",
      rules.finished_is_final(before, after),
    )
    proved require kept_final
  }
}
