// The rules that `State.rules` applies to every change. Each returns whether the change keeps it.
// Those that take a `Viewer` can't see into others' sessions, but no change may touch those.
import server/private_rows { Private }
import server/store
import ./access { Viewer }
import ./accounts { Role }
import ./state { max_developer_calls, Session, State }

// ## Endpoints

pub fn only_a_lead_defines(before: State, after: State, role: Int) -> Bool {
  is_lead = role >= Role.lead.rank
  after.scripts.all_changes(before.scripts, (_, _, _) => is_lead)
    and after.latest_versions.all_changes(before.latest_versions, (_, _, _) => is_lead)
}

pub fn versions_are_fixed(before: State, after: State) -> Bool {
  after.scripts.all_old_rows(before.scripts, _ => false)
}

// ## Whose rows may change

pub fn changes_only_own_sessions(before: State, after: State, user_id: Str) -> Bool {
  changes_only_own(before.sessions, after.sessions, user_id)
}

pub fn changes_only_own_rows(before: State, after: State, user_id: Str) -> Bool {
  changes_only_own(before.calls, after.calls, user_id)
    and changes_only_own(before.records, after.records, user_id)
    and changes_only_own(before.remarks, after.remarks, user_id)
}

fn changes_only_own<K: store.SavedKey, V: store.Row + Copy + Owned + Equal, By: store.Indexes<K, Private<V>>>(
  before: store.Table<K, Private<V>, store.InMemory, By>,
  after: store.Table<K, Private<V>, store.InMemory, By>,
  user_id: Str,
) -> Bool {
  after.all_old_rows(before, row => row.owner == user_id)
    and after.all_new_values(before, row => row.owner, owner => owner == user_id)
}

pub fn adds_only_to_own(before: State, after: State, user_id: Str) -> Bool {
  reports_only_on_own = after.remarks.all_changes(before.remarks, (id, _, row) => {
    row is none or is_own(after, id, user_id)
  })

  reports_only_on_own and adds_history_only_to(before, after, id => is_own(after, id, user_id))
}

fn is_own(state: State, id: Str, user_id: Str) -> Bool { state.sessions.get(id)?.owner == user_id }

// ## Sessions

pub fn stays_on_course(before: State, after: State, viewer: Viewer) -> Bool {
  after.sessions.all_changes(before.sessions, (_, old_row, row) => {
    match (viewer.peek(old_row), viewer.peek(row)) {
      (some(earlier), some(later)) => follows(later, earlier)
      else => true
    }
  })
}

// With another script or seed, the same calls would meet other faults.
fn follows(later: Session, earlier: Session) -> Bool {
  later.endpoint == earlier.endpoint
    and later.version == earlier.version
    and later.seed == earlier.seed
    and later.progress.clock_ms >= earlier.progress.clock_ms
}

pub fn stays_cut_off(before: State, after: State, viewer: Viewer) -> Bool {
  is_never_reopened = after.sessions.all_changes(before.sessions, (_, old_row, row) => {
    viewer.peek(old_row)?.is_cut_off != true or viewer.peek(row)?.is_cut_off != false
  })

  takes_no_calls = after.calls.all_changes(before.calls, ((id, _), _, call) => {
    call is none or viewer.peek(before.sessions.get(id))?.is_cut_off != true
  })

  is_never_reopened and takes_no_calls
}

pub fn is_graded_with_report(before: State, after: State, viewer: Viewer) -> Bool {
  grade_has_report = after.sessions.all_changes(before.sessions, (id, old_row, row) => {
    is_new_grade = viewer.peek(old_row)?.grade is none and viewer.peek(row)?.grade is not none
    not is_new_grade or after.is_finished(id)
  })

  report_has_grade = after.remarks.all_changes(before.remarks, (id, _, row) => {
    row is none or viewer.peek(after.sessions.get(id))?.grade is not none
  })

  grade_has_report and report_has_grade
}

pub fn finished_is_final(before: State, after: State) -> Bool {
  is_never_edited = after.sessions.all_changes(before.sessions, (id, old_row, row) => {
    old_row is none or row is none or not before.is_finished(id)
  })

  keeps_its_report = after.remarks.all_changes(before.remarks, (id, old_row, _) => {
    old_row is none or not after.sessions.has(id)
  })

  is_never_edited
    and keeps_its_report
    and adds_history_only_to(before, after, id => not before.is_finished(id))
}

// ## Calls and records

pub fn calls_have_no_gaps(before: State, after: State) -> Bool {
  after.calls.all_changes(before.calls, ((id, number), _, call) => {
    call is none or 1 <= number <= after.calls.count_under(id)
  })
}

// Someone who's already over the limit can still do anything that adds no call.
pub fn calls_are_within_quota(before: State, after: State) -> Bool {
  after.calls.all_new_values(
    before.calls,
    call => call.owner,
    owner => after.calls.count_by(it => it.owner, owner) <= max_developer_calls,
  )
}

pub fn history_only_grows(before: State, after: State) -> Bool {
  keeps_calls = after.calls.all_changes(before.calls, ((id, _), old_row, _) => {
    old_row is none or not after.sessions.has(id)
  })

  keeps_records = after.records.all_changes(before.records, ((id, _), old_row, _) => {
    old_row is none or not after.sessions.has(id)
  })

  keeps_calls and keeps_records
}

// Returns whether each call and record that the change saves is in a session that may take it.
fn adds_history_only_to(before: State, after: State, may_take: pure fn(Str) -> Bool) -> Bool {
  after.calls.all_changes(before.calls, ((id, _), _, row) => row is none or may_take(id))
    and after.records.all_changes(before.records, ((id, _), _, row) => row is none or may_take(id))
}
