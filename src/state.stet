// The stored data, and the rules that every change has to follow.
import server/private_rows { Private }
import server/saved_state { Tx }
import server/store
import ./accounts { Role }
import ./contract { Contract }
import ./faults { Fault, Seed }
import ./practice { Progress }

const name_bytes = ascii_set_where(c => c is 'a'..='z' | '0'..='9' | '-' | '_')

pub type EndpointName = Text
  where 1 <= it.size <= 64 and it.bytes.all(byte => name_bytes.has(byte)),
    "must be 1 to 64 lower-case letters, digits, dashes or underscores"

// One version of an endpoint.
pub data Script { contract: Contract, faults: List<Fault> = [] }

pub data Session { endpoint: Text, version: Int, seed: Seed, progress: Progress }

pub data SessionIndexes { owner: store.Index<Text> }

pub SessionIndexes is store.Indexes<Text, Private<Session>> {
  fn add_keys(edit self, _id: Text, stored: Private<Session>) { @owner.add(stored.owner) }
}

pub type State {
  // By endpoint and version. Versions count up from 1.
  pub scripts: store.Table<(Text, Int), Script> = store.Table(),
  pub latest_versions: store.Table<Text, Int> = store.Table(),
  pub sessions: store.Table<Text, Private<Session>, store.InMemory, SessionIndexes> = store.Table(),
}

pub State is store.Tables

pub const database = saved_state.Database<State>.new()

pub State is saved_state.Stored {
  keeps_members = true

  fn rules(before: State, after: State, edit tx: Tx) {
    State { scripts, latest_versions, sessions } = after

    is_lead = tx.role >= Role.lead.rank
    by_a_lead = scripts.all_changes(before.scripts, (_, _, _) => is_lead)
      and latest_versions.all_changes(before.latest_versions, (_, _, _) => is_lead)
    tx.guard_rule("only a lead can define an endpoint", by_a_lead)

    scripts_are_fixed = scripts.all_old_rows(before.scripts, _ => false)
    kept_scripts = tx.keeps_rule("a version of an endpoint never changes", scripts_are_fixed)
    proved require kept_scripts

    only_own = changes_only_own(before.sessions, sessions, tx.user_id)
    kept_only_own = tx.keeps_rule("only its developer can change a session", only_own)
    proved require kept_only_own
  }
}

fn changes_only_own<K: store.SavedKey, V: store.Row + Copy + Owned + Equal, By: store.Indexes<K, Private<V>>>(
  before: store.Table<K, Private<V>, store.InMemory, By>,
  after: store.Table<K, Private<V>, store.InMemory, By>,
  user_id: Str,
) -> Bool {
  after.all_old_rows(before, row => row.owner == user_id)
    and after.all_new_values(before, row => row.owner, owner => owner == user_id)
}
