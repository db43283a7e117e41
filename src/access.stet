// Who may look inside a session. Its rows are `Private`, so handlers can only read them from here.
import error
import server/http { SignedIn }
import server/private_rows { Private, Reader }
import server/saved_state { Tx }
import ./state { Session, State }

// The right to read one developer's rows.
pub check Viewer { reader: Reader }

pub fn viewer_for(caller: SignedIn<Text>) -> Viewer {
  claim result.reader.owner == caller.id

  Viewer { reader: private_rows.read_as(caller.id) }
}

// The developer whom a change is for, which a handler can't set.
pub fn writer_for(tx: Tx) -> Viewer {
  claim result.reader.owner == tx.user_id

  Viewer { reader: private_rows.read_as(tx.user_id) }
}

// Someone else's row gets 404, as if it didn't exist.
pub fn Viewer.open<T: Copy + Owned>(self, stored: Private<T>) -> T {
  claim succeeds == (stored.owner == @reader.owner)

  row = stored.read(@reader) else fail error.not_found()
  copy row
}

pub fn Viewer.session(self, state: State, id: Str) -> Session {
  claim if succeeds {
    state.sessions.row(id) is some(stored) and stored.owner == @reader.owner
  }

  @open(error.found(state.sessions.get(id)))
}
