// Who may look inside a session. Its rows are `Private`, so handlers can only read them from here.
import error
import server/http { SignedIn }
import server/private_rows { Private, Reader }
import server/saved_state { Tx }
import ./accounts { Role }
import ./grading { Remark }
import ./history { Call }
import ./state { Session, State }

// The right to read one developer's rows.
pub check Viewer { reader: Reader }

pub fn viewer_for(caller: SignedIn<Text>) -> Viewer {
  claim result.reader.owner == caller.id

  Viewer { reader: private_rows.read_as(caller.id) }
}

// The developer whom a change is for, which a handler can't set.
pub fn writer_for(tx: Tx) -> Viewer {
  claim result.reader.owner == tx.user_id

  Viewer { reader: private_rows.read_as(tx.user_id) }
}

// The row is there, is this developer's, and holds this value.
pub spec fn Viewer.sees<T: Copy + Owned>(self, stored: Private<T>?, value: T) -> Bool {
  stored is some(row) and row.read(@reader) is some(inside) and identical(inside, value)
}

// Someone else's row gets 404, as if it didn't exist.
pub fn Viewer.open<T: Copy + Owned>(self, stored: Private<T>) -> T {
  claim succeeds == (stored.owner == @reader.owner)
  claim if succeeds { @sees(stored, result) }

  row = stored.read(@reader) else fail error.not_found()
  copy row
}

// Like `open`, for the store's rules, which can't fail.
pub fn Viewer.peek<T: Copy + Owned>(self, stored: Private<T>?) -> T? {
  claim if result is some(value) { @sees(stored, value) } else { stored?.owner != @reader.owner }

  row = try (try stored).read(@reader)
  copy row
}

pub fn Viewer.session(self, state: State, id: Str) -> Session {
  claim if succeeds {
    state.sessions.row(id) is some(stored) and stored.owner == @reader.owner
  }

  @open(error.found(state.sessions.get(id)))
}

// Returns the history by the calls' numbers, which are the ones that their replies gave.
pub fn Viewer.calls(self, state: State, id: Str) -> List<Call> {
  claim if succeeds { @sees_history(state, id, result) }

  List.filled_by(state.calls.count_under(id), at => {
    @open(state.calls.get((id, at + 1)) else panic("calls are numbered from 1, with no gaps"))
  })
}

pub spec fn Viewer.sees_history(self, state: State, id: Str, calls: [Call]) -> Bool {
  calls.size == state.calls.count_in(:under(id))
    and every at in 0..calls.size { @sees(state.calls.row((id, at + 1)), calls[at]) }
}

pub fn Viewer.remarks(self, state: State, id: Str) -> List<Remark> {
  @open(state.remarks.get(id) else panic("only a finished session is asked for its remarks"))
}

// The right to read one session and nothing else, which leads get once it's finished.
pub check Review { viewer: Viewer, id: Text }

pub fn review(state: State, caller: SignedIn<Text>, id: Str) -> Review {
  claim if succeeds {
    result.id == id
      and state.sessions.row(id) is some(stored)
      and result.viewer.reader.owner == stored.owner
      and (stored.owner == caller.id
        or (caller.role >= Role.lead.rank and state.remarks.row(id) is not none))
  }

  // Those who may see a session aren't refused.
  claim if state.sessions.row(id) is some(stored)
      and (stored.owner == caller.id
        or (caller.role >= Role.lead.rank and state.remarks.row(id) is not none)) {
    succeeds
  }

  owner = error.found(state.sessions.get(id)).owner
  is_for_leads = caller.role >= Role.lead.rank and state.is_finished(id)
  if owner != caller.id and not is_for_leads { fail error.not_found() }
  Review { viewer: Viewer { reader: private_rows.read_as(owner) }, id }
}

pub fn Review.session(self, state: State) -> Session { @viewer.session(state, @id) }

pub fn Review.calls(self, state: State) -> List<Call> { @viewer.calls(state, @id) }

pub fn Review.remarks(self, state: State) -> List<Remark> { @viewer.remarks(state, @id) }
