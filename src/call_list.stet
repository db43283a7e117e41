// The route that shows a session's history of calls.
import json { Json }
import server/http { Request, SignedIn }
import server/verbs { Verbs }
import ./access
import ./accounts { Developer }
import ./faults { Operation }
import ./history { Call }
import ./state { database, State }

pub fn add_routes(edit router: http.Router<Text>) {
  router.read("GET /sessions/:id/calls", show_calls)
}

pub data CallView is Json {
  number: Int,
  at_ms: Int,
  operation: Operation,
  status: u16,
  reference: Text? = none,
  key: Text? = none,
  after_call: Int? = none,
  record: Int? = none,
  page: PageSummary? = none,
  retry_at_ms: Int? = none,
  fault: Int? = none,
  saved: Int? = none,
}

pub data PageSummary is Json { first_record: Int?, size: Int, has_more: Bool }

// The view has what a reader needs to check a finding that cites this call.
spec fn is_view_of(view: CallView, call: Call, is_finished: Bool) -> Bool {
  seen = call.seen
  has_ask = match seen.ask {
    :create(new) => view.operation is :create and view.reference == new.reference
    :list(wanted) => view.operation is :list and view.after_call == wanted.cursor
  }

  has_answer = view.status == seen.answer.status() and match seen.answer {
    :paused(until_ms) => view.retry_at_ms == until_ms
    :paused_silently if is_finished => view.retry_at_ms == call.silent_until_ms
    :paused_silently => view.retry_at_ms is none
    :page(page) => view.page?.has_more == page.has_more
    else => true
  }

  has_ask
    and has_answer
    and view.at_ms == seen.at_ms
    and if is_finished { view.saved == call.saved }
}

fn call_view(number: Int, call: Call, is_finished: Bool) -> CallView {
  // What happened behind an answer stays hidden while the client could still use it.
  claim is_finished or (result.fault is none and result.saved is none)

  seen = call.seen
  var view = CallView {
    number,
    at_ms: seen.at_ms,
    operation: :create,
    status: seen.answer.status(),
  }

  match seen.ask {
    :create(new) => view = CallView { ..view, reference: new.reference, key: new.key }
    :list(wanted) => view = CallView { ..view, operation: :list, after_call: wanted.cursor }
  }

  match seen.answer {
    :created(record) => view.record = record
    :page(page) => {
      first_record: Int? = if page.start < page.end { page.start + 1 } else { none }
      view.page = PageSummary { first_record, size: page.end - page.start, has_more: page.has_more }
    }
    :paused(until_ms) => view.retry_at_ms = until_ms
    :paused_silently => if is_finished { view.retry_at_ms = call.silent_until_ms }
    :failed(_) | :key_reused => {}
  }

  if is_finished { CallView { ..view, fault: call.fault, saved: call.saved } } else { view }
}

pub data CallList is Json { calls: List<CallView> }

fn show_calls(developer: Developer, request: Request, id: Str) -> CallList {
  database.read(request, state => calls_for(state, developer.caller, id))
}

pub fn calls_for(state: State, caller: SignedIn<Text>, id: Str) -> CallList {
  // Calls have the numbers that remarks cite. Until the finish, none shows a fault or a hidden
  // save.
  claim if succeeds {
    every at, call in result.calls {
      call.number == at + 1
        and (state.remarks.row(id) is not none or (call.fault is none and call.saved is none))
    }
  }

  // Every stored call is shown, in its place.
  claim if succeeds {
    review = access.review(state, caller, id)
    stored = review.calls(state)
    result.calls.size == stored.size and every at, view in result.calls {
      is_view_of(view, stored[at], state.remarks.row(id) is not none)
    }
  }

  calls = access.review(state, caller, id).calls(state)
  is_finished = state.is_finished(id)
  CallList { calls: List.filled_by(calls.size, at => call_view(at + 1, calls[at], is_finished)) }
}
