// Proves that reading a session tells an outsider nothing about it. Nothing calls this code.
import error
import server/http { SignedIn }
import ./accounts { Role }
import ./call_list { CallList }
import ./reports { Report }
import ./sessions { SessionView }
import ./state { State }

// The routes that read one session. Add a case for each new one.
pub type Read = session | calls | report

type Outcome = session(SessionView) | calls(CallList) | report(Report) | refused(error.Error)

fn outcome_of(state: State, caller: SignedIn<Text>, route: Read, id: Str) -> Outcome {
  match route {
    :session => :session(sessions.session_for(state, caller, id) catch e { return :refused(e) })
    :calls => :calls(call_list.calls_for(state, caller, id) catch e { return :refused(e) })
    :report => :report(reports.report_for(state, caller, id) catch e { return :refused(e) })
  }
}

// Someone who may not see a session gets the very reply that they'd get from an empty server, so
// it can't depend on what's in the session, or on whether there is one.
pub fn hidden_session_looks_missing(
  state: State,
  caller: SignedIn<Text>,
  route: Read,
  id: Str,
) -> ProofOnly<Bool> fails nothing {
  claim result

  // This doesn't ask access.stet, or a mistake there would change the rule along with the code.
  is_own = state.sessions.get(id)?.owner == caller.id
  is_for_leads = caller.role >= Role.lead.rank and state.remarks.has(id)
  if is_own or is_for_leads { return proof_only(true) }

  (reply, if_missing) =
    (outcome_of(state, caller, route, id), outcome_of(State {}, caller, route, id))
  proof_only(identical(reply, if_missing))
}
