// Studies a finished session's history for a client's mistakes. Calls are cited by their index.
import ./evidence
import ./history { Ask, Call, Exchange, Transcript }

pub type Finding =
  | duplicate_creation(first: Size, again: Size)
  | impatient_retry(refused: Size, retry: Size)

// Returns the findings in the order of the last call that each cites. `seen` is the part of `calls`
// that the client could see.
pub fn study(calls: [Call], seen: Transcript) -> List<Finding> uses nothing {
  require calls.size == seen.calls.size
  claim every finding in result { evidence.proves(calls, seen, finding) }

  var found = List<Finding>()
  for at in 0..calls.size {
    if first_save(calls, at) is some(first) { found.push(:duplicate_creation(first, at)) }
    if ignored_refusal(seen, at) is some(refused) { found.push(:impatient_retry(refused, at)) }
  }

  found
}

// Returns whether two calls are for the same record or page. Pages go by their cursors, because a
// client can't see that two cursors lead to the same place.
fn is_same_work(one: Ask, other: Ask) -> Bool {
  match one {
    :create(new) => other is :create(also) and also.reference == new.reference
    :list(wanted) => other is :list(also) and also.cursor == wanted.cursor
  }
}

// ## Duplicate creations

// If this call saved a record that an earlier one had already saved, returns the first that did.
// A record that the session began with doesn't count, since the client didn't make it.
fn first_save(calls: [Call], at: Size) -> Size? {
  require at < calls.size
  claim if result is some(first) {
    evidence.saved_twice(calls, first, at)
  } else {
    every earlier in 0..at { not evidence.saved_twice(calls, earlier, at) }
  }

  call = calls[at]
  if call.saved is none or call.seen.ask is not :create(_) { return none }
  calls[..at].find_where(
    earlier => earlier.saved is not none and is_same_work(earlier.seen.ask, call.seen.ask)
  )
}

// ## Impatient retries

// If this call came before the previous try's wait was over, returns that try. A call for other
// work is never impatient, since it may have been on its way before the refusal arrived.
fn ignored_refusal(seen: Transcript, at: Size) -> Size? {
  require at < seen.calls.size
  claim if result is some(refused) { evidence.retried_early(seen, refused, at) }
  claim every previous in 0..at {
    if evidence.retried_early(seen, previous, at)
        and (every between in previous + 1..at {
          not evidence.asks_the_same(seen.calls[between], seen.calls[at])
        }) {
      result == previous
    }
  }

  retry = seen.calls[at]
  previous = try seen.calls[..at].find_last_where(earlier => is_same_work(earlier.ask, retry.ask))
  refusal = seen.calls[previous]
  allowed_at_ms = match refusal.answer {
    :paused(until_ms) => until_ms
    :failed(_) => refusal.at_ms + seen.contract.retry_wait_ms
    :created(_) | :page(_) | :key_reused => return none
  }

  if retry.at_ms < allowed_at_ms { previous } else { none }
}
