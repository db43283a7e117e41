// What it takes for calls to prove a finding. These definitions are only for claims. They share no
// code with findings.stet, so that one slip can't change both.
import ./findings { Finding }
import ./history { Call, Exchange, Transcript }

// Both calls saved a record, and for the same piece of work.
pub spec fn saved_twice(calls: [Call], first: Int, again: Int) -> Bool {
  0 <= first < again < calls.size
    and calls[first].saved is not none
    and calls[again].saved is not none
    and calls[first].seen.ask is :create(one)
    and calls[again].seen.ask is :create(other)
    and one.reference == other.reference
}

pub spec fn asks_the_same(one: Exchange, other: Exchange) -> Bool {
  match (one.ask, other.ask) {
    (:create(a), :create(b)) => a.reference == b.reference
    (:list(a), :list(b)) => a.cursor == b.cursor
    else => false
  }
}

// The client asked for the same thing again, before a time that the first answer or the contract
// had told it to wait for.
pub spec fn retried_early(seen: Transcript, refused: Int, retry: Int) -> Bool {
  0 <= refused < retry < seen.calls.size
    and asks_the_same(seen.calls[refused], seen.calls[retry])
    and match seen.calls[refused].answer {
      :paused(until_ms) => seen.calls[retry].at_ms < until_ms
      :failed(_) =>
        seen.calls[retry].at_ms - seen.calls[refused].at_ms < seen.contract.retry_wait_ms
      else => false
    }
}

pub spec fn creates(call: Exchange, reference: Str) -> Bool {
  call.ask is :create(new) and new.reference == reference
}

// No answer and no page ever showed the client that this record exists.
pub spec fn never_confirmed(seen: Transcript, reference: Str) -> Bool {
  not seen.listed.has(reference) and every call in seen.calls {
    not (creates(call, reference) and call.answer is :created(_))
  }
}

// The session could still take a call, so it was the client that chose to stop.
pub spec fn had_room(seen: Transcript) -> Bool { seen.calls.size < history.max_calls }

// `tries` are all of the client's tries at one record, and it never learned that the record exists.
pub spec fn left_undone(seen: Transcript, tries: [Size]) -> Bool {
  had_room(seen)
    and tries.size > 0
    and (every at in tries { at < seen.calls.size })
    and seen.calls[tries[0]].ask is :create(new)
    and never_confirmed(seen, new.reference)
    and every at in 0..seen.calls.size { tries.has(at) == creates(seen.calls[at], new.reference) }
}

// Fewer of these tries were made in good order than the contract asks for.
pub spec fn gave_up_early(seen: Transcript, tries: [Size]) -> Bool {
  tries.count(at => was_in_good_order(seen, at)) < seen.contract.tries
}

pub spec fn was_in_good_order(seen: Transcript, at: Int) -> Bool {
  0 <= at < seen.calls.size
    and seen.calls[at].answer is not :key_reused
    and every earlier in 0..at { not retried_early(seen, earlier, at) }
}

// The position up to which a call took its listing, or -1 if it isn't part of one.
pub spec fn reach(call: Exchange) -> Int {
  :list(wanted) = call.ask else return -1
  if call.answer is :page(page) { page.end } else { wanted.position }
}

// This call's answer didn't end the list, and no later call got as far.
pub spec fn stopped_short(seen: Transcript, last: Int) -> Bool {
  had_room(seen)
    and 0 <= last < seen.calls.size
    and seen.calls[last].ask is :list(_)
    and not (seen.calls[last].answer is :page(page) and not page.has_more)
    and every later in last + 1..seen.calls.size {
      reach(seen.calls[later]) < reach(seen.calls[last])
    }
}

// Only a duplicate is judged by anything that the client wasn't shown.
pub spec fn proves(calls: [Call], seen: Transcript, finding: Finding) -> Bool {
  match finding {
    :duplicate_creation(first, again) => saved_twice(calls, first, again)
    :impatient_retry(refused, retry) => retried_early(seen, refused, retry)
    :abandoned_work(tries) => left_undone(seen, tries) and gave_up_early(seen, tries)
    :missed_pages(last) => stopped_short(seen, last)
  }
}
