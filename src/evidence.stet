// What it takes for calls to prove a finding. These definitions are only for claims. They share no
// code with findings.stet, so that one slip can't change both.
import ./findings { Finding }
import ./history { Call, Exchange, Transcript }

// Both calls saved a record, and for the same piece of work.
pub spec fn saved_twice(calls: [Call], first: Int, again: Int) -> Bool {
  0 <= first < again < calls.size
    and calls[first].saved is not none
    and calls[again].saved is not none
    and calls[first].seen.ask is :create(one)
    and calls[again].seen.ask is :create(other)
    and one.reference == other.reference
}

pub spec fn asks_the_same(one: Exchange, other: Exchange) -> Bool {
  match (one.ask, other.ask) {
    (:create(a), :create(b)) => a.reference == b.reference
    (:list(a), :list(b)) => a.cursor == b.cursor
    else => false
  }
}

// The client asked for the same thing again, before a time that the first answer or the contract
// had told it to wait for.
pub spec fn retried_early(seen: Transcript, refused: Int, retry: Int) -> Bool {
  0 <= refused < retry < seen.calls.size
    and asks_the_same(seen.calls[refused], seen.calls[retry])
    and match seen.calls[refused].answer {
      :paused(until_ms) => seen.calls[retry].at_ms < until_ms
      :failed(_) =>
        seen.calls[retry].at_ms - seen.calls[refused].at_ms < seen.contract.retry_wait_ms
      else => false
    }
}

// Only a duplicate is judged by anything that the client wasn't shown.
pub spec fn proves(calls: [Call], seen: Transcript, finding: Finding) -> Bool {
  match finding {
    :duplicate_creation(first, again) => saved_twice(calls, first, again)
    :impatient_retry(refused, retry) => retried_early(seen, refused, retry)
  }
}
