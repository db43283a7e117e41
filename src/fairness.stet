// Proves what must never happen to a client, in words that don't follow the rules for findings.
// Nothing calls this code.
import ./evidence
import ./grading { Kind, remarks_on }
import ./history { Call, Page, Transcript }

// Two clients that saw the same get the same remarks, whatever went on behind their answers. The
// exception is a duplicate, which a failure's "may have taken effect" had warned of.
pub proof fn is_judged_by_what_it_saw(one: [Call], other: [Call], seen: Transcript, kind: Kind) {
  require evidence.is_transcript_of(one, seen), evidence.is_transcript_of(other, seen)
  require kind is not :duplicate_creation
  claim if remarks_on(one, seen) returns ones and remarks_on(other, seen) returns others {
    every at in 0..seen.calls.size {
      evidence.times_reported(ones, kind, at + 1) == evidence.times_reported(others, kind, at + 1)
    }
  }
}

// A client has no remarks if it saved each record once, waited out each refusal before it did
// anything else, saw each record created, and ended by reading to the end of the list.
pub proof fn thorough_client_is_never_blamed(calls: [Call], seen: Transcript, last_page: Page) {
  require evidence.is_transcript_of(calls, seen)
  require every again in 0..calls.size {
    every first in 0..again { not evidence.saved_twice(calls, first, again) }
  }

  require every at, call in seen.calls {
    every later in seen.calls[at + 1..] {
      (if call.answer is :paused(until_ms) { later.at_ms >= until_ms })
        and if call.answer is :failed(_) { later.at_ms >= call.at_ms + seen.contract.retry_wait_ms }
    }
  }

  require every call in seen.calls {
    if call.ask is :create(new) {
      any done in seen.calls {
        evidence.creates(done, new.reference) and done.answer is :created(_)
      }
    }
  }

  require seen.calls.last() is some(last)
    and last.ask is :list(_)
    and last.answer == :page(last_page)
  require not last_page.has_more, every call in seen.calls { evidence.reach(call) <= last_page.end }

  claim remarks_on(calls, seen).size == 0
}
