// Proves what must never happen to a client, in words that don't follow the rules for findings.
// Nothing calls this code.
import ./contract { Contract, existing_reference }
import ./evidence
import ./grading { Kind, Remark, remarks_on }
import ./history { Call, Exchange, Page, Transcript }
import ./jobs { Imported }

// Two clients that saw the same get the same remarks, whatever went on behind their answers. The
// exception is a duplicate, which a failure's "may have taken effect" had warned of.
pub proof fn is_judged_by_what_it_saw(one: [Call], other: [Call], seen: Transcript, kind: Kind) {
  require evidence.is_transcript_of(one, seen), evidence.is_transcript_of(other, seen)
  require kind is not :duplicate_creation
  claim if remarks_on(one, seen) returns ones and remarks_on(other, seen) returns others {
    every at in 0..seen.calls.size {
      evidence.times_reported(ones, kind, at + 1) == evidence.times_reported(others, kind, at + 1)
    }
  }
}

// A client has no remarks if it saved each record once, and none that a page had shown it, waited
// out each refusal before it did anything else, saw each record created, and ended by reading to
// the end of the list.
pub proof fn thorough_client_is_never_blamed(calls: [Call], seen: Transcript, last_page: Page) {
  require evidence.is_transcript_of(calls, seen), evidence.lists_existing_first(seen)
  require every again in 0..calls.size {
    every first in 0..again {
      not evidence.saved_twice(calls, first, again)
        and not saved_what_it_read(calls, seen, first, again)
    }
  }

  require every at, call in seen.calls {
    every later in seen.calls[at + 1..] {
      (if call.answer is :paused(until_ms) { later.at_ms >= until_ms })
        and if call.answer is :failed(_) { later.at_ms >= call.at_ms + seen.contract.retry_wait_ms }
    }
  }

  require every call in seen.calls {
    if call.ask is :create(new) {
      any done in seen.calls {
        evidence.creates(done, new.reference) and done.answer is :created(_)
      }
    }
  }

  require seen.calls.last() is some(last)
    and last.ask is :list(_)
    and last.answer == :page(last_page)
  require not last_page.has_more, every call in seen.calls { evidence.reach(call) <= last_page.end }

  claim remarks_on(calls, seen).size == 0
}

// A client that its developer's limit stopped isn't blamed for anything that it left undone.
pub proof fn cut_off_client_owes_no_work(calls: [Call], seen: Transcript) {
  require evidence.is_transcript_of(calls, seen), seen.is_cut_off
  claim if remarks_on(calls, seen) returns remarks {
    every remark in remarks { remark.kind is :duplicate_creation | :impatient_retry }
  }
}

// ## Records that a session began with

spec fn saved_what_it_read(calls: [Call], seen: Transcript, shown: Int, at: Int) -> Bool {
  0 <= shown < at < calls.size
    and calls[at].saved is not none
    and calls[at].seen.ask is :create(new)
    and evidence.shows(seen, shown, new.reference)
}

// Unless a client saved the first record itself, it's blamed for a duplicate only if the call
// that's cited had already sent it a page with that very reference.
pub proof fn unseen_record_is_never_held_against_it(calls: [Call], seen: Transcript) {
  require evidence.is_transcript_of(calls, seen), evidence.lists_existing_first(seen)
  claim if remarks_on(calls, seen) returns remarks {
    every remark in remarks {
      if remark.kind is :duplicate_creation {
        remark.calls[..] is [first, again]
          and (evidence.saved_twice(calls, first - 1, again - 1)
            or saved_what_it_read(calls, seen, first - 1, again - 1))
      }
    }
  }
}

// No client gets away with saving a record that it had read among those that its session began
// with.
pub proof fn copying_what_it_read_is_blamed(
  calls: [Call],
  seen: Transcript,
  shown: Size,
  at: Size,
  position: Size,
) {
  require evidence.is_transcript_of(calls, seen), evidence.lists_existing_first(seen)
  require shown < at < calls.size, position < min(seen.contract.existing_records, seen.listed.size)
  require evidence.is_on_page(seen.calls[shown], position), saves(calls[at], seen.listed[position])
  claim if remarks_on(calls, seen) returns remarks {
    evidence.times_reported(remarks, :duplicate_creation, at + 1) == 1
  }
}

// ## Silent pauses

// No client is called impatient for what it did after a 429 that didn't say how long to wait.
pub proof fn bare_429_sets_no_wait(calls: [Call], seen: Transcript, at: Size) {
  require evidence.is_transcript_of(calls, seen)
  require at < seen.calls.size, seen.calls[at].answer is :paused_silently
  claim if remarks_on(calls, seen) returns remarks {
    every remark in remarks {
      remark.kind is not :impatient_retry or remark.calls.first() != at + 1
    }
  }
}

// A client may give up on a record after its tries if all got a bare 429, however soon they came.
pub proof fn silent_tries_all_count(calls: [Call], seen: Transcript, last: Size) {
  require evidence.is_transcript_of(calls, seen), last < seen.calls.size
  require evidence.tries_like(seen, last).size >= seen.contract.tries
  require every call in seen.calls {
    if evidence.asks_the_same(call, seen.calls[last]) { call.answer is :paused_silently }
  }

  claim if remarks_on(calls, seen) returns remarks {
    evidence.times_reported(remarks, :abandoned_work, last + 1) == 0
  }

  prove every at in evidence.tries_like(seen, last) { evidence.was_in_good_order(seen, at) }
  prove not evidence.gave_up_early(seen, evidence.tries_like(seen, last))
}

// ## A client that makes its tries

// The call asked for a page, and got no records.
spec fn got_nothing(seen: Transcript, at: Int) -> Bool {
  0 <= at < seen.calls.size and evidence.was_in_vain(seen.calls[at], evidence.reach(seen.calls[at]))
}

// A pause that gives its end holds back the same cursor, and a failure any call for the same page.
spec fn waited_for(seen: Transcript, call: Exchange, later: Exchange) -> Bool {
  (:list(one), :list(next)) = (call.ask, later.ask) else return true
  is_same_cursor = next.cursor == one.cursor
  match call.answer {
    :paused(until_ms) if is_same_cursor => later.at_ms >= until_ms
    :failed(_) if is_same_cursor or next.position == one.position =>
      later.at_ms >= call.at_ms + seen.contract.retry_wait_ms
    else => true
  }
}

// Only a create is ever answered with `key_reused`, but the types don't say so.
spec fn waits_as_told(seen: Transcript) -> Bool {
  every at, call in seen.calls {
    (call.ask is :create(_) or call.answer is not :key_reused)
      and every later in seen.calls[at + 1..] { waited_for(seen, call, later) }
  }
}

spec fn no_listing_ends_from(seen: Transcript, from: Int) -> Bool {
  every at, call in seen.calls { at < from or not evidence.ends_the_list(call) }
}

spec fn tries_between(seen: Transcript, position: Int, from: Int, before: Int) -> Int {
  if before > seen.calls.size { return 0 }
  range_list(0, before).count(at => at >= from and evidence.was_in_vain(seen.calls[at], position))
}

proof fn patient_tries_all_count(seen: Transcript, position: Int, from: Size, before: Size) {
  require before <= seen.calls.size, waits_as_told(seen), no_listing_ends_from(seen, from)
  claim evidence.counted_tries(seen, position, before).size
    >= tries_between(seen, position, from, before)

  if before > 0 { patient_tries_all_count(seen, position, from, before - 1) }
}

// A client isn't blamed for missed pages if it waits as it's told, reads on from every page of
// records, and ends by making its tries at a page while no listing ends. It may use any cursors.
pub proof fn patient_client_may_give_up(calls: [Call], seen: Transcript, from: Size, last: Size) {
  require evidence.is_transcript_of(calls, seen), waits_as_told(seen)
  require every at in 0..seen.calls.size {
    if evidence.stopped_short(seen, at) { at <= last and got_nothing(seen, at) }
  }

  require got_nothing(seen, last), no_listing_ends_from(seen, from)

  spec position = evidence.reach(seen.calls[last])

  require tries_between(seen, position, from, seen.calls.size) >= seen.contract.tries

  claim if remarks_on(calls, seen) returns remarks {
    every remark in remarks { remark.kind is not :missed_pages }
  }

  patient_tries_all_count(seen, position, from, seen.calls.size)
}

// ## Passes that a client mustn't get

spec fn is_blamed_for_pages(remarks: [Remark], at: Int) -> Bool {
  evidence.times_reported(remarks, :missed_pages, at + 1) == 1
}

spec fn setbacks_between(seen: Transcript, end: Int, before: Int) -> Int {
  range_list(0, before).count(at => at > end and got_nothing(seen, at))
}

proof fn only_later_tries_count(seen: Transcript, position: Int, end: Size, before: Int) {
  require end < before <= seen.calls.size, evidence.ends_the_list(seen.calls[end])
  claim evidence.counted_tries(seen, position, before).size <= setbacks_between(seen, end, before)

  if end + 1 < before { only_later_tries_count(seen, position, end, before - 1) }
}

// A listing that has reached the end leaves no tries behind. Whatever went before, one that stops
// short after it is blamed if the client has had too few setbacks since, unless it's still trying
// a cursor that it had tried before.
pub proof fn ended_listing_leaves_no_tries(calls: [Call], seen: Transcript, end: Size, last: Size) {
  require evidence.is_transcript_of(calls, seen), evidence.had_room(seen)
  require evidence.stopped_short(seen, last), not evidence.found_its_record(seen, last)
  require end < last, seen.calls[end].answer is :page(page) and not page.has_more
  require setbacks_between(seen, end, seen.calls.size) < seen.contract.tries
  require if evidence.cursor_of(seen.calls[last]) is some(cursor) {
    every at in 0..=end { evidence.cursor_of(seen.calls[at]) != cursor }
  }

  claim if remarks_on(calls, seen) returns remarks { is_blamed_for_pages(remarks, last) }

  prove every position: Int { not evidence.made_its_tries_at(seen, position) } by {
    only_later_tries_count(seen, position, end, seen.calls.size)
  }

  prove not evidence.wore_out_its_cursor(seen, last)
}

// Trouble at other pages, however bad, never excuses a listing that was given records and a cursor,
// if the client never once asked for the page that came next.
pub proof fn page_never_asked_for_is_missed(calls: [Call], seen: Transcript, last: Size) {
  require evidence.is_transcript_of(calls, seen), evidence.had_room(seen)
  require evidence.stopped_short(seen, last), not evidence.found_its_record(seen, last)
  require every call in seen.calls {
    if call.ask is :list(wanted) { wanted.position != evidence.reach(seen.calls[last]) }
  }

  claim if remarks_on(calls, seen) returns remarks { is_blamed_for_pages(remarks, last) }
}

spec fn keeps_time(seen: Transcript) -> Bool {
  every at, call in seen.calls {
    every later in at..seen.calls.size { call.at_ms <= seen.calls[later].at_ms }
  }
}

// Each of the client's setbacks was a failure, and came between these times.
spec fn only_failed_between(seen: Transcript, from_ms: Int, until_ms: Int) -> Bool {
  every at, call in seen.calls {
    if got_nothing(seen, at) {
      call.answer is :failed(_) and from_ms <= call.at_ms <= until_ms
    }
  }
}

proof fn counted_failures_take_time(
  seen: Transcript,
  from_ms: Int,
  until_ms: Int,
  position: Int,
  before: Int,
) {
  require only_failed_between(seen, from_ms, until_ms)

  spec counted = evidence.counted_tries(seen, position, before)
  claim if counted.last() is some(at) {
    seen.calls[at].at_ms - from_ms >= (counted.size - 1) * seen.contract.retry_wait_ms
  }

  if before > 0 {
    counted_failures_take_time(seen, from_ms, until_ms, position, before - 1)
  }
}

// How many of the calls before this one were patient tries with the cursor that `like` used.
spec fn patient_tries_until(seen: Transcript, like: Exchange, before: Int) -> Int {
  if before > seen.calls.size { return 0 }
  range_list(0, before).count(
    at => evidence.asks_the_same(seen.calls[at], like) and evidence.was_in_good_order(seen, at)
  )
}

proof fn patient_failures_take_time(seen: Transcript, from_ms: Int, like: Exchange, before: Size) {
  require before <= seen.calls.size, keeps_time(seen)
  require every call in seen.calls {
    if evidence.asks_the_same(call, like) { call.answer is :failed(_) and from_ms <= call.at_ms }
  }

  spec tries = patient_tries_until(seen, like, before)
  claim if seen.calls[..before].find_last_where(call => evidence.asks_the_same(call, like))
      is some(at) {
    seen.calls[at].at_ms - from_ms >= (tries - 1) * seen.contract.retry_wait_ms
  } else {
    tries == 0
  }

  if before > 0 { patient_failures_take_time(seen, from_ms, like, before - 1) }
}

// Tries take time. If a client's failures all came closer together than the waits between its tries
// add up to, they excuse nothing, whichever cursors it used.
pub proof fn haste_is_no_excuse(
  calls: [Call],
  seen: Transcript,
  from_ms: Size,
  until_ms: Size,
  last: Size,
) {
  require evidence.is_transcript_of(calls, seen), evidence.had_room(seen)
  require evidence.stopped_short(seen, last), not evidence.found_its_record(seen, last)
  require keeps_time(seen), only_failed_between(seen, from_ms, until_ms)
  require until_ms - from_ms < (seen.contract.tries - 1) * seen.contract.retry_wait_ms

  claim if remarks_on(calls, seen) returns remarks { is_blamed_for_pages(remarks, last) }

  prove every position: Int { not evidence.made_its_tries_at(seen, position) } by {
    counted_failures_take_time(seen, from_ms, until_ms, position, seen.calls.size)
  }

  if evidence.wore_out_its_cursor(seen, last) {
    patient_failures_take_time(seen, from_ms, seen.calls[last], seen.calls.size)
  }
}

// ## Jobs

// A client that ran out of calls isn't blamed for records that it left out.
pub proof fn stopped_client_loses_no_records(seen: Transcript, imported: Imported) {
  require seen.is_cut_off or seen.calls.size >= history.max_calls
  claim if jobs.remarks_on(seen, imported) returns remarks {
    every remark in remarks { remark.kind is :duplicate_import }
  }
}

// A client that kept each record once, and lost none that a page showed it, isn't blamed for its
// list.
pub proof fn faithful_list_is_never_blamed(calls: [Call], seen: Transcript, imported: Imported) {
  require evidence.is_transcript_of(calls, seen)
  require every call in seen.calls {
    if call.answer is :page(page) { page.has_more or page.end >= seen.contract.existing_records }
  }

  require every id in imported { imported.count(kept => kept == id) == 1 }
  require every id in 1..=seen.listed.size { imported.has(id) }
  claim jobs.remarks_on(seen, imported).size == 0
}

spec fn saves(call: Call, reference: Str) -> Bool {
  call.saved is not none and evidence.creates(call.seen, reference)
}

fn passes(calls: [Call], seen: Transcript, imported: Imported?) -> Bool {
  remarks = remarks_on(calls, seen) + jobs.remarks_on(seen, imported)
  grading.grade(calls, seen.is_cut_off, remarks, jobs.undone(seen, imported)).verdict is :passed
}

// No session begins with a record for one of its job's references.
pub proof fn job_is_new_work(contract: Contract, id: Int) {
  require 1 <= id <= contract.existing_records
  claim if contract.job is some(job) { not job.create.has(existing_reference(id)) }
}

// A job is passed only if just one call saved each of its references, so long as no page or 201
// confirms new work that was never saved.
pub proof fn passed_job_saved_each_once(
  calls: [Call],
  seen: Transcript,
  imported: Imported?,
  reference: Text,
) {
  require evidence.is_transcript_of(calls, seen), passes(calls, seen, imported)
  require seen.contract.job is some(job) and job.create.has(reference)
  require evidence.never_confirmed(seen, reference) or any call in calls { saves(call, reference) }

  claim any call in calls { saves(call, reference) }
  claim every at, call in calls {
    if saves(call, reference) {
      every earlier in 0..at { not saves(calls[earlier], reference) }
    }
  }
}

// An import is passed only if each record that the session began with was handed in just once.
pub proof fn passed_import_has_each_once(
  calls: [Call],
  seen: Transcript,
  imported: Imported?,
  id: Int,
) {
  require evidence.is_transcript_of(calls, seen), passes(calls, seen, imported)
  require seen.contract.job?.imports == true, 1 <= id <= seen.contract.existing_records
  claim imported is some(ids) and ids.count(kept => kept == id) == 1

  if imported is some(ids) { prove not evidence.is_at_fault(seen, ids, :lost_records, id) }
}
