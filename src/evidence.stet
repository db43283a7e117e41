// What it takes for calls to prove a finding. These definitions are only for claims. They share no
// code with findings.stet or jobs.stet, so that one slip can't change both.
import ./contract { existing_reference }
import ./findings { Finding }
import ./grading { Kind, Remark, Undone }
import ./history { Call, Exchange, Transcript }
import ./jobs { Imported }

// ## What the client saw

pub spec fn is_on_page(call: Exchange, position: Int) -> Bool {
  call.answer is :page(page) and page.start <= position < page.end
}

// It has each call as the client saw it, and lists just the positions that its pages showed.
pub spec fn is_transcript_of(calls: [Call], seen: Transcript) -> Bool {
  seen.calls.size == calls.size
    and (every at in 0..calls.size { seen.calls[at] == calls[at].seen })
    and (every call in seen.calls {
      if call.answer is :page(page) { page.end <= seen.listed.size }
    })
    and every position in 0..seen.listed.size {
      any call in seen.calls { is_on_page(call, position) }
    }
}

// As far as the client read the list, it begins with the records that the session began with.
pub spec fn lists_existing_first(seen: Transcript) -> Bool {
  every position in 0..min(seen.contract.existing_records, seen.listed.size) {
    seen.listed[position] == existing_reference(position + 1)
  }
}

// ## Duplicate creations

// Both calls saved a record, and for the same piece of work.
pub spec fn saved_twice(calls: [Call], first: Int, again: Int) -> Bool {
  0 <= first < again < calls.size
    and calls[first].saved is not none
    and calls[again].saved is not none
    and calls[first].seen.ask is :create(one)
    and calls[again].seen.ask is :create(other)
    and one.reference == other.reference
}

// A page showed a record that the session began with, and a later call saved one with its
// reference.
pub spec fn saved_after_seeing(calls: [Call], seen: Transcript, shown: Int, at: Int) -> Bool {
  0 <= shown < at < calls.size
    and calls[at].saved is not none
    and any id in 1..=seen.contract.existing_records {
      is_on_page(calls[shown].seen, id - 1) and creates(calls[at].seen, existing_reference(id))
    }
}

pub spec fn made_a_duplicate(calls: [Call], seen: Transcript, at: Int) -> Bool {
  opaque
  any first in 0..at {
    saved_twice(calls, first, at) or saved_after_seeing(calls, seen, first, at)
  }
}

// A page is cited only for a reference's first save, and only if it was the first to show it.
pub spec fn proves_duplicate(calls: [Call], seen: Transcript, first: Int, again: Int) -> Bool {
  saved_twice(calls, first, again)
    or (saved_after_seeing(calls, seen, first, again)
      and (every earlier in 0..first { not saved_after_seeing(calls, seen, earlier, again) })
      and every earlier in 0..again { not saved_twice(calls, earlier, again) })
}

// ## Impatient retries

pub spec fn asks_the_same(one: Exchange, other: Exchange) -> Bool {
  match (one.ask, other.ask) {
    (:create(a), :create(b)) => a.reference == b.reference
    (:list(a), :list(b)) => a.cursor == b.cursor
    else => false
  }
}

// The client asked for the same thing again, before a time that the first answer or the contract
// had told it to wait for. Neither gives a time for a silent pause.
pub spec fn retried_early(seen: Transcript, refused: Int, retry: Int) -> Bool {
  0 <= refused < retry < seen.calls.size
    and asks_the_same(seen.calls[refused], seen.calls[retry])
    and match seen.calls[refused].answer {
      :paused(until_ms) => seen.calls[retry].at_ms < until_ms
      :failed(_) =>
        seen.calls[retry].at_ms - seen.calls[refused].at_ms < seen.contract.retry_wait_ms
      else => false
    }
}

// A call is judged by the answer to the try just before it, which replaces any earlier one.
pub spec fn is_next_try(seen: Transcript, previous: Int, at: Int) -> Bool {
  0 <= previous < at < seen.calls.size
    and every between in previous + 1..at { not asks_the_same(seen.calls[between], seen.calls[at]) }
}

pub spec fn was_impatient(seen: Transcript, at: Int) -> Bool {
  any previous in 0..at {
    retried_early(seen, previous, at) and is_next_try(seen, previous, at)
  }
}

// ## Giving up

// The session could still take a call, so it was the client that chose to stop.
pub spec fn had_room(seen: Transcript) -> Bool {
  seen.calls.size < history.max_calls and not seen.is_cut_off
}

pub spec fn was_in_good_order(seen: Transcript, at: Int) -> Bool {
  0 <= at < seen.calls.size
    and seen.calls[at].answer is not :key_reused
    and not was_impatient(seen, at)
}

// Fewer of these tries were made in good order than the contract asks for.
pub spec fn gave_up_early(seen: Transcript, tries: [Int]) -> Bool {
  tries.count(at => was_in_good_order(seen, at)) < seen.contract.tries
}

// ## Abandoned work

pub spec fn creates(call: Exchange, reference: Str) -> Bool {
  call.ask is :create(new) and new.reference == reference
}

// No answer and no page ever showed the client that this record exists.
pub spec fn never_confirmed(seen: Transcript, reference: Str) -> Bool {
  not seen.listed.has(reference) and every call in seen.calls {
    not (creates(call, reference) and call.answer is :created(_))
  }
}

// This was the client's last try at a record, and it never learned that the record exists.
pub spec fn left_undone(seen: Transcript, last: Int) -> Bool {
  0 <= last < seen.calls.size
    and seen.calls[last].ask is :create(new)
    and never_confirmed(seen, new.reference)
    and every later in last + 1..seen.calls.size { not creates(seen.calls[later], new.reference) }
}

// Every try at the work that this call was for, in order.
pub spec fn tries_like(seen: Transcript, at: Int) -> [Int] {
  if not (0 <= at < seen.calls.size) { return [] }
  range_list(0, seen.calls.size).filter(other => asks_the_same(seen.calls[other], seen.calls[at]))
}

pub spec fn abandoned_work(seen: Transcript, last: Int) -> Bool {
  had_room(seen) and left_undone(seen, last) and gave_up_early(seen, tries_like(seen, last))
}

// ## Missed pages

// The position up to which a call took its listing, or -1 if it isn't part of one.
pub spec fn reach(call: Exchange) -> Int {
  :list(wanted) = call.ask else return -1
  if call.answer is :page(page) { page.end } else { wanted.position }
}

pub spec fn ends_the_list(call: Exchange) -> Bool {
  call.answer is :page(page) and not page.has_more
}

// This call's answer didn't end the list, and no later call got as far.
pub spec fn stopped_short(seen: Transcript, last: Int) -> Bool {
  0 <= last < seen.calls.size
    and seen.calls[last].ask is :list(_)
    and not ends_the_list(seen.calls[last])
    and every later in last + 1..seen.calls.size {
      reach(seen.calls[later]) < reach(seen.calls[last])
    }
}

// The call asked for the records after this position, and got none of them.
pub spec fn was_in_vain(call: Exchange, position: Int) -> Bool {
  call.ask is :list(wanted) and wanted.position == position and reach(call) == position
}

// The earlier call failed, and its wait wasn't over at this one, whatever their cursors.
pub spec fn is_too_soon_after(seen: Transcript, earlier: Int, at: Int) -> Bool {
  0 <= earlier < seen.calls.size
    and 0 <= at < seen.calls.size
    and seen.calls[earlier].answer is :failed(_)
    and seen.calls[at].at_ms - seen.calls[earlier].at_ms < seen.contract.retry_wait_ms
}

// The tries at a page that count, of those before this call. They count afresh whenever a listing
// reaches the end.
pub spec fn counted_tries(seen: Transcript, position: Int, before: Int) -> [Int] {
  claim every counted in result {
    0 <= counted < min(before, seen.calls.size) and was_in_vain(seen.calls[counted], position)
  }

  at = before - 1
  if not (0 <= at < seen.calls.size) or ends_the_list(seen.calls[at]) { return [] }
  earlier = counted_tries(seen, position, at)
  counts = was_in_vain(seen.calls[at], position)
    and was_in_good_order(seen, at)
    and not (earlier.last() is some(previous) and is_too_soon_after(seen, previous, at))
  if counts { earlier + [at] } else { earlier }
}

pub spec fn made_its_tries_at(seen: Transcript, position: Int) -> Bool {
  counted_tries(seen, position, seen.calls.size).size >= seen.contract.tries
}

// The client made all of its tries with this call's cursor, which never brought a record. Those are
// one listing's own, whatever other listings did meanwhile.
pub spec fn wore_out_its_cursor(seen: Transcript, at: Int) -> Bool {
  0 <= at < seen.calls.size
    and cursor_of(seen.calls[at]) is not none
    and (every call in seen.calls {
      if asks_the_same(call, seen.calls[at]) { was_in_vain(call, reach(call)) }
    })
    and not gave_up_early(seen, tries_like(seen, at))
}

// The call was in vain, and the client made all of its tries at that page.
pub spec fn was_hopeless(seen: Transcript, at: Int) -> Bool {
  0 <= at < seen.calls.size
    and was_in_vain(seen.calls[at], reach(seen.calls[at]))
    and made_its_tries_at(seen, reach(seen.calls[at]))
}

// This call was in vain, and a page that never came then kept the client from making up for it.
pub spec fn was_held_back(seen: Transcript, at: Int) -> Bool {
  0 <= at < seen.calls.size
    and was_in_vain(seen.calls[at], reach(seen.calls[at]))
    and any later in at + 1..seen.calls.size { was_hopeless(seen, later) }
}

pub spec fn shows(seen: Transcript, at: Int, reference: Str) -> Bool {
  0 <= at < seen.calls.size
    and seen.calls[at].answer is :page(page)
    and page.end <= seen.listed.size
    and seen.listed[page.start..page.end].has(reference)
}

// Before this call, a create of the record had been answered in a way that left it in doubt.
pub spec fn had_doubted(seen: Transcript, before: Int, reference: Str) -> Bool {
  before <= seen.calls.size and any at in 0..before {
    creates(seen.calls[at], reference) and seen.calls[at].answer is :failed(_) | :key_reused
  }
}

// Before this call, an answer or a page had put an end to any such doubt.
pub spec fn had_learned(seen: Transcript, before: Int, reference: Str) -> Bool {
  before <= seen.calls.size and any at in 0..before {
    (creates(seen.calls[at], reference) and seen.calls[at].answer is :created(_))
      or (shows(seen, at, reference) and had_doubted(seen, at, reference))
  }
}

pub spec fn had_created(seen: Transcript, before: Int, reference: Str) -> Bool {
  before <= seen.calls.size and any at in 0..before {
    creates(seen.calls[at], reference) and seen.calls[at].answer is :created(_)
  }
}

// This call's page was the last, or it had records and the client never asked for the next.
pub spec fn read_no_further(seen: Transcript, at: Int) -> Bool {
  if not (0 <= at < seen.calls.size) { return false }
  :page(page) = seen.calls[at].answer else return false
  read_on = any later in at + 1..seen.calls.size { cursor_of(seen.calls[later]) == at + 1 }
  not page.has_more or (page.start < page.end and not read_on)
}

// Each create that leaves a doubt earns a look in the list, and each listing after it spends one.
pub spec fn looks_left(seen: Transcript, before: Int) -> Int {
  claim result >= 0

  if not (0 < before <= seen.calls.size) { return 0 }
  (call, earlier) = (seen.calls[before - 1], looks_left(seen, before - 1))
  if call.ask is :create(_) and call.answer is :failed(_) | :key_reused { return earlier + 1 }
  if read_no_further(seen, before - 1) { max(earlier - 1, 0) } else { earlier }
}

// This call's page showed a record that the client was unsure of. It may have been, even though an
// earlier page had the record, if it was looking for another one then.
pub spec fn found_its_record(seen: Transcript, at: Int) -> Bool {
  0 <= at < seen.calls.size
    and seen.calls[at].answer is :page(page)
    and page.end <= seen.listed.size
    and any reference in seen.listed[page.start..page.end] {
      had_doubted(seen, at, reference)
        and (not had_learned(seen, at, reference)
          or (looks_left(seen, at) > 0 and not had_created(seen, at, reference)))
    }
}

// A listing stopped at this call, and the client had none of the good reasons to stop.
pub spec fn missed_pages(seen: Transcript, last: Int) -> Bool {
  had_room(seen)
    and stopped_short(seen, last)
    and not made_its_tries_at(seen, reach(seen.calls[last]))
    and not wore_out_its_cursor(seen, last)
    and not found_its_record(seen, last)
    and not was_held_back(seen, last)
}

// ## Findings

// Whether the client made this kind of mistake, and this call was the last of it.
pub spec fn is_mistake(calls: [Call], seen: Transcript, kind: Kind, at: Int) -> Bool {
  match kind {
    :duplicate_creation => made_a_duplicate(calls, seen, at)
    :impatient_retry => was_impatient(seen, at)
    :abandoned_work => abandoned_work(seen, at)
    :missed_pages => missed_pages(seen, at)
    :duplicate_import | :lost_records => false  // These are made at the finish, and not in a call.
  }
}

pub spec fn kind_of(finding: Finding) -> Kind {
  match finding {
    :duplicate_creation(_, _) => :duplicate_creation
    :impatient_retry(_, _) => :impatient_retry
    :abandoned_work(_) => :abandoned_work
    :missed_pages(_) => :missed_pages
  }
}

pub spec fn last_call(finding: Finding) -> Int {
  match finding {
    :duplicate_creation(_, last) | :impatient_retry(_, last) | :missed_pages(last) => last
    :abandoned_work(tries) => tries.last() else -1
  }
}

pub spec fn times_found(found: [Finding], kind: Kind, at: Int) -> Int {
  found.count(finding => kind_of(finding) == kind and last_call(finding) == at)
}

// Only a duplicate is judged by anything that the client wasn't shown.
pub spec fn proves(calls: [Call], seen: Transcript, finding: Finding) -> Bool {
  match finding {
    :duplicate_creation(first, again) => proves_duplicate(calls, seen, first, again)
    :impatient_retry(refused, retry) =>
      retried_early(seen, refused, retry) and is_next_try(seen, refused, retry)
    :abandoned_work(tries) =>
      tries.last() is some(last) and abandoned_work(seen, last) and tries == tries_like(seen, last)
    :missed_pages(last) => missed_pages(seen, last)
  }
}

// ## Remarks, which number the calls from 1

pub spec fn cites_its_proof(calls: [Call], seen: Transcript, remark: Remark) -> Bool {
  numbers = remark.calls
  match (remark.kind, numbers[..]) {
    (:duplicate_creation, [first, again]) => proves_duplicate(calls, seen, first - 1, again - 1)
    (:impatient_retry, [refused, retry]) =>
      retried_early(seen, refused - 1, retry - 1) and is_next_try(seen, refused - 1, retry - 1)
    (:abandoned_work, [.., last]) =>
      abandoned_work(seen, last - 1) and numbers == tries_like(seen, last - 1).map(at => at + 1)

    // One call shows that there was more to read if it got a page, or asked for the first one.
    // Otherwise it takes the call that gave it its cursor too.
    (:missed_pages, [last]) => missed_pages(seen, last - 1)
      and (seen.calls[last - 1].answer is :page(_) or cursor_of(seen.calls[last - 1]) is none)
    (:missed_pages, [offered_by, last]) =>
      missed_pages(seen, last - 1) and cursor_of(seen.calls[last - 1]) == offered_by
    else => false
  }
}

pub spec fn cursor_of(call: Exchange) -> Int? {
  if call.ask is :list(wanted) { wanted.cursor } else { none }
}

pub spec fn times_reported(remarks: [Remark], kind: Kind, number: Int) -> Int {
  remarks.count(remark => remark.kind == kind and remark.calls.last() == number)
}

// Each remark cites the calls that prove it, and each mistake has exactly one remark.
pub spec fn is_fair_report(calls: [Call], seen: Transcript, remarks: [Remark]) -> Bool {
  (every remark in remarks { cites_its_proof(calls, seen, remark) }) and every kind: Kind {
    every at in 0..calls.size {
      times_reported(remarks, kind, at + 1) == Int(is_mistake(calls, seen, kind, at))
    }
  }
}

// ## Jobs

pub spec fn gave(call: Exchange, id: Int) -> Bool {
  is_on_page(call, id - 1) or (call.answer is :created(made) and made == id)
}

pub spec fn was_shown(seen: Transcript, id: Int) -> Bool {
  any call in seen.calls { gave(call, id) }
}

pub spec fn saw_the_end(seen: Transcript) -> Bool {
  any call in seen.calls { ends_the_list(call) }
}

pub spec fn is_what_is_undone(seen: Transcript, imported: Imported?, undone: Undone?) -> Bool {
  job = seen.contract.job else return undone is none
  undone is some(work)
    and work.create == job.create.filter(reference => never_confirmed(seen, reference))
    and work.imports == (job.imports and not (imported is not none and saw_the_end(seen)))
}

// Whether the list that was handed in makes this kind of mistake with this record.
pub spec fn is_at_fault(seen: Transcript, imported: [Int], kind: Kind, id: Int) -> Bool {
  match kind {
    :duplicate_import => imported.count(kept => kept == id) > 1
    :lost_records => had_room(seen)
      and saw_the_end(seen)
      and 1 <= id <= seen.contract.existing_records
      and not imported.has(id)
    :duplicate_creation | :impatient_retry | :abandoned_work | :missed_pages => false
  }
}

// The call with this number gave the record, and fewer than `count` had given it before.
pub spec fn is_among_first(seen: Transcript, number: Int, id: Int, count: Int) -> Bool {
  1 <= number <= seen.calls.size
    and gave(seen.calls[number - 1], id)
    and seen.calls[..number - 1].count(call => gave(call, id)) < count
}

pub spec fn ascends(numbers: [Int]) -> Bool {
  every at in 1..numbers.size { numbers[at - 1] < numbers[at] }
}

pub spec fn are_first_to_give(seen: Transcript, numbers: [Int], ids: [Int], count: Int) -> Bool {
  ascends(numbers) and every number: Int {
    numbers.has(number) == any id in ids { is_among_first(seen, number, id, count) }
  }
}

// The remark has all of the records at fault and no others, and the calls that first gave them.
pub spec fn cites_its_records(seen: Transcript, imported: [Int], remark: Remark) -> Bool {
  remark.records is some(ids)
    and ids.size > 0
    and ascends(ids)
    and (every id: Int { ids.has(id) == is_at_fault(seen, imported, remark.kind, id) })
    and are_first_to_give(seen, remark.calls, ids, if remark.kind is :lost_records { 1 } else { 2 })
}

// Each kind of mistake in the list has one remark, with duplicates first, and there are no others.
pub spec fn is_fair_to_list(seen: Transcript, imported: Imported?, remarks: [Remark]) -> Bool {
  ids = imported else return remarks.size == 0
  is_in_order = match remarks {
    [] | [_] => true
    [first, second] => first.kind is :duplicate_import and second.kind is :lost_records
    else => false
  }

  is_in_order
    and (every remark in remarks { cites_its_records(seen, ids, remark) })
    and every kind: Kind {
      every id: Int {
        if is_at_fault(seen, ids, kind, id) {
          any remark in remarks { remark.kind == kind }
        }
      }
    }
}
