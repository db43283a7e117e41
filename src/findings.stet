// Studies a finished session's history for a client's mistakes. Calls are cited by their index.
import ./contract { Contract, existing_id }
import ./evidence
import ./grading { Kind }
import ./history { Ask, Call, Exchange, Transcript }

pub type Finding =
  | duplicate_creation(first: Size, again: Size)  // `first` saved the record, or showed it.
  | impatient_retry(refused: Size, retry: Size)
  | abandoned_work(List<Size>)  // every try at the record
  | missed_pages(Size)          // the listing's last call

// Returns the findings in the order of the last call that each cites. `seen` is the part of `calls`
// that the client could see.
pub fn study(calls: [Call], seen: Transcript) -> List<Finding> uses nothing {
  require calls.size == seen.calls.size
  claim every finding in result { evidence.proves(calls, seen, finding) }

  // Every mistake is found, and none is charged twice.
  claim every kind: Kind {
    every at in 0..calls.size {
      evidence.times_found(result, kind, at) == Int(evidence.is_mistake(calls, seen, kind, at))
    }
  }

  had_room = seen.had_room()
  excuses = excuses_in(seen)

  var found = List<Finding>()
  for at in 0..calls.size {
    invariant every kind: Kind {
      every other in 0..calls.size {
        evidence.times_found(found, kind, other)
          == Int(other < at and evidence.is_mistake(calls, seen, kind, other))
      }
    }

    if original_of(calls, seen, at) is some(first) { found.push(:duplicate_creation(first, at)) }
    if ignored_refusal(seen, at) is some(refused) { found.push(:impatient_retry(refused, at)) }
    if not had_room { continue }

    if unconfirmed_tries(seen, at) is some(tries) and not tried_enough(seen, tries) {
      found.push(:abandoned_work(tries))
    }

    if dead_end(seen, at) is some(position) and not is_excused(seen, excuses, at, position) {
      found.push(:missed_pages(at))
    }
  }

  found
}

// Returns whether two calls are for the same record or page. Pages go by their cursors, because a
// client can't see that two cursors lead to the same place.
fn is_same_work(one: Ask, other: Ask) -> Bool {
  match one {
    :create(new) => other is :create(also) and also.reference == new.reference
    :list(wanted) => other is :list(also) and also.cursor == wanted.cursor
  }
}

// ## Duplicate creations

// If this call saved a duplicate, returns the first call that had saved the record. If none had,
// but the session began with it, returns the first page that had shown it.
fn original_of(calls: [Call], seen: Transcript, at: Size) -> Size? {
  require at < calls.size
  claim (result is not none) == evidence.made_a_duplicate(calls, seen, at)
  claim if result is some(first) { evidence.proves_duplicate(calls, seen, first, at) }

  if calls[at].saved is none { return none }
  ask = calls[at].seen.ask
  :create(new) = ask else return none
  first_save = calls[..at].find_where(
    earlier => earlier.saved is not none and is_same_work(earlier.seen.ask, ask)
  )
  if first_save is not none { return first_save }

  id = try existing_id(new.reference, seen.contract.existing_records)
  calls[..at].find_where(
    earlier => earlier.seen.answer is :page(page) and page.start < id <= page.end
  )
}

// ## Impatient retries

// Returns when the client was told that it could try this call again, if it had to wait at all.
pub fn retry_time(contract: Contract, call: Exchange) -> Int? {
  match call.answer {
    :paused(until_ms) => until_ms
    :failed(_) => call.at_ms + contract.retry_wait_ms
    :created(_) | :page(_) | :key_reused | :paused_silently => none
  }
}

// If this call came before the previous try's wait was over, returns that try. A call for other
// work is never impatient, since it may have been on its way before the refusal arrived.
fn ignored_refusal(seen: Transcript, at: Size) -> Size? {
  require at < seen.calls.size
  claim if result is some(refused) {
    evidence.retried_early(seen, refused, at) and evidence.is_next_try(seen, refused, at)
  }

  claim (result is not none) == evidence.was_impatient(seen, at)

  retry = seen.calls[at]
  previous = try seen.calls[..at].find_last_where(earlier => is_same_work(earlier.ask, retry.ask))
  allowed_at_ms = try retry_time(seen.contract, seen.calls[previous])
  if retry.at_ms < allowed_at_ms { previous } else { none }
}

// ## Abandoned work

fn indexes_where(calls: [Exchange], is_wanted: pure fn(Exchange) -> Bool) -> List<Size> {
  claim result == range_list(0, calls.size).filter(at => is_wanted(calls[at]))
  claim every at in 0..calls.size {
    if is_wanted(calls[at]) { result.last() is some(last) and at <= last }
  }

  var found = List<Size>()
  for at, call in calls {
    if is_wanted(call) { found.push(at) }
  }

  found
}

// If this call is the last try at a record that the client never saw confirmed, returns all of the
// tries. Whether one of them was secretly saved makes no difference, since the client couldn't
// know.
fn unconfirmed_tries(seen: Transcript, at: Size) -> List<Size>? {
  require at < seen.calls.size
  claim (result is not none) == evidence.left_undone(seen, at)
  claim if result is some(tries) {
    tries == evidence.tries_like(seen, at) and tries.last() == at
  }

  last = seen.calls[at]
  :create(new) = last.ask else return none
  if last.answer is :created(_) { return none }
  if seen.calls[at + 1..].any(later => is_same_work(later.ask, last.ask)) { return none }
  if seen.confirms(new.reference) { return none }

  indexes_where(seen.calls, call => is_same_work(call.ask, last.ask))
}

// An impatient try doesn't count, and nor does one that the client spoiled by reusing a key.
fn is_fair_try(seen: Transcript, at: Size) -> Bool {
  seen.calls[at].answer is not :key_reused and ignored_refusal(seen, at) is none
}

// Returns whether the client may give up after these tries.
fn tried_enough(seen: Transcript, tries: [Size]) -> Bool {
  claim result == not evidence.gave_up_early(seen, tries)

  tries.count(at => is_fair_try(seen, at)) >= seen.contract.tries
}

// ## Missed pages

// Returns the position that a listing had got to after this call.
fn position_after(call: Exchange) -> Size? {
  :list(wanted) = call.ask else return none
  if call.answer is :page(page) { page.end } else { wanted.position }
}

// If a listing was left unfinished at this call, returns the position that it had got to. A client
// that starts again from the first page makes up for it by getting as far.
fn dead_end(seen: Transcript, at: Size) -> Size? {
  require at < seen.calls.size
  claim (result is not none) == evidence.stopped_short(seen, at)
  claim if result is some(position) { position == evidence.reach(seen.calls[at]) }

  last = seen.calls[at]
  position = try position_after(last)
  if last.answer is :page(page) and not page.has_more { return none }
  is_resumed = seen.calls[at + 1..].any(
    later => position_after(later) is some(reached) and reached >= position
  )
  if is_resumed { none } else { position }
}

// ## Excuses for missed pages

// Returns whether a listing had a good reason to stop at this call, which took it to `position`.
fn is_excused(seen: Transcript, excuses: Excuses, at: Size, position: Size) -> Bool {
  excuses.doubts_ended.has(at)
    or excuses.earned_looks.has(at)
    or is_held_back(seen, at, excuses.last_hopeless_try)
    or may_give_up_at(seen, position)
    or is_cursor_worn_out(seen, at)
}

// The parts of `is_excused` that are worked out once, for the whole history.
data Excuses { doubts_ended: Set<Int>, earned_looks: Set<Int>, last_hopeless_try: Size? }

fn excuses_in(seen: Transcript) -> Excuses {
  claim every at in 0..seen.calls.size {
    (result.doubts_ended.has(at) or result.earned_looks.has(at))
      == evidence.found_its_record(seen, at)
  }

  Excuses {
    doubts_ended: doubts_ended(seen),
    earned_looks: earned_looks(seen),
    last_hopeless_try: last_hopeless_try(seen),
  }
}

// ## Giving up on a page

// If a call asked for the records after a position and got none of them, returns that position.
fn stuck_at(call: Exchange) -> Size? {
  :list(wanted) = call.ask else return none
  if position_after(call) == wanted.position { wanted.position } else { none }
}

// Returns whether the client has made its tries at a page since a listing last reached the end.
fn may_give_up_at(seen: Transcript, position: Size) -> Bool {
  claim result == evidence.made_its_tries_at(seen, position)

  var counted = List<Size>()
  for at, call in seen.calls {
    invariant counted == evidence.counted_tries(seen, position, at)

    if call.answer is :page(page) and not page.has_more {
      counted.clear()
    } else if stuck_at(call) == position and is_fair_try(seen, at) {
      // Starting again gets a new cursor, but doesn't get round the wait.
      is_early = counted.last() is some(previous)
        and seen.calls[previous].answer is :failed(_)
        and call.at_ms < seen.calls[previous].at_ms + seen.contract.retry_wait_ms
      if not is_early { counted.push(at) }
    }
  }

  counted.size >= seen.contract.tries
}

// Returns whether the client made its tries with this call's cursor, and it never brought a record.
// The first page has no cursor, so nothing shows which tries there are one listing's.
fn is_cursor_worn_out(seen: Transcript, at: Size) -> Bool {
  require at < seen.calls.size
  claim result == evidence.wore_out_its_cursor(seen, at)

  ask = seen.calls[at].ask
  :list(wanted) = ask else return false
  wanted.cursor is not none
    and seen.calls.all(call => not is_same_work(call.ask, ask) or stuck_at(call) is not none)
    and tried_enough(seen, indexes_where(seen.calls, call => is_same_work(call.ask, ask)))
}

// Returns whether this call was stuck, and a page that never came then kept the client from making
// up for it by starting again.
fn is_held_back(seen: Transcript, at: Size, last_hopeless: Size?) -> Bool {
  stuck_at(seen.calls[at]) is not none and last_hopeless is some(later) and later > at
}

// Returns the last try in vain at any page that the client may give up on.
fn last_hopeless_try(seen: Transcript) -> Size? {
  claim if result is some(last) { evidence.was_hopeless(seen, last) }
  claim every at in 0..seen.calls.size {
    if evidence.was_hopeless(seen, at) { result is some(last) and at <= last }
  }

  var examined = Set<Int>()
  for at, call in reverse seen.calls {
    invariant every position in examined { not evidence.made_its_tries_at(seen, position) }

    position = stuck_at(call) else continue
    if examined.has(position) { continue }
    if may_give_up_at(seen, position) { return at }
    examined.add(position)
  }

  none
}

// ## Looking for a record
// A client that's checking whether a failed create was saved has no reason to read past its record.

// Returns the calls whose page was the first news of a record since its create had left a doubt.
fn doubts_ended(seen: Transcript) -> Set<Int> {
  claim every at in 0..seen.calls.size { result.has(at) == ended_a_doubt(seen, at) }

  // A record is settled by a 201, or by a page that shows it once it's doubted.
  var pages = Set<Int>(), doubted = Set<Text>(), settled = Set<Text>()
  for at, call in seen.calls {
    invariant every reference: Text {
      doubted.has(reference) == evidence.had_doubted(seen, at, reference)
    }

    invariant every reference: Text {
      settled.has(reference) == evidence.had_learned(seen, at, reference)
    }

    invariant every earlier in pages { earlier < at }
    invariant every earlier in 0..at { pages.has(earlier) == ended_a_doubt(seen, earlier) }

    match (call.ask, call.answer) {
      (:create(new), :created(_)) => settled.add(new.reference)
      (:create(new), :failed(_) | :key_reused) => doubted.add(new.reference)
      (_, :page(page)) => {
        shown = seen.listed[page.start..page.end]
        found = shown.filter(reference => doubted.has(reference) and not settled.has(reference))
        if found.size > 0 { pages.add(at) }
        settled.extend(found)
      }
      else => {}
    }
  }

  pages
}

// Returns the calls whose page showed a doubted record while the client had a look to spend. While
// it looks for one record it may pass over another, so each failure earns it a look of its own.
// That's also why only a 201 settles a record here, and an earlier page doesn't.
fn earned_looks(seen: Transcript) -> Set<Int> {
  claim every at in 0..seen.calls.size { result.has(at) == was_an_earned_look(seen, at) }

  var pages = Set<Int>(), doubted = Set<Text>(), got_201 = Set<Text>(), looks_left = 0
  for at, call in seen.calls {
    invariant looks_left == evidence.looks_left(seen, at)
    invariant every reference: Text {
      doubted.has(reference) == evidence.had_doubted(seen, at, reference)
    }

    invariant every reference: Text {
      got_201.has(reference) == evidence.had_created(seen, at, reference)
    }

    invariant every earlier in pages { earlier < at }
    invariant every earlier in 0..at { pages.has(earlier) == was_an_earned_look(seen, earlier) }

    match (call.ask, call.answer) {
      (:create(new), :created(_)) => got_201.add(new.reference)
      (:create(new), :failed(_) | :key_reused) => {
        doubted.add(new.reference)
        looks_left += 1
      }
      (_, :page(page)) if looks_left > 0 => {
        shown = seen.listed[page.start..page.end]
        if shown.any(reference => doubted.has(reference) and not got_201.has(reference)) {
          pages.add(at)
        }

        if ends_a_listing(seen, at) { looks_left -= 1 }
      }
      else => {}
    }
  }

  pages
}

// Returns whether this call got the last page, or some records and a cursor that was never used.
fn ends_a_listing(seen: Transcript, at: Size) -> Bool {
  require at < seen.calls.size
  claim result == evidence.read_no_further(seen, at)

  :page(page) = seen.calls[at].answer else return false
  if not page.has_more { return true }
  page.start < page.end
    and not seen.calls[at + 1..].any(later => later.ask is :list(next) and next.cursor == at + 1)
}

// This and the next are the two halves of `evidence.found_its_record`.
spec fn ended_a_doubt(seen: Transcript, at: Int) -> Bool {
  any reference in shown_by(seen, at) {
    evidence.had_doubted(seen, at, reference) and not evidence.had_learned(seen, at, reference)
  }
}

spec fn was_an_earned_look(seen: Transcript, at: Int) -> Bool {
  evidence.looks_left(seen, at) > 0 and any reference in shown_by(seen, at) {
    evidence.had_doubted(seen, at, reference) and not evidence.had_created(seen, at, reference)
  }
}

spec fn shown_by(seen: Transcript, at: Int) -> [Text] {
  if not (0 <= at < seen.calls.size) { return [] }
  :page(page) = seen.calls[at].answer else return []
  if page.end <= seen.listed.size { seen.listed[page.start..page.end] } else { [] }
}
