// How a practice endpoint behaves. Nothing here can reach the real clock or a random number, so an
// answer depends only on the script, the seed and the calls so far.
import ./faults { Fault, Operation, Seed }
import ./history { Answer, Ask, Call, Create, Exchange, ListFrom, Page }
import ./state { Script }

// Where a session has got to. Times are milliseconds on its simulated clock, which starts at 0.
pub data Progress {
  clock_ms: Size = 0,
  paused_until_ms: Size = 0,
  is_pause_silent: Bool = false,
  records: Size = 0,
  // A call that's turned away during a pause takes no turn, so hammering can't use up the faults.
  create_turns: Size = 0,
  list_turns: Size = 0,
}

// What's known about a create's request key. A create that has none counts as `unused`.
pub type KeyUse = unused | same_fields(Size) | other_fields

fn Progress.call(self, take ask: Ask, answer: Answer, fault: Int? = none) -> Call {
  Call { seen: Exchange { at_ms: @clock_ms, ask, answer }, fault }
}

fn Progress.paused_call(self, take ask: Ask, fault: Int? = none) -> Call {
  if not @is_pause_silent { return @call(ask, :paused(@paused_until_ms), fault) }
  Call { ..@call(ask, :paused_silently, fault), silent_until_ms: @paused_until_ms }
}

// Returns the call, if this fault turns it away without doing its work.
fn Progress.refusal(edit self, ask: Ask, fault: Fault) -> Call? {
  match fault.effect {
    :failure(failure) => @call(ask, :failed(failure.status), fault.id)
    :pause(pause) => {
      @paused_until_ms = @clock_ms + pause.seconds * 1_000
      @is_pause_silent = pause.silent == true
      @paused_call(ask, fault.id)
    }
    :save_then_fail(_) | :repeat_records(_) | :short_page(_) => none
  }
}

pub fn Progress.create(edit self, script: Script, seed: Seed, new: Create, key: KeyUse) -> Call
    uses nothing {
  // A key that has made a record never makes another.
  claim if key is not :unused { result.saved is none }
  claim if key is :same_fields(first) and result.seen.answer is :created(id) { id == first }

  // A record is saved only if the client is told that it was, or that it may have been.
  claim if result.saved is some(id) {
    id == @records
      and @records == old @records + 1
      and (result.seen.answer == :created(id) or result.seen.answer is :failed(_))
  } else {
    @records == old @records
  }

  // Success is never a lie.
  claim if key is :unused and result.seen.answer is :created(id) { result.saved == id }

  // With no pause and no fault in the way, new work is saved.
  claim if key is :unused and result.fault is none and @clock_ms >= old @paused_until_ms {
    result.seen.answer == :created(@records)
  }

  claim result.seen.ask == :create(new) and keeps_time(old self, self, result)
  claim takes_its_turn(old self, self, :create)
  claim result.fault == fault_due(old self, script, seed, :create)?.id
  claim pauses_as_scripted(old self, self, fault_due(old self, script, seed, :create), result)

  ask: Ask = :create(new)
  if @clock_ms < @paused_until_ms { return @paused_call(ask) }

  @create_turns += 1
  met = faults.fault_for(script.faults, seed, :create, @create_turns)
  if met is some(fault) and @refusal(ask, fault) is some(refused) { return refused }

  var saved: Size? = none
  honest: Answer = match key {
    :unused => {
      @records += 1
      saved = @records
      :created(@records)
    }
    :same_fields(id) => :created(id)
    :other_fields => :key_reused
  }

  answer: Answer = if met?.effect is some(:save_then_fail(lie)) {
    :failed(lie.status)
  } else {
    honest
  }

  Call { ..@call(ask, answer, met?.id), saved }
}

pub fn Progress.list(edit self, script: Script, seed: Seed, wanted: ListFrom) -> Call uses nothing {
  require wanted.position <= @records

  // Whatever the faults, a client that follows the cursors to the end is shown every record.
  claim if result.seen.answer is :page(page) {
    page.start <= wanted.position <= page.end <= @records and page.has_more == (page.end < @records)
  }

  claim result.saved is none and @records == old @records

  // With no pause and no fault in the way, the page is full and repeats nothing.
  claim if result.fault is none and @clock_ms >= old @paused_until_ms {
    result.seen.answer is :page(page)
      and page.start == wanted.position
      and page.end == min(wanted.position + script.contract.page_size, @records)
  }

  claim result.seen.ask == :list(wanted) and keeps_time(old self, self, result)
  claim takes_its_turn(old self, self, :list)
  claim if result.fault is not none or result.seen.answer is not :page(_) {
    result.fault == fault_due(old self, script, seed, :list)?.id
  }

  claim pauses_as_scripted(old self, self, fault_due(old self, script, seed, :list), result)

  ask: Ask = :list(wanted)
  if @clock_ms < @paused_until_ms { return @paused_call(ask) }

  @list_turns += 1
  met = faults.fault_for(script.faults, seed, :list, @list_turns)
  if met is some(fault) and @refusal(ask, fault) is some(refused) { return refused }

  full_end = min(wanted.position + script.contract.page_size, @records)
  var start = wanted.position, end = full_end
  if met?.effect is some(:repeat_records(repeat)) { start = max(start - repeat.count, 0) }
  if met?.effect is some(:short_page(short)) { end = min(start + short.size, end) }

  // A fault may have nothing to do, as when there's no earlier record to repeat.
  is_changed = start != wanted.position or end != full_end
  @call(
    ask,
    :page(Page { start, end, has_more: end < @records }),
    if is_changed { met?.id } else { none },
  )
}

// ## What both operations claim

// The call is dated by the session's clock. A pause lasts just until the time that the client is
// told, or that a silent one hides, so one that waits until then can only be turned away by a new
// fault.
spec fn keeps_time(before: Progress, after: Progress, call: Call) -> Bool {
  pause_end = if call.seen.answer is :paused(told_ms) {
    some(told_ms)
  } else {
    call.silent_until_ms
  }

  call.seen.at_ms == before.clock_ms
    and after.clock_ms == before.clock_ms
    and (call.silent_until_ms is not none) == (call.seen.answer is :paused_silently)
    and if pause_end is some(until_ms) {
      until_ms == after.paused_until_ms
        and until_ms > before.clock_ms
        and (until_ms == before.paused_until_ms or call.fault is not none)
    } else {
      after.paused_until_ms == before.paused_until_ms and before.paused_until_ms <= before.clock_ms
    }
}

// A call is paused just if it meets a pause or comes during one, which lasts for its seconds.
// Silence has no say in that. It only decides which 429 all of that pause's calls get.
spec fn pauses_as_scripted(before: Progress, after: Progress, due: Fault?, call: Call) -> Bool {
  gets_its_429 = if after.is_pause_silent {
    call.seen.answer is :paused_silently
  } else {
    call.seen.answer is :paused(_)
  }

  if due?.effect is some(:pause(pause)) {
    return gets_its_429
      and after.paused_until_ms == before.clock_ms + pause.seconds * 1_000
      and after.is_pause_silent == (pause.silent is some(true))
  }

  after.paused_until_ms == before.paused_until_ms
    and after.is_pause_silent == before.is_pause_silent
    and if before.clock_ms < before.paused_until_ms {
      gets_its_429
    } else {
      call.seen.answer is not :paused(_) | :paused_silently
    }
}

spec fn turns_taken(progress: Progress, operation: Operation) -> Int {
  match operation {
    :create => progress.create_turns
    :list => progress.list_turns
  }
}

// A call takes one turn of its own operation, unless it comes during a pause.
spec fn takes_its_turn(before: Progress, after: Progress, operation: Operation) -> Bool {
  is_paused = before.clock_ms < before.paused_until_ms
  every counted: Operation {
    turns_taken(after, counted)
      == turns_taken(before, counted) + Int(counted == operation and not is_paused)
  }
}

// The fault that the next call is due. Nothing that the client sends has a say in it.
fn fault_due(progress: Progress, script: Script, seed: Seed, operation: Operation) -> Fault? {
  if progress.clock_ms < progress.paused_until_ms { return none }
  taken = if operation is :create { progress.create_turns } else { progress.list_turns }
  faults.fault_for(script.faults, seed, operation, taken + 1)
}
