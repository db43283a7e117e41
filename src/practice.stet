// How a practice endpoint behaves. Nothing here can reach the real clock or a random number, so an
// answer depends only on the script, the seed and the calls so far.
import ./faults { Fault, Operation, Seed }
import ./history { Answer, Ask, Call, Create, Exchange }
import ./state { Script }

// Where a session has got to. Times are milliseconds on its simulated clock, which starts at 0.
pub data Progress {
  clock_ms: Size = 0,
  paused_until_ms: Size = 0,
  records: Size = 0,
  // A call that's turned away during a pause takes no turn, so hammering can't use up the faults.
  create_turns: Size = 0,
}

// What's known about a create's request key. A create that has none counts as `unused`.
pub type KeyUse = unused | same_fields(Size) | other_fields

fn Progress.call(self, take ask: Ask, answer: Answer, fault: Int? = none) -> Call {
  Call { seen: Exchange { at_ms: @clock_ms, ask, answer }, fault }
}

// Returns the answer of a fault that turns a call away without doing its work.
fn Progress.refusal(edit self, fault: Fault) -> Answer? {
  match fault.effect {
    :failure(failure) => :failed(failure.status)
    :pause(pause) => {
      @paused_until_ms = @clock_ms + pause.seconds * 1_000
      :paused(@paused_until_ms)
    }
    :save_then_fail(_) | :repeat_records(_) | :short_page(_) => none
  }
}

pub fn Progress.create(edit self, script: Script, seed: Seed, new: Create, key: KeyUse) -> Call
    uses nothing {
  // A key that has made a record never makes another.
  claim if key is not :unused { result.saved is none }
  claim if key is :same_fields(first) and result.seen.answer is :created(id) { id == first }

  // A record is saved only if the client is told that it was, or that it may have been.
  claim if result.saved is some(id) {
    id == @records
      and @records == old @records + 1
      and (result.seen.answer == :created(id) or result.seen.answer is :failed(_))
  } else {
    @records == old @records
  }

  // Success is never a lie.
  claim if key is :unused and result.seen.answer is :created(id) { result.saved == id }

  // With no pause and no fault in the way, new work is saved.
  claim if key is :unused and result.fault is none and @clock_ms >= old @paused_until_ms {
    result.seen.answer == :created(@records)
  }

  ask: Ask = :create(new)
  if @clock_ms < @paused_until_ms { return @call(ask, :paused(@paused_until_ms)) }

  @create_turns += 1
  met = faults.fault_for(script.faults, seed, :create, @create_turns)
  if met is some(fault) and @refusal(fault) is some(answer) { return @call(ask, answer, fault.id) }

  var saved: Size? = none
  honest: Answer = match key {
    :unused => {
      @records += 1
      saved = @records
      :created(@records)
    }
    :same_fields(id) => :created(id)
    :other_fields => :key_reused
  }

  answer: Answer = if met?.effect is some(:save_then_fail(lie)) {
    :failed(lie.status)
  } else {
    honest
  }

  Call { ..@call(ask, answer, met?.id), saved }
}
