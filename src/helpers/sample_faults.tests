// The faults that tests attach. A test writes one as JSON only if it's about that JSON.
import json { Json }
import ../faults {
  Effect, Failure, Fault, Operation, Pause, PauseSeconds, Percent, RepeatCount, RepeatRecords,
  SaveThenFail, ShortPage, ShortSize, Trigger, Turns,
}

// A fault as a lead sends it, before it has an id.
pub data NewFault { effect: Effect, when: Trigger }
pub NewFault is Json

pub fn NewFault.with_id(self, id: Int) -> Fault { Fault { id, effect: @effect, when: @when } }

pub fn on_calls(turns: Turns, effect: Effect) -> NewFault {
  NewFault { effect, when: :calls(turns) }
}

pub fn by_chance(percent: Percent, effect: Effect) -> NewFault {
  NewFault { effect, when: :percent(percent) }
}

// ## Effects

pub const create_failure: Effect = :failure(Failure { operation: :create })
pub const list_failure: Effect = :failure(Failure { operation: :list })
pub const hidden_save: Effect = :save_then_fail(SaveThenFail {})

pub fn pause(operation: Operation, seconds: PauseSeconds, silent: Bool? = none) -> Effect {
  :pause(Pause { operation, seconds, silent })
}

pub fn repeat_records(count: RepeatCount) -> Effect { :repeat_records(RepeatRecords { count }) }

pub fn short_page(size: ShortSize) -> Effect { :short_page(ShortPage { size }) }

// ## Faults that many tests use

pub const first_save_is_hidden = on_calls([1], hidden_save)
pub const two_saves_are_hidden = on_calls([1, 2], hidden_save)
pub const first_create_fails = on_calls([1], create_failure)
pub const first_create_pauses = on_calls([1], pause(:create, seconds: 30))
pub const list_is_down = by_chance(100, list_failure)

pub const stumbling_lists: List<NewFault> = [
  by_chance(40, list_failure),
  by_chance(15, short_page(0)),
]
