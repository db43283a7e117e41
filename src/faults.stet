// The faults that a lead can attach to an endpoint, and which of them a call meets.
import json { Json }
import random

pub type Operation = create | list

pub type FailureStatus = u16 where it == 500 or 502 <= it <= 504, "must be 500, 502, 503 or 504"

pub type PauseSeconds = Int where 1 <= it <= 86_400
pub type RepeatCount = Int where 1 <= it <= 100
pub type ShortSize = Int where 0 <= it <= 99

pub data Failure { operation: Operation, status: FailureStatus = 500 }
pub data SaveThenFail { status: FailureStatus = 500 }
pub data RepeatRecords { count: RepeatCount }
pub data ShortPage { size: ShortSize }

// A silent pause doesn't say when it ends. The field is optional so that a pause which was attached
// without it is listed without it.
pub data Pause { operation: Operation, seconds: PauseSeconds, silent: Bool? = none }

pub type Effect =
  | failure(Failure)
  | save_then_fail(SaveThenFail)
  | pause(Pause)
  | repeat_records(RepeatRecords)
  | short_page(ShortPage)

pub Effect is Json { tag = :member("kind") }

pub fn Effect.operation(self) -> Operation {
  match self {
    :failure(failure) => failure.operation
    :pause(pause) => pause.operation
    :save_then_fail(_) => :create
    :repeat_records(_) | :short_page(_) => :list
  }
}

// A call's place among its session's calls of the same operation.
pub type Turn = Int where it >= 1
pub type Turns = List<Turn> where 1 <= it.size <= 100, "must list 1 to 100 calls"
pub type Percent = Int where 1 <= it <= 100

pub type Trigger = calls(Turns) | percent(Percent)

// `id` is the version of the endpoint that added the fault.
pub data Fault { id: Int, effect: Effect, when: Trigger }
pub Fault is Json

// Every seed fits in a JavaScript number.
pub const seed_count = 1 << 53
pub type Seed = Int where 0 <= it < seed_count

// Each fault has its own draw for each turn. So it doesn't depend on the other faults, or on how
// creates and lists are mixed. Changing this would change what every saved seed means.
fn draw(seed: Seed, fault_id: Int, turn: Turn) -> Int {
  claim 0 <= result < 100

  var rng = random.stream((i128(fault_id) << 53) + i128(seed), turn)
  rng.below(100)
}

fn Fault.strikes(self, seed: Seed, operation: Operation, turn: Turn) -> Bool {
  @effect.operation() == operation and match @when {
    :calls(turns) => turns.has(turn)
    :percent(percent) => draw(seed, @id, turn) < percent
  }
}

// Returns the fault that this turn meets. If several strike, the one that was attached first wins.
pub fn fault_for(faults: [Fault], seed: Seed, operation: Operation, turn: Turn) -> Fault?
    uses nothing {
  claim if result is some(met) { faults.has(met) and met.effect.operation() == operation }

  // A fault that lists this turn, or whose chance is certain, can only be beaten by another.
  claim every fault in faults {
    is_certain = match fault.when {
      :calls(turns) => turns.has(turn)
      :percent(percent) => percent == 100
    }

    if fault.effect.operation() == operation and is_certain { result is not none }
  }

  claim if result?.when is some(:calls(turns)) { turns.has(turn) }

  faults.first_where(fault => fault.strikes(seed, operation, turn))
}

fn Fault.names(self, turn: Turn) -> Bool { @when is :calls(turns) and turns.has(turn) }

// If the attached faults would win every turn that a new one could strike, returns one of them.
pub fn in_the_way_of(new: Fault, attached: [Fault]) -> Fault? {
  claim if result is some(rival) {
    attached.has(rival) and rival.effect.operation() == new.effect.operation()
  }

  // No fault is refused that any seed and call could have met.
  claim every seed: Seed {
    every turn: Turn {
      if result is not none and new.strikes(seed, new.effect.operation(), turn) {
        any rival in attached { rival.strikes(seed, new.effect.operation(), turn) }
      }
    }
  }

  rivals = attached.filter(fault => fault.effect.operation() == new.effect.operation())
  if rivals.first_where(rival => rival.when is :percent(100)) is some(rival) { return rival }

  :calls(turns) = new.when else return none
  if not turns.all(turn => rivals.any(rival => rival.names(turn))) { return none }
  rivals.first_where(rival => turns.any(turn => rival.names(turn)))
}

spec fn is_same_but_for_silence(one: Fault, other: Fault) -> Bool {
  one.id == other.id and one.when == other.when and match (one.effect, other.effect) {
    (:pause(a), :pause(b)) => a.operation == b.operation and a.seconds == b.seconds
    else => one.effect == other.effect
  }
}

// Making pauses silent doesn't change which fault any call meets.
pub proof fn silence_moves_no_fault(
  one: [Fault],
  other: [Fault],
  seed: Seed,
  operation: Operation,
  turn: Turn,
) {
  require one.size == other.size
  require every at in 0..one.size { is_same_but_for_silence(one[at], other[at]) }
  claim fault_for(one, seed, operation, turn)?.id == fault_for(other, seed, operation, turn)?.id
}
