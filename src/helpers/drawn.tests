// The inputs of generated scenes: scripts of faults, and the parts of a small contract.
import ../faults { Effect, Fault, Percent, Trigger }
import ./sample_faults { NewFault }

pub type FewRecords = Int where 0 <= it <= 8
pub type SmallPage = Int where 1 <= it <= 3
pub type FewTries = Int where 1 <= it <= 4

pub type EarlyTurn = Int where 1 <= it <= 12
pub type FirstTurn = Int where 1 <= it <= 4

// A drawn `Trigger` would seldom name calls in a row, as an outage does, or the same few calls as
// another fault.
pub type Timing =
  | chance(Percent)
  | stretch(first: EarlyTurn, length: EarlyTurn)
  | on(FirstTurn, FirstTurn, FirstTurn)  // up to three calls, since these may be equal

fn Timing.trigger(self) -> Trigger {
  match self {
    :chance(percent) => :percent(percent)
    :stretch(first, length) => :calls(List.filled_by(length, index => first + index))
    :on(one, two, three) => :calls([one, two, three])
  }
}

pub data DrawnFault { effect: Effect, timing: Timing }
pub type Script = List<DrawnFault> where it.size <= 5

pub fn faults_in(script: [DrawnFault]) -> List<NewFault> {
  script.map(drawn => NewFault { effect: drawn.effect, when: drawn.timing.trigger() })
}

// Leaves out the faults that would be refused, which no call could have met.
pub fn attachable(wanted: [NewFault]) -> List<NewFault> {
  var kept = List<NewFault>(), earlier = List<Fault>()
  for new in wanted {
    fault = new.with_id(0)
    if faults.in_the_way_of(fault, earlier) is none { kept.push(new) }
    earlier.push(fault)
  }

  kept
}
