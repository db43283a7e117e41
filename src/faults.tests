fn outage(id: Int, take when: Trigger) -> Fault {
  Fault { id, effect: :failure(Failure { operation: :create }), when }
}

fn turns_struck(faults: [Fault], seed: Seed, last: Int) -> List<Int> {
  var struck = List<Int>()
  for turn in 1..=last {
    if fault_for(faults, seed, :create, turn) is not none { struck.push(turn) }
  }

  struck
}

test "a fault strikes the listed calls of its own operation" (seed: Seed) {
  faults = [outage(2, :calls([4, 1]))]
  expect turns_struck(faults, seed, 10) == [1, 4]
  expect fault_for(faults, seed, :list, 1) is none
}

test "the fault that was attached first wins" {
  faults = [outage(2, :calls([2])), outage(3, :percent(100))]
  expect fault_for(faults, 0, :create, 1)?.id == 3
  expect fault_for(faults, 0, :create, 2)?.id == 2
}

test "a chance strikes about as often as it says" {
  expect 2_850 < turns_struck([outage(2, :percent(30))], 7, 10_000).size < 3_150
  expect turns_struck([outage(2, :percent(100))], 7, 1_000).size == 1_000
}

test "each seed and each fault has its own draws" {
  struck = turns_struck([outage(2, :percent(50))], 7, 64)
  expect struck != turns_struck([outage(2, :percent(50))], 8, 64)
  expect struck != turns_struck([outage(3, :percent(50))], 7, 64)
}

// If this fails, a release would change the faults that people's saved seeds meet.
test "a seed means the same in every release" {
  expect turns_struck([outage(2, :percent(30))], 7, 20) == [2, 5, 6, 7, 11, 16, 19, 20]
}
