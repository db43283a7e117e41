import ./contract { Contract }
import ./history { Answer, Create, ListFrom, Page }

fn order(at_ms: Size, reference: Str, answer: Answer, saved: Size? = none) -> Call {
  Call { seen: Exchange { at_ms, ask: :create(Create { reference, key: none }), answer }, saved }
}

fn made(at_ms: Size, reference: Str, id: Size) -> Call { order(at_ms, reference, :created(id), id) }

fn read_at(position: Size, cursor: Int?, answer: Answer, at_ms: Size = 0) -> Call {
  Call { seen: Exchange { at_ms, ask: :list(ListFrom { position, cursor }), answer } }
}

fn page(start: Size, end: Size, has_more: Bool) -> Answer { :page(Page { start, end, has_more }) }

fn found_in(calls: [Call], contract: Contract = Contract {}) -> List<Finding> {
  study(calls, Transcript { contract, calls: calls.map(call => call.seen) })
}

test "each extra record is a duplicate of the first, even if its save was hidden" {
  calls = [
    order(0, "A", :failed(500), 1),
    made(0, "B", 2),
    order(0, "A", :failed(500), 3),
    made(0, "A", 4),
  ]
  expect found_in(calls) == [:duplicate_creation(0, 2), :duplicate_creation(0, 3)]
}

test "a retry that saves nothing new isn't a duplicate" {
  expect found_in([order(0, "A", :failed(500)), made(0, "A", 1)]).is_empty()
  expect found_in([order(0, "A", :failed(500), 1), order(0, "A", :created(1))]).is_empty()
}

test "a retry is impatient until the pause ends" {
  paused = order(0, "A", :paused(2_000))
  expect found_in([paused, made(2_000, "A", 1)]).is_empty()
  expect found_in([paused, order(1_999, "A", :paused(2_000)), made(2_000, "A", 1)])
    == [:impatient_retry(0, 1)]
}

test "after a failure, a client has to wait only if the contract says so" {
  calls = [read_at(0, none, :failed(503), 100), read_at(0, none, page(0, 0, false), 600)]
  expect found_in(calls).is_empty() and found_in(calls, Contract { retry_wait_ms: 500 }).is_empty()
  expect found_in(calls, Contract { retry_wait_ms: 501 }) == [:impatient_retry(0, 1)]
}

test "other work that runs into a pause isn't blamed" {
  calls = [
    order(0, "A", :paused(2_000)),
    order(0, "B", :paused(2_000)),
    made(2_000, "A", 1),
    made(2_000, "B", 2),
  ]

  expect found_in(calls).is_empty()
}
