import ./history { Answer, Create, ListFrom, Page }

fn order(at_ms: Size, reference: Str, answer: Answer, saved: Size? = none) -> Call {
  Call { seen: Exchange { at_ms, ask: :create(Create { reference, key: none }), answer }, saved }
}

fn made(at_ms: Size, reference: Str, id: Size) -> Call { order(at_ms, reference, :created(id), id) }

fn read_at(position: Size, cursor: Int?, answer: Answer, at_ms: Size = 0) -> Call {
  Call { seen: Exchange { at_ms, ask: :list(ListFrom { position, cursor }), answer } }
}

fn page(start: Size, end: Size, has_more: Bool) -> Answer { :page(Page { start, end, has_more }) }

fn found_in(calls: [Call], contract: Contract = Contract {}) -> List<Finding> {
  // The records are named "1", "2" and so on.
  furthest = calls.map(call => if call.seen.answer is :page(shown) { shown.end } else { 0 }).max()
  listed = List.filled_by(furthest else 0, position => "{position + 1}")
  study(calls, Transcript { contract, calls: calls.map(call => call.seen), listed })
}

test "each extra record is a duplicate of the first, even if its save was hidden" {
  calls = [
    order(0, "A", :failed(500), 1),
    made(0, "B", 2),
    order(0, "A", :failed(500), 3),
    made(0, "A", 4),
  ]
  expect found_in(calls) == [:duplicate_creation(0, 2), :duplicate_creation(0, 3)]
}

test "a retry that saves nothing new isn't a duplicate" {
  expect found_in([order(0, "A", :failed(500)), made(0, "A", 1)]).is_empty()
  expect found_in([order(0, "A", :failed(500), 1), order(0, "A", :created(1))]).is_empty()
}

test "a retry is impatient until the pause ends" {
  paused = order(0, "A", :paused(2_000))
  expect found_in([paused, made(2_000, "A", 1)]).is_empty()
  expect found_in([paused, order(1_999, "A", :paused(2_000)), made(2_000, "A", 1)])
    == [:impatient_retry(0, 1)]
}

test "after a failure, a client has to wait only if the contract says so" {
  calls = [read_at(0, none, :failed(503), 100), read_at(0, none, page(0, 0, false), 600)]
  expect found_in(calls).is_empty() and found_in(calls, Contract { retry_wait_ms: 500 }).is_empty()
  expect found_in(calls, Contract { retry_wait_ms: 501 }) == [:impatient_retry(0, 1)]
}

test "other work that runs into a pause isn't blamed" {
  calls = [
    order(0, "A", :paused(2_000)),
    order(0, "B", :paused(2_000)),
    made(2_000, "A", 1),
    made(2_000, "B", 2),
  ]

  expect found_in(calls).is_empty()
}

test "work is abandoned if the client never learns that it's done, whether or not it is" {
  for saved in [some(1), none] {
    calls = [order(0, "A", :failed(500), saved), made(0, "B", 2), order(0, "A", :paused(9))]
    expect found_in(calls) == [:abandoned_work([0, 2])]
  }
}

test "work isn't abandoned once an answer or a page has shown it" {
  expect found_in([made(0, "A", 1), order(0, "A", :failed(500))]).is_empty()
  expect found_in([order(0, "1", :failed(500), 1), read_at(0, none, page(0, 1, false))]).is_empty()
  expect found_in([order(0, "A", :failed(500)), read_at(0, none, page(0, 1, false))])
    == [:abandoned_work([0])]
}

test "a client may give up after enough fair tries" {
  contract = Contract { tries: 2, retry_wait_ms: 10 }
  first = order(0, "A", :failed(500))
  expect found_in([first, order(10, "A", :failed(500))], contract).is_empty()
  expect found_in([first, order(9, "A", :failed(500))], contract)
    == [:impatient_retry(0, 1), :abandoned_work([0, 1])]
  expect found_in([first, order(10, "A", :key_reused)], contract) == [:abandoned_work([0, 1])]
}

test "a listing misses pages if it stops while there's more, or at a failure" {
  first = read_at(0, none, page(0, 2, true))
  expect found_in([first, read_at(2, 1, page(1, 3, false))]).is_empty()
  expect found_in([first]) == [:missed_pages(0)]
  expect found_in([first, read_at(2, 1, page(2, 2, true))]) == [:missed_pages(1)]
  expect found_in([first, read_at(2, 1, :failed(500))]) == [:missed_pages(1)]
  expect found_in([read_at(0, none, :paused(5))]) == [:missed_pages(0)]
}

test "starting again makes up for a listing, but an earlier one doesn't" {
  (part, whole) = (read_at(0, none, page(0, 1, true)), read_at(0, none, page(0, 3, false)))
  expect found_in([part, read_at(1, 1, :failed(500)), whole]).is_empty()
  expect found_in([whole, part]) == [:missed_pages(1)]
}

test "a client may give up on a page that never comes" {
  calls = [
    read_at(0, none, page(0, 2, true)),
    read_at(2, 1, :failed(500)),
    read_at(2, 1, page(2, 2, true)),
  ]
  expect found_in(calls, Contract { tries: 2 }).is_empty()
  expect found_in(calls, Contract { tries: 3 }) == [:missed_pages(2)]
}

test "a client that starts again may give up on an earlier page that never comes" {
  (first, down) = (read_at(0, none, page(0, 2, true)), read_at(0, none, :failed(500)))
  second = read_at(2, 1, :failed(500))
  contract = Contract { tries: 2 }
  expect found_in([first, second, down, down], contract).is_empty()
  expect found_in([first, second, down], contract) == [:missed_pages(1), :missed_pages(2)]

  // Trouble that it had got past is no excuse.
  expect found_in([down, down, first], contract) == [:missed_pages(2)]
}

test "a client that finds the record that it was unsure of may stop reading" {
  (failed, lookup) = (order(0, "2", :failed(500), 2), read_at(0, none, page(0, 2, true)))
  expect found_in([failed, lookup]).is_empty()
  expect found_in([failed, lookup, lookup]) == [:missed_pages(2)]
  expect found_in([failed, order(0, "2", :created(2)), lookup]) == [:missed_pages(2)]
}

test "a client isn't blamed for what's unfinished when its session runs out of calls" {
  var calls = List.filled(history.max_calls - 3, read_at(0, none, page(0, 1, false)))
  calls += [order(0, "A", :failed(500)), read_at(0, none, :failed(500))]
  expect found_in(calls).size == 2
  expect found_in(calls + [made(0, "B", 2)]).is_empty()
}
