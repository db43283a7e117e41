import ./grading
import ./history { Answer, Create, ListFrom, Page }

fn order(at_ms: Size, reference: Str, answer: Answer, saved: Size? = none) -> Call {
  Call { seen: Exchange { at_ms, ask: :create(Create { reference, key: none }), answer }, saved }
}

fn made(at_ms: Size, reference: Str, id: Size) -> Call { order(at_ms, reference, :created(id), id) }

fn read_at(position: Size, cursor: Int?, answer: Answer, at_ms: Size = 0) -> Call {
  Call { seen: Exchange { at_ms, ask: :list(ListFrom { position, cursor }), answer } }
}

fn page(start: Size, end: Size, has_more: Bool) -> Answer { :page(Page { start, end, has_more }) }

fn transcript_of(calls: [Call], contract: Contract) -> Transcript {
  // The records are named "1", "2" and so on.
  furthest = calls.map(call => if call.seen.answer is :page(shown) { shown.end } else { 0 }).max()
  listed = List.filled_by(furthest else 0, position => "{position + 1}")
  Transcript { contract, calls: calls.map(call => call.seen), listed, is_cut_off: false }
}

fn found_in(calls: [Call], contract: Contract = Contract {}) -> List<Finding> {
  study(calls, transcript_of(calls, contract))
}

test "each extra record is a duplicate of the first, even if its save was hidden" {
  calls = [
    order(0, "A", :failed(500), 1),
    made(0, "B", 2),
    order(0, "A", :failed(500), 3),
    made(0, "A", 4),
  ]
  expect found_in(calls) == [:duplicate_creation(0, 2), :duplicate_creation(0, 3)]
}

test "a retry that saves nothing new isn't a duplicate" {
  expect found_in([order(0, "A", :failed(500)), made(0, "A", 1)]).is_empty()
  expect found_in([order(0, "A", :failed(500), 1), order(0, "A", :created(1))]).is_empty()
}

test "an existing record's first save is a duplicate of the first page that showed it" {
  contract = Contract { existing_records: 3 }
  pages: List<Call> = [read_at(0, none, page(0, 2, true)), read_at(2, 1, page(1, 3, false))]
  expect found_in(pages + [made(0, "existing-2", 4)], contract) == [:duplicate_creation(0, 2)]
  expect found_in(pages + [made(0, "existing-3", 4)], contract) == [:duplicate_creation(1, 2)]
  for other in ["existing-0", "existing-02", "existing-+2", "Existing-2", "existing-4"] {
    expect found_in(pages + [made(0, other, 4)], contract).is_empty()
  }

  // A later save is a duplicate of the first, even if that was excused.
  whole = read_at(0, none, page(0, 4, false))
  expect found_in([made(0, "existing-1", 4), whole, made(0, "existing-1", 5)], contract)
    == [:duplicate_creation(0, 2)]
}

test "a retry is impatient until the pause ends" {
  paused = order(0, "A", :paused(2_000))
  expect found_in([paused, made(2_000, "A", 1)]).is_empty()
  expect found_in([paused, order(1_999, "A", :paused(2_000)), made(2_000, "A", 1)])
    == [:impatient_retry(0, 1)]
}

test "after a failure, a client has to wait only if the contract says so" {
  calls = [read_at(0, none, :failed(503), 100), read_at(0, none, page(0, 0, false), 600)]
  expect found_in(calls).is_empty() and found_in(calls, Contract { retry_wait_ms: 500 }).is_empty()
  expect found_in(calls, Contract { retry_wait_ms: 501 }) == [:impatient_retry(0, 1)]
}

test "other work that runs into a pause isn't blamed" {
  calls = [
    order(0, "A", :paused(2_000)),
    order(0, "B", :paused(2_000)),
    made(2_000, "A", 1),
    made(2_000, "B", 2),
  ]

  expect found_in(calls).is_empty()
}

test "work is abandoned if the client never learns that it's done, whether or not it is" {
  for saved in [some(1), none] {
    calls = [order(0, "A", :failed(500), saved), made(0, "B", 2), order(0, "A", :paused(9))]
    expect found_in(calls) == [:abandoned_work([0, 2])]
  }
}

test "work isn't abandoned once an answer or a page has shown it" {
  expect found_in([made(0, "A", 1), order(0, "A", :failed(500))]).is_empty()
  expect found_in([order(0, "1", :failed(500), 1), read_at(0, none, page(0, 1, false))]).is_empty()
  expect found_in([order(0, "A", :failed(500)), read_at(0, none, page(0, 1, false))])
    == [:abandoned_work([0])]
}

test "a client may give up after enough fair tries" {
  contract = Contract { tries: 2, retry_wait_ms: 10 }
  first = order(0, "A", :failed(500))
  expect found_in([first, order(10, "A", :failed(500))], contract).is_empty()
  expect found_in([first, order(9, "A", :failed(500))], contract)
    == [:impatient_retry(0, 1), :abandoned_work([0, 1])]
  expect found_in([first, order(10, "A", :key_reused)], contract) == [:abandoned_work([0, 1])]
}

test "a listing misses pages if it stops while there's more, or at a failure" {
  first = read_at(0, none, page(0, 2, true))
  expect found_in([first, read_at(2, 1, page(1, 3, false))]).is_empty()
  expect found_in([first]) == [:missed_pages(0)]
  expect found_in([first, read_at(2, 1, page(2, 2, true))]) == [:missed_pages(1)]
  expect found_in([first, read_at(2, 1, :failed(500))]) == [:missed_pages(1)]
  expect found_in([read_at(0, none, :paused(5))]) == [:missed_pages(0)]
}

test "starting again makes up for a listing, but an earlier one doesn't" {
  (part, whole) = (read_at(0, none, page(0, 1, true)), read_at(0, none, page(0, 3, false)))
  expect found_in([part, read_at(1, 1, :failed(500)), whole]).is_empty()
  expect found_in([whole, part]) == [:missed_pages(1)]
}

test "a client may give up on a page that never comes" {
  calls = [
    read_at(0, none, page(0, 2, true)),
    read_at(2, 1, :failed(500)),
    read_at(2, 1, page(2, 2, true)),
  ]
  expect found_in(calls, Contract { tries: 2 }).is_empty()
  expect found_in(calls, Contract { tries: 3 }) == [:missed_pages(2)]
}

test "tries at a page count afresh once a listing has reached the end" {
  (down, whole) = (read_at(0, none, :failed(500)), read_at(0, none, page(0, 3, false)))
  contract = Contract { tries: 2 }
  expect found_in([down, whole, down, down], contract).is_empty()
  expect found_in([down, down, whole, down], contract) == [:missed_pages(3)]

  // An empty list's only page is its end, and not a try.
  expect found_in([read_at(0, none, page(0, 0, false)), down], contract) == [:missed_pages(1)]

  // Nor do old tries make a page hopeless, and so excuse a listing that got further.
  (first, second) = (read_at(0, none, page(0, 2, true)), read_at(2, 3, :failed(500)))
  expect found_in([down, whole, first, second, down], contract)
    == [:missed_pages(3), :missed_pages(4)]
}

test "only patient tries with one cursor that brought nothing outlast another listing's end" {
  (first, whole) = (read_at(0, none, page(0, 2, true)), read_at(0, none, page(0, 3, false)))
  (failed, empty) = (read_at(2, 1, :failed(500)), read_at(2, 1, page(2, 2, true)))
  contract = Contract { tries: 2 }
  expect found_in([first, failed, whole, failed], contract).is_empty()
  expect found_in([first, empty, whole, failed], contract).is_empty()
  expect found_in([first, failed, whole, failed], Contract { tries: 2, retry_wait_ms: 1 })
    == [:impatient_retry(1, 3), :missed_pages(3)]
  expect found_in([first, failed, read_at(2, 1, page(2, 3, false)), failed], contract)
    == [:missed_pages(3)]

  // An empty page's cursor is another one.
  expect found_in([first, empty, whole, read_at(2, 2, :failed(500))], contract)
    == [:missed_pages(3)]
}

test "a try with another cursor counts once the last failure that counted has been waited out" {
  first = read_at(0, none, page(0, 2, true))
  contract = Contract { tries: 2, retry_wait_ms: 10 }
  begun: List<Call> = [first, first, first, read_at(2, 1, :failed(500))]
  early = read_at(2, 2, :failed(500), 9)
  expect found_in(begun + [early], contract) == [:missed_pages(4)]
  expect found_in(begun + [early, read_at(2, 3, :failed(500), 10)], contract).is_empty()

  // Only a failure makes another cursor wait.
  for answer in [page(2, 2, true), :paused(20)] {
    expect found_in([first, first, read_at(2, 1, answer), early], contract).is_empty()
  }

  // Another listing's failure doesn't hold up one that keeps its cursor.
  empty = read_at(2, 2, page(2, 2, true))
  expect found_in(begun + [empty, empty], contract).is_empty()

  // A failure is forgotten along with its try, when a listing reaches the end.
  ended = begun + [read_at(2, 2, page(2, 3, false)), read_at(2, 3, :failed(500), 1)]
  expect found_in(ended + [read_at(2, 2, :failed(500), 11)], contract).is_empty()
}

test "a client that starts again may give up on an earlier page that never comes" {
  (first, down) = (read_at(0, none, page(0, 2, true)), read_at(0, none, :failed(500)))
  second = read_at(2, 1, :failed(500))
  contract = Contract { tries: 2 }
  expect found_in([first, second, down, down], contract).is_empty()
  expect found_in([first, second, down], contract) == [:missed_pages(1), :missed_pages(2)]

  // It has to have tried its cursor, though an empty page will do.
  expect found_in([first, down, down], contract) == [:missed_pages(0)]
  expect found_in([first, read_at(2, 1, page(2, 2, true)), down, down], contract).is_empty()

  // Trouble that it had got past is no excuse.
  expect found_in([down, down, first], contract) == [:missed_pages(2)]
}

test "a client that finds the record that it was unsure of may stop reading" {
  (failed, lookup) = (order(0, "2", :failed(500), 2), read_at(0, none, page(0, 2, true)))
  expect found_in([failed, lookup]).is_empty()
  expect found_in([failed, lookup, lookup]) == [:missed_pages(2)]
  expect found_in([failed, order(0, "2", :created(2)), lookup]) == [:missed_pages(2)]
}

test "each failed create earns one look in the list, and no more" {
  (one, two) = (order(0, "1", :failed(500), 1), order(0, "2", :failed(500), 2))
  (look, whole) = (read_at(0, none, page(0, 2, true)), read_at(0, none, page(0, 3, false)))
  expect found_in([one, two, look, look]).is_empty()
  expect found_in([one, two, look, look, look]) == [:missed_pages(4)]
  expect found_in([one, two, whole, look]).is_empty()
  expect found_in([one, two, whole, whole, look]) == [:missed_pages(4)]

  // An earlier listing spends none, and nor does an empty page.
  (empty_list, empty_page) =
    (read_at(0, none, page(0, 0, false)), read_at(0, none, page(0, 0, true)))
  expect found_in([empty_list, one, two, look, empty_page, look]).is_empty()

  // A look has to find a record that no 201 confirmed.
  unsaved = order(0, "A", :failed(500))
  expect found_in([made(0, "1", 1), made(0, "2", 2), unsaved, look])
    == [:abandoned_work([2]), :missed_pages(3)]
}

test "a client isn't blamed for what's unfinished when its session runs out of calls" {
  var calls = List.filled(history.max_calls - 3, read_at(0, none, page(0, 1, false)))
  calls += [order(0, "A", :failed(500)), read_at(0, none, :failed(500))]
  expect found_in(calls).size == 2
  expect found_in(calls + [made(0, "B", 2)]).is_empty()
}

test "a session that was cut off is blamed for what it did, and not for what it left undone" {
  calls = [
    order(0, "A", :failed(500), 1),
    order(0, "A", :failed(500), 2),
    read_at(0, none, :failed(500)),
  ]
  seen = transcript_of(calls, Contract { retry_wait_ms: 1 })
  expect study(calls, seen).size == 4
  expect study(calls, Transcript { ..seen, is_cut_off: true })
    == [:duplicate_creation(0, 1), :impatient_retry(0, 1)]
}

// ## The words of a report, which no claim covers

fn words_for(calls: [Call], contract: Contract = Contract {}) -> List<Text> {
  grading.remarks_on(calls, transcript_of(calls, contract)).map(remark => remark.message)
}

test "a duplicate's words say whether the client had been told of the first record" {
  expect words_for([made(0, "B", 1), made(0, "A", 2), made(0, "A", 3)])
    == ["Call 3 made another record for 'A', which call 2 had already created."]
  expect words_for([order(0, "A", :failed(500), 1), made(0, "A", 2)])
    == ["Call 2 made another record for 'A', which call 1 had saved despite its failure."]
}

test "an impatient retry's words give its time, and the time that it had to wait for" {
  calls = [
    read_at(0, none, page(0, 1, true)),
    read_at(1, 1, :failed(503), 100),
    read_at(1, 1, page(1, 2, false), 130),
  ]
  expect words_for(calls, Contract { retry_wait_ms: 50 }) == [
    "Call 3 retried the page after call 1 at 130 ms, but after call 2 it had to wait until 150 ms.",
  ]
}

test "the words for giving up say what the client gave up on" {
  expect words_for([order(0, "A", :paused(5))], Contract { tries: 3 }) == [
    "The client gave up on 'A' without seeing it confirmed, before it had made 3 patient tries.",
  ]

  first = read_at(0, none, page(0, 1, true))
  expect words_for([first])
    == ["Call 1 gave a cursor for more records, but the client never read on."]
  expect words_for([first, read_at(1, 1, :failed(500))])
    == ["Call 2 didn't get the page after call 1, and the client gave up on it too soon."]
  expect words_for([read_at(0, none, :failed(500))])
    == ["Call 1 didn't get the first page, and the client gave up on it too soon."]
}
