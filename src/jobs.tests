import ./contract { Contract, Job }
import ./grading { Kind }
import ./history { ListFrom, Page }

fn page(start: Size, end: Size) -> Exchange {
  Exchange {
    at_ms: 0,
    ask: :list(ListFrom { position: start, cursor: none }),
    answer: :page(Page { start, end, has_more: end < 3 }),
  }
}

fn transcript_of(calls: [Exchange]) -> Transcript {
  contract = Contract { existing_records: 3, job: Job { imports: true } }
  Transcript { contract, calls, listed: [], is_cut_off: false }
}

fn cited(seen: Transcript, imported: Imported) -> List<(Kind, List<Int>)> {
  remarks_on(seen, imported).map(remark => (remark.kind, remark.calls))
}

test "a repeated record cites the first two calls that gave it, and a lost one the first" {
  seen = transcript_of([page(0, 1), page(0, 2), page(0, 2), page(0, 3), page(0, 3)])
  expect cited(seen, [1, 2, 2]) == [(:duplicate_import, [2, 3]), (:lost_records, [4])]
}

test "no record is lost until a page has ended the list" {
  expect cited(transcript_of([page(0, 2)]), [1, 1]) == [(:duplicate_import, [1])]
}

test "a session that ran out of calls can repeat records, but not lose them" {
  nearly_full = transcript_of(List.filled(history.max_calls - 1, page(0, 3)))
  expect cited(nearly_full, [1, 1]) == [(:duplicate_import, [1, 2]), (:lost_records, [1])]

  full = transcript_of(nearly_full.calls + [page(0, 3)])
  for seen in [full, Transcript { ..nearly_full, is_cut_off: true }] {
    expect cited(seen, [1, 1]) == [(:duplicate_import, [1, 2])]
  }
}
