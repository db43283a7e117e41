// When a client may give up on a page.
import server/scenarios
import ../contract { Contract }
import ../helpers/orders { set_up, three_pages }
import ../helpers/runs { begin, outcome_in }
import ../helpers/sample_faults { list_failure, on_calls }
import ../main { with_server }

with scenarios

test "the failures of earlier syncs don't excuse a client that never retries" {
  with_server(() => {
    run = begin(set_up(three_pages, [on_calls([2, 7, 12, 17, 22], list_failure)]))
    for _ in 0..9 {
      run.sync()
      _ = run.wait(3_600_000)
    }

    expect outcome_in(run.finish()) == ("failed", 80, ["missed_pages [21,22]"])
  })
}

test "a listing's tries with one cursor count, even if another listing ends meanwhile" {
  with_server(() => {
    run = begin(set_up(three_pages, [on_calls([3, 4, 5, 8, 9], list_failure)]))
    (stuck, lucky) = (run.list().text_at("next"), run.list().text_at("next"))
    for _ in 0..3 { expect run.list(stuck).status() == 500 }
    expect run.list(run.list(lucky).text_at("next")).json_at("next") == "null"
    for _ in 0..2 { expect run.list(stuck).status() == 500 }
    expect outcome_in(run.finish()) == ("passed", 100, [])
  })
}

test "a late outage doesn't excuse a client that never follows a cursor" {
  with_server(() => {
    run = begin(set_up(three_pages, [on_calls([2, 3, 4, 5, 6], list_failure)]))
    for _ in 0..6 { _ = run.list() }
    expect outcome_in(run.finish()) == ("failed", 80, ["missed_pages [1]"])
  })
}

test "a late outage does excuse a client that tried its cursor and started again" {
  with_server(() => {
    run = begin(set_up(three_pages, [on_calls([2, 3, 4, 5, 6, 7], list_failure)]))
    _ = run.list(run.list().text_at("next"))
    for _ in 0..5 { _ = run.list() }
    expect outcome_in(run.finish()) == ("passed", 100, [])
  })
}

test "starting again doesn't get round the wait after a failure" {
  with_server(() => {
    contract = Contract { ..three_pages, retry_wait_ms: 1_000 }
    ann = set_up(contract, [on_calls([2, 4, 6, 8, 10], list_failure)])
    for wait_ms in [0, 999, 1_000] {
      run = begin(ann)
      for _ in 0..5 {
        run.sync()
        _ = run.wait(wait_ms)
      }

      if wait_ms < 1_000 {
        expect outcome_in(run.finish()) == ("failed", 80, ["missed_pages [9,10]"])
      } else {
        expect outcome_in(run.finish()) == ("passed", 100, [])
      }
    }
  })
}
