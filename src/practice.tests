import ./contract { Contract }
import ./faults { Effect, Failure, Pause, RepeatRecords, SaveThenFail, ShortPage }

// Each effect strikes one turn: the first strikes turn 1, and so on.
fn script_with(effects: [Effect]) -> Script {
  var script = Script { contract: Contract {} }
  for index, effect in effects {
    script.faults.push(Fault { id: index + 2, effect, when: :calls([index + 1]) })
  }

  script
}

fn Progress.order(edit self, script: Script, key: KeyUse = :unused) -> Call {
  @create(script, 0, Create { reference: "A-1", key: none }, key)
}

test "a client can't tell a hidden save from a plain failure" {
  script = script_with([
    :failure(Failure { operation: :create, status: 504 }),
    :save_then_fail(SaveThenFail { status: 504 }),
  ])

  var progress = Progress {}
  (plain, hidden) = (progress.order(script), progress.order(script))
  expect plain.seen == hidden.seen and plain.seen.answer == :failed(504)
  expect plain.saved is none and hidden.saved == 1
}

test "a retry under a used key meets faults too, and saves nothing" {
  script = script_with([:save_then_fail(SaveThenFail {}), :save_then_fail(SaveThenFail {})])
  var progress = Progress {}
  _ = progress.order(script)
  expect progress.order(script, :same_fields(1)).seen.answer == :failed(500)
  expect progress.order(script, :same_fields(1)).seen.answer == :created(1)
  expect progress.order(script, :other_fields).seen.answer == :key_reused
  expect progress.records == 1
}

test "a pause lasts to the millisecond, and calls during it take no turn" {
  script = script_with([
    :pause(Pause { operation: :create, seconds: 2 }),
    :failure(Failure { operation: :create }),
  ])

  var progress = Progress { clock_ms: 100 }
  expect progress.order(script).seen.answer == :paused(2_100)
  progress.clock_ms = 2_099
  expect progress.order(script).seen.answer == :paused(2_100)
  progress.clock_ms = 2_100
  expect progress.order(script).seen.answer == :failed(500)
  expect progress.order(script).seen.answer == :created(1)
}

fn Progress.page_at(edit self, script: Script, position: Size) -> Call {
  @list(script, 0, ListFrom { position, cursor: none })
}

test "a page can repeat earlier records, or come up short" {
  repeat: Effect = :repeat_records(RepeatRecords { count: 3 })
  short: Effect = :short_page(ShortPage { size: 0 })
  script = script_with([repeat, repeat, short])
  var progress = Progress { records: 25 }

  first = progress.page_at(script, 0)
  expect first.seen.answer == :page(Page { start: 0, end: 10, has_more: true })
    and first.fault is none
  second = progress.page_at(script, 10)
  expect second.seen.answer == :page(Page { start: 7, end: 20, has_more: true })
    and second.fault == 3
  expect progress.page_at(script, 20).seen.answer
    == :page(Page { start: 20, end: 20, has_more: true })
  expect progress.page_at(script, 20).seen.answer
    == :page(Page { start: 20, end: 25, has_more: false })
}

test "a pause holds up both operations" {
  script = script_with([:pause(Pause { operation: :list, seconds: 1 })])
  var progress = Progress {}
  expect progress.page_at(script, 0).seen.answer == :paused(1_000)
  expect progress.order(script).seen.answer == :paused(1_000)
}
