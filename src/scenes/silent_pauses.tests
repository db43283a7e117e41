// A silent pause differs from an ordinary one only in what it says.
import tasks
import server/scenarios { kill, start }
import ../any_client { AnyClient, Steps }
import ../contract { Contract, RetryWait }
import ../faults { Pause, Percent, Seed }
import ../helpers/drawn { Script, attachable, faults_in }
import ../helpers/orders { attach_json, define, set_up, three_pages }
import ../helpers/people { admin }
import ../helpers/runs {
  bare_body, begin, calls_in, findings_in, ids_from, ids_on, is_bare_429, outcome_in,
  passing_report,
}
import ../helpers/sample_faults {
  NewFault, by_chance, create_failure, first_create_fails, on_calls, pause,
}
import ../helpers/sample_jobs { import_job, nothing_undone }
import ../main { with_server }

with scenarios

const silent_pause = on_calls([1], pause(:create, seconds: 30, silent: true))

test "a silent pause doesn't say when it ends" {
  with_server(() => {
    run = begin(set_up(three_pages, [silent_pause]))
    paused = run.create("A", "a")
    expect is_bare_429(paused)
    expect paused.header("x-call") == "1" and paused.header("x-clock-ms") == "0"
    _ = run.wait(30_000)
    expect run.create("A", "a").int_at("id") == 26
    expect run.finish().body == passing_report(calls: 2, faults_met: 1)
  })
}

test "a silent pause holds back creates and lists to the millisecond" {
  with_server(() => {
    run = begin(set_up(three_pages, [silent_pause]))
    expect is_bare_429(run.create("A", "a"))
    _ = run.wait(29_999)
    expect is_bare_429(run.create("B", "b")) and is_bare_429(run.list())
    _ = run.wait(1)
    expect run.create("A", "a").int_at("id") == 26 and run.create("B", "b").int_at("id") == 27
    run.sync()
    expect run.finish().body == passing_report(calls: 8, faults_met: 1)
  })
}

test "a pause stays silent across a restart, and the history gives its end only after the finish" {
  with_server(() => {
    run = begin(set_up(three_pages, [silent_pause]))
    expect is_bare_429(run.create("A", "a"))
    kill()
    start([])
    expect is_bare_429(run.create("B", "b"))
    during = run.history()
    expect during.int_at("calls.0.status") == 429 and during.int_at("calls.1.status") == 429
    expect not during.contains("retry_at_ms")

    _ = run.wait(30_000)
    expect run.create("A", "a").status() == 201 and run.create("B", "b").status() == 201
    expect not run.history().contains("retry_at_ms")
    expect run.finish().body == passing_report(calls: 4, faults_met: 1)
    finished = run.history()
    for at in 0..2 { expect finished.int_at("calls.{at}.retry_at_ms") == 30_000 }
    expect finished.body.count("retry_at_ms") == 2
  })
}

test "an ordinary pause after a silent one says when it ends, and has to be waited out" {
  with_server(() => {
    ordinary = on_calls([2], pause(:create, seconds: 10))
    run = begin(set_up(three_pages, [silent_pause, ordinary]))
    expect is_bare_429(run.create("A", "a"))
    _ = run.wait(30_000)
    for _ in 0..2 {
      told = run.create("A", "a")
      expect told.status() == 429 and told.header("retry-after") == "10"
      expect told.int_at("retry_at_ms") == 40_000
    }

    _ = run.wait(10_000)
    expect run.create("A", "a").status() == 201
    report = run.finish()
    expect report.json_at("grade") == `{"verdict":"failed","score":90,"calls":4,"faults_met":2}`
    expect findings_in(report) == ["impatient_retry [2,3]"]
  })
}

test "an import can wait out a silent pause" {
  with_server(() => {
    fault = on_calls([2], pause(:list, seconds: 60, silent: true))
    run = begin(set_up(import_job, [fault]))
    cursor = run.list().text_at("next")
    expect is_bare_429(run.list(cursor))
    _ = run.wait(60_000)
    expect ids_on(run.list(run.list(cursor).text_at("next"))) == ids_from(21, 25)
    report = run.hand_in(ids_from(1, 25))
    expect report.json_at("grade") == `{"verdict":"passed","score":100,"calls":4,"faults_met":1}`
    expect report.json_at("undone") == nothing_undone
  })
}

test "retries during a silent pause aren't impatient, and use up no fault" {
  with_server(() => {
    second_create_fails = on_calls([2], create_failure)
    run = begin(set_up(Contract { retry_wait_ms: 5_000 }, [silent_pause, second_create_fails]))
    for wait_ms in [0, 1_000, 2_000, 4_000, 8_000, 16_000] {
      expect is_bare_429(run.create("A", "a")) and is_bare_429(run.list())
      _ = run.wait(wait_ms)
    }

    expect run.create("A", "a").status() == 500
    _ = run.wait(5_000)
    expect run.create("A", "a").status() == 201 and ids_on(run.list()) == [1]
    expect outcome_in(run.finish()) == ("passed", 100, [])
  })
}

test "a client may give up during a silent pause, but only after its tries" {
  with_server(() => {
    ann = set_up(three_pages, [silent_pause])
    (short, enough) = (begin(ann), begin(ann))
    for _ in 0..4 { _ = (short.create("A", "a"), short.list()) }
    expect findings_in(short.finish()) == ["abandoned_work [1,3,5,7]", "missed_pages [8]"]
    for _ in 0..5 { _ = (enough.create("A", "a"), enough.list()) }
    expect enough.finish().body == passing_report(calls: 10, faults_met: 1)
  })
}

test "an early retry of a failure is impatient, even if it meets a silent pause" {
  with_server(() => {
    attached = [first_create_fails, on_calls([2], pause(:create, seconds: 30, silent: true))]
    run = begin(set_up(Contract { retry_wait_ms: 5_000 }, attached))
    expect run.create("A", "a").status() == 500
    for _ in 0..2 { expect is_bare_429(run.create("A", "a")) }
    _ = (run.wait(30_000), run.create("A", "a"))
    expect findings_in(run.finish()) == ["impatient_retry [1,2]"]
  })
}

test "calls that race into a silent pause all get a bare 429" {
  with_server(() => {
    run = begin(set_up(three_pages, [silent_pause]))
    replies = simulate(only: [], () => tasks.map_index(3, _ => run.create("A", "a")))
    expect replies.all(is_bare_429)
    _ = (run.wait(30_000), run.create("A", "a"))
    expect run.finish().body == passing_report(calls: 4, faults_met: 1)
  })
}

// ## Attaching one

const pause_fields = `"kind":"pause","operation":"create","seconds":30`

// Writes a fault on the first call, whose effect has these fields and then any JSON for `silent`.
fn json_with_silent(fields: Str, silent: Str) -> Text {
  `{"effect":{` + fields + `,"silent":` + silent + `},"when":{"calls":[1]}}`
}

test "only a pause can be silent, and it's listed as it was attached" {
  with_server(() => {
    _ = set_up(three_pages, [
      silent_pause,
      on_calls([2], pause(:create, seconds: 30)),
      on_calls([3], pause(:create, seconds: 30, silent: false)),
    ])
    lead = admin()
    for value in [`"yes"`, `"true"`, "1", "0"] {
      expect attach_json(lead, json_with_silent(pause_fields, value)).status() == 400
    }

    for other in [
      `"kind":"failure","operation":"create"`,
      `"kind":"save_then_fail"`,
      `"kind":"repeat_records","count":1`,
      `"kind":"short_page","size":0`,
    ] {
      for value in ["true", "false", "null"] {
        expect attach_json(lead, json_with_silent(other, value)).status() == 400
      }
    }

    listed = lead.get("/endpoints/orders/faults")
    opening = `{` + pause_fields
    expect listed.int_at("version") == 4
    expect listed.json_at("faults.0.effect") == opening + `,"silent":true}`
    expect listed.json_at("faults.1.effect") == opening + "}"
    expect listed.json_at("faults.2.effect") == opening + `,"silent":false}`
  })
}

test "a pause that isn't silent says when it ends" {
  with_server(() => {
    ann = set_up(three_pages)
    expect attach_json(admin(), json_with_silent(pause_fields, each("false", "null"))).status()
      == 201
    told = begin(ann).create("A", "a")
    expect told.status() == 429 and told.contains("retry-after")
    expect told.header("retry-after") == "30" and told.int_at("retry_at_ms") == 30_000
  })
}

// ## Any script

fn without_silence(fault: NewFault) -> NewFault {
  :pause(its) = fault.effect else return fault
  NewFault { ..fault, effect: pause(its.operation, its.seconds) }
}

test "silence changes only the 429s of its own pauses" (
  first: Pause,
  percent: Percent,
  others: Script,
  seed: Seed,
  retry_wait_ms: RetryWait,
  steps: Steps,
) {
  with_server(() => {
    contract = Contract { existing_records: 3, page_size: 1, retry_wait_ms }
    silent = by_chance(percent, pause(first.operation, first.seconds, silent: true))
    attached = attachable([silent] + faults_in(others))
    ann = set_up(contract, attached)
    define(admin(), "told", contract, attached.map(without_silence))

    run = begin(ann, seed)
    told_run = begin(ann, seed, endpoint: "told")
    var client = AnyClient(run, contract), told = AnyClient(told_run, contract)
    for step in steps {
      told.take_step(step)
      if step is :wait(_) { client.wait_until(told.clock_ms) } else { client.take_step(step) }
    }

    unfinished = run.history().body
    expect unfinished.count("retry_at_ms")
      == client.replies.count(reply => reply.contains("retry_at_ms"))
    (report, told_report) = (run.finish(), told_run.finish())
    history = run.history()
    expect history.body == told_run.history().body

    // A 429 belongs to the latest fault that was met. Faults' ids start at 2.
    var is_silent = false
    for at, call in calls_in(history) {
      if call.fault is some(id) {
        is_silent = attached[id - 2].effect is :pause(met) and met.silent == true
      }

      is_paused = told.replies[at].starts_with("429")
      expect told.replies[at].contains("retry_at_ms") == is_paused
      expect client.replies[at]
        == if is_paused and is_silent { "429 {bare_body}" } else { told.replies[at] }
    }

    if client.replies == told.replies { expect report.body == told_report.body }
    expect findings_in(report).all(finding => findings_in(told_report).has(finding))
  })
}
