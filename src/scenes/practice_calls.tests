// How creates and list calls are answered.
import server/scenarios
import ../contract { Contract }
import ../helpers/orders { attach, set_up, three_pages }
import ../helpers/people { admin, hire }
import ../helpers/runs { Run, begin, ids_on, passing_report }
import ../helpers/sample_faults {
  first_create_fails, first_create_pauses, first_save_is_hidden, on_calls, repeat_records,
  short_page,
}
import ../main { with_server }

with scenarios

// ## Creating records

test "a hidden save is answered exactly as a plain failure is" {
  with_server(() => {
    ann = set_up(Contract {}, [first_save_is_hidden])
    hidden = begin(ann).create("A-1")
    lead = admin()
    _ = lead.delete("/endpoints/orders/faults/2")
    _ = attach(lead, first_create_fails)
    run = begin(ann)
    failed = run.create("A-1")
    expect failed.status() == hidden.status() and failed.body == hidden.body
    expect run.create("A-1").int_at("id") == 1
  })
}

test "a pause says how long is left" {
  with_server(() => {
    run = begin(set_up(Contract {}, [first_create_pauses]))
    paused = run.create("A-1")
    expect paused.status() == 429 and paused.header("retry-after") == "30"

    _ = run.wait(28_500)
    early = run.create("A-1")
    expect early.header("retry-after") == "2" and early.int_at("retry_at_ms") == 30_000
    _ = run.wait(1_500)
    expect run.create("A-1").status() == 201
  })
}

test "a malformed create isn't a call, and uses up no fault" {
  with_server(() => {
    run = begin(set_up(Contract { reference_field: "order" }, [first_save_is_hidden]))
    bodies = [
      `{"reference":"A"}`,
      `{"order":""}`,
      `{"order":7}`,
      `{"order":"A","order":"B"}`,
      "[]",
      "nope",
    ]
    for body in bodies { expect run.send(body).status() == 400 }
    expect Run { ..run, client: hire("bo", "developer") }.send(`{"order":"A"}`).status() == 404

    first = run.send(`{"order":"A"}`)
    expect first.status() == 500 and first.header("x-call") == "1"
  })
}

fn record_of_size(bytes: Int) -> Text {
  (opening, closing) = (`{"reference":"A","notes":"`, `"}`)
  opening + "x".repeat(bytes - opening.size - closing.size) + closing
}

test "a record may have 4,096 bytes and its reference 200, and a larger one isn't a call" {
  with_server(() => {
    run = begin(set_up(three_pages, [first_create_fails]))
    (too_large, too_long) = (run.send(record_of_size(4_097)), run.create("ñ".repeat(100) + "x"))
    expect too_large.status() == 413
    expect too_long.status() == 400 and too_long.text_at("error") == "bad_reference"
    expect not too_large.contains("x-call") and not too_long.contains("x-call")

    largest = record_of_size(4_096)
    replies = [run.send(largest), run.send(largest), run.create("ñ".repeat(100))]
    expect replies.map(reply => reply.status()) == [500, 201, 201]
    expect replies.map(reply => reply.header("x-call")) == ["1", "2", "3"]
    expect run.finish().body == passing_report(calls: 3, faults_met: 1)
  })
}

// ## Listing records

test "the cursors lead through repeated and empty pages to every record" {
  with_server(() => {
    contract = Contract { page_size: 2, existing_records: 4 }
    run = begin(set_up(contract, [on_calls([2], repeat_records(1)), on_calls([3], short_page(0))]))
    first = run.list()
    expect ids_on(first) == [1, 2] and first.text_at("records.0.fields.reference") == "existing-1"

    expect run.create("A-1").int_at("id") == 5
    second = run.list(first.text_at("next"))
    third = run.list(second.text_at("next"))
    expect ids_on(second) == [2, 3, 4] and ids_on(third).is_empty()
    expect third.text_at("next") != second.text_at("next")
    expect run.list(third.text_at("next")).body
      == `{"records":[{"id":5,"fields":{"reference":"A-1"}}],"next":null}`
  })
}

test "a record whose save was hidden is in the list" {
  with_server(() => {
    run = begin(set_up(Contract {}, [first_save_is_hidden]))
    expect run.list().body == `{"records":[],"next":null}`
    expect run.create("A-1").status() == 500 and ids_on(run.list()) == [1]
  })
}

test "a cursor that no page gave is refused" {
  with_server(() => {
    run = begin(set_up(Contract {}))
    _ = (run.create("A-1"), run.list())
    for cursor in ["after-call-1", "after-call-2", "after-call-3", "after-call--1", "10"] {
      expect run.list(cursor).text_at("error") == "bad_cursor"
    }

    expect Run { ..run, client: hire("bo", "developer") }.list().status() == 404
  })
}
