// A session's history of calls, and an endpoint's results.
import server/scenarios
import ../contract { Contract }
import ../helpers/orders { set_up, three_pages }
import ../helpers/people { admin }
import ../helpers/runs { begin, passing_report }
import ../helpers/sample_faults {
  first_save_is_hidden, list_failure, on_calls, repeat_records, short_page,
}
import ../main { with_server }

with scenarios

test "the history shows what was behind each answer only once the session is finished" {
  with_server(() => {
    run = begin(set_up(Contract {}, [first_save_is_hidden]))
    _ = (run.create("A-1", "k"), run.wait(250), run.list(), run.create("A-1", "k"))
    seen = `{"number":1,"at_ms":0,"operation":"create","status":500,"reference":"A-1","key":"k"`
    expect run.history().json_at("calls.0") == seen + "}"
    expect run.client.get("{run.path}/report").status() == 409

    report = run.finish()
    expect run.client.get("{run.path}/report").body == report.body
    calls = run.history()
    expect calls.json_at("calls.0") == seen + `,"fault":2,"saved":1}`
    expect calls.json_at("calls.1.page") == `{"first_record":1,"size":1,"has_more":false}`
    expect calls.int_at("calls.2.at_ms") == 250 and calls.int_at("calls.2.record") == 1
  })
}

test "the history gives each page's cursor and records, and only the faults that changed one" {
  with_server(() => {
    run = begin(set_up(three_pages, [
      on_calls([1], repeat_records(3)),  // It has nothing to repeat, but still beats the failure.
      on_calls([1, 5], list_failure),
      on_calls([2], repeat_records(3)),
      on_calls([3], short_page(0)),
    ]))
    run.sync()
    expect run.finish().body == passing_report(calls: 4, faults_met: 2)

    history = run.history()
    expect history.int_at("calls.size") == 4
    for at, rest in [
      `"page":{"first_record":1,"size":10,"has_more":true}}`,
      `"after_call":1,"page":{"first_record":8,"size":13,"has_more":true},"fault":4}`,
      `"after_call":2,"page":{"size":0,"has_more":true},"fault":5}`,
      `"after_call":3,"page":{"first_record":21,"size":5,"has_more":false}}`,
    ] {
      expect history.json_at("calls.{at}")
        == `{"number":` + "{at + 1}" + `,"at_ms":0,"operation":"list","status":200,` + rest
    }
  })
}

test "an endpoint's results are its own sessions, newest first, a page at a time" {
  with_server(() => {
    (ann, lead) = (set_up(Contract {}), admin())
    _ = lead.post("/endpoints", `{"name":"invoices"}`)
    _ = begin(ann, seed: 1, endpoint: "invoices").finish()
    _ = begin(ann, seed: 2).finish()
    _ = begin(ann, seed: 3, endpoint: "invoices").finish()

    first = lead.get("/endpoints/invoices/results?limit=1")
    second = lead.get("/endpoints/invoices/results?limit=1&cursor={first.text_at("next")}")
    expect first.int_at("results.0.seed") == 3 and second.int_at("results.0.seed") == 1
    expect second.json_at("next") == "null"
    expect lead.get("/endpoints/orders/results").int_at("results.size") == 1
  })
}
