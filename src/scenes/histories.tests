// A session's history of calls, and an endpoint's results.
import server/scenarios
import ../contract { Contract }
import ../helpers/orders { set_up }
import ../helpers/people { admin }
import ../helpers/runs { begin }
import ../helpers/sample_faults { first_save_is_hidden }
import ../main { with_server }

with scenarios

test "the history shows what was behind each answer only once the session is finished" {
  with_server(() => {
    run = begin(set_up(Contract {}, [first_save_is_hidden]))
    _ = (run.create("A-1", "k"), run.wait(250), run.list(), run.create("A-1", "k"))
    seen = `{"number":1,"at_ms":0,"operation":"create","status":500,"reference":"A-1","key":"k"`
    expect run.history().json_at("calls.0") == seen + "}"
    expect run.client.get("{run.path}/report").status() == 409

    report = run.finish()
    expect run.client.get("{run.path}/report").body == report.body
    calls = run.history()
    expect calls.json_at("calls.0") == seen + `,"fault":2,"saved":1}`
    expect calls.json_at("calls.1.page") == `{"first_record":1,"size":1,"has_more":false}`
    expect calls.int_at("calls.2.at_ms") == 250 and calls.int_at("calls.2.record") == 1
  })
}

test "an endpoint's results are its own sessions, newest first, a page at a time" {
  with_server(() => {
    (ann, lead) = (set_up(Contract {}), admin())
    _ = lead.post("/endpoints", `{"name":"invoices"}`)
    _ = begin(ann, seed: 1, endpoint: "invoices").finish()
    _ = begin(ann, seed: 2).finish()
    _ = begin(ann, seed: 3, endpoint: "invoices").finish()

    first = lead.get("/endpoints/invoices/results?limit=1")
    second = lead.get("/endpoints/invoices/results?limit=1&cursor={first.text_at("next")}")
    expect first.int_at("results.0.seed") == 3 and second.int_at("results.0.seed") == 1
    expect second.json_at("next") == "null"
    expect lead.get("/endpoints/orders/results").int_at("results.size") == 1
  })
}
