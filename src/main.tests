// Starts the real server on a simulated network, disk and clock, for the tests in scenes/.
import error
import json
import tasks
import server/scenarios { Reply, TestClient, anonymous, as_user, kill, power_loss, start }
import server/verbs { Verbs }
import ./contract { Contract, Job, RetryWait }
import ./faults { Effect, Failure, Fault, Pause, Percent, SaveThenFail, Seed, ShortPage, Trigger }
import ./helpers/sample_faults {
  NewFault, by_chance, create_failure, first_create_fails, first_create_pauses,
  first_save_is_hidden, hidden_save, list_failure, list_is_down, on_calls, pause, repeat_records,
  short_page, two_saves_are_hidden,
}
import ./helpers/orders { attach, attach_json, define, set_up, three_pages }
import ./helpers/people { admin, enter, give_role, hire }
import ./helpers/sample_jobs {
  create_both, import_job, nothing_undone, usual_calls, usual_faults, usual_job,
}
import ./helpers/runs {
  PastCall, calls_in, Run, ids_from, is_over_quota, outcome_in, passing_report, start_under,
  bare_body, begin, findings_in, ids_on, is_bare_429, longest_pause_ms, run_of,
}

const admin_settings = ["ADMIN_NAME=admin", "ADMIN_PASSWORD=admin password"]

pub fn with_server(scene: fn()) { scenarios.run(main, settings: admin_settings, scene) }

fn exit_code_of(run: fn() fails error.Error | settings.Invalid) -> u8 {
  run() catch e {
    Log.line("{e}")
    return 1
  }

  0
}

// ## A server that can save what an earlier release could

pub fn with_unchecked_route(scene: fn()) {
  scenarios.run(() => exit_code_of(serve_with_unchecked_route), settings: admin_settings, scene)
}

fn serve_with_unchecked_route() {
  with saved_state.Store = database.open() {
    members.add_admin_from_env("ADMIN_NAME", "ADMIN_PASSWORD", database, role: Role.admin.rank)
    http_config = http.Config { staff_role: Role.lead.rank }
    http.serve("127.0.0.1", scenarios.port, http_config, sign_in, http.coded_errors, router => {
      add_routes(edit router)
      router.write("POST /unchecked", save_unchecked)
    }, store: database.upkeep())
  }
}

// Saves an endpoint with any faults at all, as earlier releases could.
fn save_unchecked(lead: http.Staff<Text>, body: json.Doc) {
  script = state.Script { contract: Contract {}, faults: body.root().decode<List<Fault>>() }
  database.change(lead, (saved, _) => {
    saved.scripts.insert(("orders", 3), script)
    saved.latest_versions.put("orders", 3)
  })
}

// ## Grading a job

test "a list is blamed for the records that it repeats, and then for those that it lacks"
    with scenarios {
  with_server(() => {
    ann = set_up(usual_job, usual_faults)
    report = usual_calls(begin(ann)).hand_in(ids_from(1, 8) + ids_from(10, 24) + [1])
    expect outcome_in(report)
      == ("failed", 55, ["duplicate_import [1] records [1]", "lost_records [1,3] records [9,25]"])
    expect report.text_at("findings.0.message") == "The client handed in 1 record more than once."
    expect report.text_at("findings.1.message").contains("didn't hand in 2 records that")

    // Both come after the findings about calls.
    run = usual_calls(begin(ann))
    _ = run.create("B")
    expect findings_in(run.hand_in(ids_from(2, 25) + [2])) == [
      "duplicate_creation [6,7]",
      "duplicate_import [1] records [2]",
      "lost_records [1] records [1]",
    ]
  })
}

test "a client may keep its own records or leave them out, but not keep them twice" with scenarios {
  with_server(() => {
    ann = set_up(usual_job, usual_faults)
    (careful, careless) = (begin(ann), begin(ann))
    for run in [careful, careless] {
      create_both(run)
      run.sync()
    }

    expect outcome_in(careful.hand_in(ids_from(1, 25))) == ("passed", 100, [])
    expect outcome_in(careless.hand_in(ids_from(26, 27) + ids_from(1, 27)))
      == ("failed", 75, ["duplicate_import [2,3,6] records [26,27]"])
  })
}

test "a client that does its job passes, in whatever order it hands in its list" with scenarios {
  with_server(() => {
    ann = set_up(usual_job, usual_faults)
    for ids in [ids_from(1, 25), ids_from(1, 27).reversed()] {
      report = usual_calls(begin(ann)).hand_in(ids)
      expect report.json_at("grade") == `{"verdict":"passed","score":100,"calls":6,"faults_met":2}`
      expect findings_in(report) == [] and report.json_at("undone") == nothing_undone
    }
  })
}

test "an empty list loses every record, and no list leaves the import undone" with scenarios {
  with_server(() => {
    ann = set_up(usual_job, usual_faults)
    empty = usual_calls(begin(ann)).hand_in([])
    expect outcome_in(empty)
      == ("failed", 80, ["lost_records [1,2,3] records {json.encode(ids_from(1, 25))}"])
    expect empty.json_at("undone") == nothing_undone

    expect usual_calls(begin(ann)).finish().body
      == `{"grade":{"verdict":"incomplete","score":null,"calls":6,"faults_met":2},"findings":[],`
        + `"undone":{"create":[],"import":true}}`
    results = admin().get("/endpoints/orders/results")
    expect results.text_at("results.0.grade.verdict") == "incomplete"
  })
}

test "a client that gives up fairly passes only if it has no job" with scenarios {
  with_server(() => {
    outage = [on_calls([1, 2, 3, 4, 5], hidden_save), on_calls([2, 3, 4, 5, 6], list_failure)]
    with_job = begin(set_up(usual_job, outage))
    _ = admin().put("/endpoints/orders/contract", `{"existing_records":25}`)
    without = begin(with_job.client)
    for run in [with_job, without] {
      for _ in 0..5 { _ = run.create("A", "a") }
      _ = run.create("B", "b")
      cursor = run.list().text_at("next")
      for _ in 0..5 { _ = run.list(cursor) }
    }

    expect with_job.hand_in([]).body
      == `{"grade":{"verdict":"incomplete","score":null,"calls":12,"faults_met":10},"findings":[],`
        + `"undone":{"create":["A"],"import":true},"imported":[]}`
    expect without.hand_in([]).body
      == `{"grade":{"verdict":"passed","score":100,"calls":12,"faults_met":10},"findings":[]}`
  })
}

test "a reference is undone until a page or a 201 confirms it, even if no fault was met"
    with scenarios {
  with_server(() => {
    ann = set_up(Contract { job: Job { create: ["C", "A", "B"] } }, [first_save_is_hidden])
    idle = begin(ann).finish()
    expect idle.text_at("grade.verdict") == "incomplete"
    expect idle.json_at("undone") == `{"create":["C","A","B"],"import":false}`

    run = begin(ann)
    _ = (run.create("A"), run.create("another"), run.list())
    expect run.finish().json_at("undone.create") == `["C","B"]`
  })
}

// ## A server for the library's search of requests

pub fn with_server_to_search(scene: fn()) {
  scenarios.run(main_to_search, settings: admin_settings, scene)
}

fn main_to_search() -> u8 { exit_code_of(() => serve(ScriptedAs502 {})) }

// The search fails on any 500, even from a fault that it attached itself. So it's sent those
// as 502. They have a call's number, which a real failure never does.
data ScriptedAs502 {}

ScriptedAs502 is http.Order<Text> {
  fn answer(self, edit arrived: http.Arrived<Text>, steps: http.OrderSteps<Text>) -> http.Response {
    reply = http.UsualOrder {}.answer(edit arrived, steps)
    is_scripted = reply.status == 500 and reply.get_header("x-call") is not none
    if is_scripted { http.empty(502) } else { reply }
  }
}
