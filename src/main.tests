// These tests run the real server on a simulated network, disk and clock.
import error
import json
import random
import tasks
import server/access_test { Customer }
import server/request_search
import server/scenarios { Reply, TestClient, anonymous, as_user, kill, power_loss, start }
import server/verbs { Verbs }
import ./any_client { AnyClient, Step, Steps }
import ./careful_client { CarefulClient, Task, Order, Reading, Recovery }
import ./contract { Contract, Job, RetryWait }
import ./faults { Effect, Failure, Fault, Pause, Percent, SaveThenFail, Seed, ShortPage, Trigger }
import ./helpers/drawn {
  DrawnFault, FewRecords, FewTries, Script, SmallPage, attachable, faults_in,
}
import ./helpers/sample_faults {
  NewFault, by_chance, create_failure, first_create_fails, first_create_pauses,
  first_save_is_hidden, hidden_save, list_failure, list_is_down, on_calls, pause, repeat_records,
  short_page, two_saves_are_hidden,
}
import ./helpers/orders { attach, attach_json, define, set_up, three_pages }
import ./helpers/people { admin, enter, give_role, hire }
import ./helpers/sample_jobs {
  create_both, import_job, nothing_undone, usual_calls, usual_faults, usual_job,
}
import ./helpers/runs {
  PastCall, calls_in, Run, ids_from, is_over_quota, outcome_in, passing_report, start_under,
  bare_body, begin, findings_in, ids_on, is_bare_429, longest_pause_ms, run_of,
}

const admin_settings = ["ADMIN_NAME=admin", "ADMIN_PASSWORD=admin password"]

pub fn with_server(scene: fn()) { scenarios.run(main, settings: admin_settings, scene) }

fn exit_code_of(run: fn() fails error.Error | settings.Invalid) -> u8 {
  run() catch e {
    Log.line("{e}")
    return 1
  }

  0
}

// ## A server that can save what an earlier release could

pub fn with_unchecked_route(scene: fn()) {
  scenarios.run(() => exit_code_of(serve_with_unchecked_route), settings: admin_settings, scene)
}

fn serve_with_unchecked_route() {
  with saved_state.Store = database.open() {
    members.add_admin_from_env("ADMIN_NAME", "ADMIN_PASSWORD", database, role: Role.admin.rank)
    http_config = http.Config { staff_role: Role.lead.rank }
    http.serve("127.0.0.1", scenarios.port, http_config, sign_in, http.coded_errors, router => {
      add_routes(edit router)
      router.write("POST /unchecked", save_unchecked)
    }, store: database.upkeep())
  }
}

// Saves an endpoint with any faults at all, as earlier releases could.
fn save_unchecked(lead: http.Staff<Text>, body: json.Doc) {
  script = state.Script { contract: Contract {}, faults: body.root().decode<List<Fault>>() }
  database.change(lead, (saved, _) => {
    saved.scripts.insert(("orders", 3), script)
    saved.latest_versions.put("orders", 3)
  })
}

// ## Grading a job

test "a list is blamed for the records that it repeats, and then for those that it lacks"
    with scenarios {
  with_server(() => {
    ann = set_up(usual_job, usual_faults)
    report = usual_calls(begin(ann)).hand_in(ids_from(1, 8) + ids_from(10, 24) + [1])
    expect outcome_in(report)
      == ("failed", 55, ["duplicate_import [1] records [1]", "lost_records [1,3] records [9,25]"])
    expect report.text_at("findings.0.message") == "The client handed in 1 record more than once."
    expect report.text_at("findings.1.message").contains("didn't hand in 2 records that")

    // Both come after the findings about calls.
    run = usual_calls(begin(ann))
    _ = run.create("B")
    expect findings_in(run.hand_in(ids_from(2, 25) + [2])) == [
      "duplicate_creation [6,7]",
      "duplicate_import [1] records [2]",
      "lost_records [1] records [1]",
    ]
  })
}

test "a client may keep its own records or leave them out, but not keep them twice" with scenarios {
  with_server(() => {
    ann = set_up(usual_job, usual_faults)
    (careful, careless) = (begin(ann), begin(ann))
    for run in [careful, careless] {
      create_both(run)
      run.sync()
    }

    expect outcome_in(careful.hand_in(ids_from(1, 25))) == ("passed", 100, [])
    expect outcome_in(careless.hand_in(ids_from(26, 27) + ids_from(1, 27)))
      == ("failed", 75, ["duplicate_import [2,3,6] records [26,27]"])
  })
}

test "a client that does its job passes, in whatever order it hands in its list" with scenarios {
  with_server(() => {
    ann = set_up(usual_job, usual_faults)
    for ids in [ids_from(1, 25), ids_from(1, 27).reversed()] {
      report = usual_calls(begin(ann)).hand_in(ids)
      expect report.json_at("grade") == `{"verdict":"passed","score":100,"calls":6,"faults_met":2}`
      expect findings_in(report) == [] and report.json_at("undone") == nothing_undone
    }
  })
}

test "an empty list loses every record, and no list leaves the import undone" with scenarios {
  with_server(() => {
    ann = set_up(usual_job, usual_faults)
    empty = usual_calls(begin(ann)).hand_in([])
    expect outcome_in(empty)
      == ("failed", 80, ["lost_records [1,2,3] records {json.encode(ids_from(1, 25))}"])
    expect empty.json_at("undone") == nothing_undone

    expect usual_calls(begin(ann)).finish().body
      == `{"grade":{"verdict":"incomplete","score":null,"calls":6,"faults_met":2},"findings":[],`
        + `"undone":{"create":[],"import":true}}`
    results = admin().get("/endpoints/orders/results")
    expect results.text_at("results.0.grade.verdict") == "incomplete"
  })
}

test "a client that gives up fairly passes only if it has no job" with scenarios {
  with_server(() => {
    outage = [on_calls([1, 2, 3, 4, 5], hidden_save), on_calls([2, 3, 4, 5, 6], list_failure)]
    with_job = begin(set_up(usual_job, outage))
    _ = admin().put("/endpoints/orders/contract", `{"existing_records":25}`)
    without = begin(with_job.client)
    for run in [with_job, without] {
      for _ in 0..5 { _ = run.create("A", "a") }
      _ = run.create("B", "b")
      cursor = run.list().text_at("next")
      for _ in 0..5 { _ = run.list(cursor) }
    }

    expect with_job.hand_in([]).body
      == `{"grade":{"verdict":"incomplete","score":null,"calls":12,"faults_met":10},"findings":[],`
        + `"undone":{"create":["A"],"import":true},"imported":[]}`
    expect without.hand_in([]).body
      == `{"grade":{"verdict":"passed","score":100,"calls":12,"faults_met":10},"findings":[]}`
  })
}

test "a reference is undone until a page or a 201 confirms it, even if no fault was met"
    with scenarios {
  with_server(() => {
    ann = set_up(Contract { job: Job { create: ["C", "A", "B"] } }, [first_save_is_hidden])
    idle = begin(ann).finish()
    expect idle.text_at("grade.verdict") == "incomplete"
    expect idle.json_at("undone") == `{"create":["C","A","B"],"import":false}`

    run = begin(ann)
    _ = (run.create("A"), run.create("another"), run.list())
    expect run.finish().json_at("undone.create") == `["C","B"]`
  })
}

// ## Any script

// Retries as the README asks, and no more. Returns none if it gives up.
fn Run.patiently(self, contract: Contract, send: fn() -> Reply) -> Reply? {
  for _ in 0..contract.tries {
    reply = send()
    if reply.status() < 300 { return reply }
    wait_ms = if is_bare_429(reply) {
      longest_pause_ms
    } else if reply.status() == 429 {
      (reply.header("retry-after").to_int() else panic("it's a number")) * 1_000
    } else {
      contract.retry_wait_ms
    }

    _ = @wait(wait_ms)
  }

  none
}

// Returns the ids that were listed, or none if it gives up.
fn Run.read_all(self, contract: Contract) -> Set<Int>? {
  var ids = Set<Int>(), cursor = "", empty_pages = 0
  while empty_pages < contract.tries {
    page = try @patiently(contract, () => @list(cursor))
    ids.extend(ids_on(page))
    if page.json_at("next") == "null" { return ids }
    empty_pages = if ids_on(page).is_empty() { empty_pages + 1 } else { 0 }
    cursor = page.text_at("next")
  }

  none
}

test "a careful client is never blamed, whatever the faults" (
  script: Script,
  seed: Seed,
  existing_records: FewRecords,
  page_size: SmallPage,
  tries: FewTries,
  retry_wait_ms: RetryWait,
) with scenarios {
  with_server(() => {
    contract = Contract { existing_records, page_size, tries, retry_wait_ms }
    run = begin(set_up(contract, attachable(faults_in(script))), seed)
    for reference in ["A-1", "A-2", "A-3"] {
      _ = run.patiently(contract, () => run.create(reference, "key {reference}"))
    }

    listed = run.read_all(contract)
    expect findings_in(run.finish()) == []

    saved = run.history().body.count(`"saved":`)
    expect saved <= 3
    if listed is some(ids) { expect ids.size == existing_records + saved }
  })
}

test "a client without keys is blamed once for each extra record" (script: Script, seed: Seed)
    with scenarios {
  with_server(() => {
    contract = Contract { tries: 8 }
    run = begin(set_up(contract, attachable(faults_in(script))), seed)
    _ = run.patiently(contract, () => run.create("A-1"))
    ids = run.read_all(contract) else return
    found = findings_in(run.finish())
    expect found.size == max(ids.size - 1, 0)
    expect found.all(finding => finding.starts_with("duplicate_creation"))
  })
}

const stumbling_lists: List<NewFault> = [by_chance(40, list_failure), by_chance(15, short_page(0))]

// A record with no key can't safely be resent while the list is down. That's the only thing that
// this client is ever blamed for, since a key would have let it go on.
fn expect_fair_report(run: Run, contract: Contract, to_do: [Task]) {
  var client = CarefulClient(run, contract)
  for task in to_do { client.work(task) }

  report = run.hand_in(client.kept.keys())
  in_doubt = client.left_in_doubt()
  expect findings_in(report).filter(finding => not finding.starts_with("abandoned_work")) == []
  expect report.int_at("findings.size") == in_doubt.size
  for index, reference in in_doubt {
    expect report.text_at("findings.{index}.message").contains("'{reference}'")
  }
}

type Tasks = List<Task> where 1 <= it.size <= 5

test "a careful client isn't blamed, however it mixes its work and recovers" (
  script: Script,
  seed: Seed,
  existing_records: FewRecords,
  page_size: SmallPage,
  tries: FewTries,
  retry_wait_ms: RetryWait,
  to_do: Tasks,
  imports: Bool,
) with scenarios {
  with_server(() => {
    job: Job? = if imports { Job { imports } } else { none }
    contract = Contract { existing_records, page_size, tries, retry_wait_ms, job }
    ann = set_up(contract, attachable(faults_in(script)))

    // Later work can make up for earlier work, so it's graded after each task.
    for count in 1..=to_do.size {
      expect_fair_report(begin(ann, seed), contract, to_do[..count])
    }
  })
}

test "a careful client isn't blamed, however it recovers a batch of hidden saves" (
  script: Script,
  seed: Seed,
  existing_records: FewRecords,
  page_size: SmallPage,
  recovery: Recovery,
  reading: Reading,
  order: Order,
) with scenarios {
  with_server(() => {
    contract = Contract { existing_records, page_size }
    ann = set_up(contract, attachable([two_saves_are_hidden] + faults_in(script)))
    expect_fair_report(begin(ann, seed), contract, [:create_batch(recovery, reading, order)])
  })
}

test "a careful client isn't blamed when one listing ends while another is stuck" (
  seed: Seed,
  tries: FewTries,
  retry_wait_ms: RetryWait,
) with scenarios {
  with_server(() => {
    contract = Contract { existing_records: 2, page_size: 1, tries, retry_wait_ms }
    ann = set_up(contract, stumbling_lists)
    for (one, other) in Reading.all.flat_map(one => Reading.all.map(other => (one, other))) {
      expect_fair_report(begin(ann, seed), contract, [:read_side_by_side(one, other)])
    }
  })
}

test "a client that starts its listing again in an outage may give up after its tries"
    with scenarios {
  with_server(() => {
    contract = Contract { existing_records: 2, page_size: 1, tries: 2 }
    ann = set_up(contract, [on_calls([2, 3, 4], list_failure)])
    expect_fair_report(begin(ann), contract, [:read_all(:start_again)])
    expect_fair_report(begin(ann), contract, [
      :create_while_reading(:look_then_resend, :start_again),
    ])
  })
}

test "a record with no key is abandoned if the list can't say whether it was saved" with scenarios {
  with_server(() => {
    run = begin(set_up(Contract { tries: 2 }, [first_save_is_hidden, list_is_down]))
    expect_fair_report(run, Contract { tries: 2 }, [:create(:look_without_a_key, :keep_the_cursor)])
    expect findings_in(run.finish()) == ["abandoned_work [1]"]
  })
}

test "abandoned records are reported in the order of their last tries" with scenarios {
  with_server(() => {
    run = begin(set_up(Contract {}, [two_saves_are_hidden, list_is_down]))
    task: Task = :create_batch(:look_without_a_key, :keep_the_cursor, :newest_first)
    expect_fair_report(run, Contract {}, [task])
    expect findings_in(run.finish()) == ["abandoned_work [1]", "abandoned_work [2]"]
  })
}

fn saves_in(calls: [PastCall]) -> List<Int> {
  List.filled_by(calls.size, at => at).filter(at => calls[at].saved is not none)
}

test "any client's report agrees with the replies that it got, which a second run repeats" (
  script: Script,
  seed: Seed,
  existing_records: FewRecords,
  page_size: SmallPage,
  tries: FewTries,
  retry_wait_ms: RetryWait,
  steps: Steps,
) with scenarios {
  with_server(() => {
    contract = Contract { existing_records, page_size, tries, retry_wait_ms }
    ann = set_up(contract, attachable(faults_in(script)))
    (run, rerun) = (begin(ann, seed), begin(ann, seed))
    var client = AnyClient(run, contract), second = AnyClient(rerun, contract)
    for step in steps { client.take_step(step) }
    for step in steps { second.take_step(step) }
    expect second.replies == client.replies

    report = run.finish()
    calls = calls_in(run.history())
    expect calls.size == client.replies.size
    saved = saves_in(calls)
    client.expect_records_from(saved)
    expect findings_in(report) == client.expected_findings(saved)
  })
}

// Tries at a page only add up if most calls are for the same few pages, and many of them fail. A
// later listing makes up for an earlier one, so it's graded after each step.
test "any reader's report agrees with the replies that it got" (seed: Seed) with scenarios {
  set_time_limit(120s)
  with_server(() => {
    var rng = random.new(seed)
    contract = Contract {
      existing_records: 2 + rng.below(2),
      page_size: 1,
      tries: 2 + rng.below(2),
      retry_wait_ms: 10 * rng.below(2),
    }

    ann = set_up(contract, stumbling_lists)
    choices: List<Step> = [:first_page, :next_page, :next_page, :older_page, :again, :wait(:enough)]
    steps = List.filled_by(16, _ => choices[rng.below(choices.size)])
    for count in 4..=steps.size {
      run = begin(ann, seed)
      var client = AnyClient(run, contract)
      for step in steps[..count] { client.take_step(step) }
      expect findings_in(run.finish()) == client.expected_findings([])
    }
  })
}

// Steps that are drawn blindly seldom create a record both before and after a page has shown it.
test "any client that reads and creates existing records is blamed for just those it had seen" (
  script: Script,
  seed: Seed,
  page_size: SmallPage,
) with scenarios {
  with_server(() => {
    var rng = random.new(seed)
    contract = Contract { existing_records: 3, page_size }
    run = begin(set_up(contract, attachable(faults_in(script))), seed)
    var client = AnyClient(run, contract)
    for _ in 0..16 {
      create: Step = :create_existing(1 + rng.below(4), any_client.Key.all[rng.below(3)])
      choices: List<Step> = [:first_page, :next_page, create, create]
      client.take_step(choices[rng.below(choices.size)])
    }

    report = run.finish()
    calls = calls_in(run.history())
    expect findings_in(report) == client.expected_findings(saves_in(calls))
  })
}

// Returns lists that a client might hand in: each id once, all as they came, and some with one
// slip.
fn lists_from(given: [Int], edit rng: random.Rng) -> List<List<Int>?> {
  once = Set.of(given).keys()
  guess = rng.below(once.size + 3)
  [none, some(once), some(copy given), some(once.filter(id => id != guess)), some([guess] + once)]
}

test "any client's job is graded by its replies, and passes only if it's really done" (
  script: Script,
  seed: Seed,
  existing_records: FewRecords,
  page_size: SmallPage,
  steps: Steps,
) with scenarios {
  set_time_limit(120s)
  with_server(() => {
    var rng = random.new(seed)
    job = Job { create: ["b", "a"], imports: rng.below(4) > 0 }
    contract = Contract { existing_records, page_size, job }
    ann = set_up(contract, attachable(faults_in(script)))

    // Steps that are drawn blindly seldom get the job done, so they lead into an attempt at it.
    creates: List<Step> = [:create(:a, :its_own), :again, :create(:b, :its_own), :again]
    attempt = creates + List.filled(10, Step.next_page)
    for choice in 0..5 {
      run = begin(ann, seed)
      var client = AnyClient(run, contract)
      for step in steps.first_items(rng.below(8)) + attempt.first_items(rng.below(28)) {
        client.take_step(step)
        client.take_step(:wait(:enough))
      }

      given = client.given_ids()
      sent = lists_from(given, edit rng)[choice]
      report = if sent is some(ids) { run.hand_in(ids) } else { run.finish() }
      imported = if job.imports { sent } else { none }
      if imported is some(ids) and not ids.all(id => given.has(id)) {
        expect report.status() == 400 and report.text_at("error") == "not_shown"
        continue
      }

      calls = calls_in(run.history())
      saved = saves_in(calls)
      var expected = client.expected_findings(saved)
      if imported is some(ids) { expected += client.expected_for_list(ids) }
      expect findings_in(report) == expected
      expect report.json_at("undone") == client.expected_undone(job, sent is not none)

      if report.text_at("grade.verdict") != "passed" { continue }
      for reference in job.create {
        expect saved.count(at => calls[at].reference == reference) == 1
      }

      if job.imports {
        kept = imported.map(ids => ids.filter(id => id <= existing_records).sorted())
        expect kept == ids_from(1, existing_records)
      }
    }
  })
}

// ## Every route

fn define_endpoint() {
  lead = admin()
  _ = lead.post("/endpoints", `{"name":"orders","contract":{"page_size":1}}`)
  _ = attach(lead, on_calls([9], pause(:create, seconds: 30)))
}

fn with_endpoint(scene: fn()) {
  with_server(() => {
    define_endpoint()
    scene()
  })
}

// To the library's tests, each developer is a customer, and leads are staff who serve them all.
fn set_up_customer(name: Str) -> Customer {
  password = "{name} password"
  change = json.object().put("old_password", password).put("new_password", password).finish()
  _ = hire(name, "developer").put("/password", change)

  (developer, lead) = (enter("/login", name), admin())
  (open, done) = (begin(developer), begin(developer))
  for run in [open, done] {
    _ = (run.create("{name}-1", "{name}-key"), run.create("{name}-1"), run.list(), run.wait(5))
  }

  _ = done.finish()

  // The library repeats this request, so it's for a fault that can be attached more than once.
  _ = attach(lead, by_chance(50, repeat_records(2)))
  spare = enter("/login", name)
  Customer {
    people: [developer],
    staff: [lead],
    staff_only: [
      "/people/*", "/endpoints/:name/contract", "/endpoints/:name/faults/*",
      "/endpoints/:name/results",
    ],
    leavers: [(spare, spare.new_request("POST", "/logout", ""))],
  }
}

test "each route keeps developers apart" with scenarios {
  set_time_limit(5m)
  access_test.run(with_endpoint, set_up_customer, [
    :shared("/endpoints"),
    :shared("/endpoints/:name"),
  ])
}

// The search fails on any 500, even from a fault that it attached itself. So it's sent those
// as 502. They have a call's number, which a real failure never does.
data ScriptedAs502 {}

ScriptedAs502 is http.Order<Text> {
  fn answer(self, edit arrived: http.Arrived<Text>, steps: http.OrderSteps<Text>) -> http.Response {
    reply = http.UsualOrder {}.answer(edit arrived, steps)
    is_scripted = reply.status == 500 and reply.get_header("x-call") is not none
    if is_scripted { http.empty(502) } else { reply }
  }
}

fn main_to_search() -> u8 { exit_code_of(() => serve(ScriptedAs502 {})) }

fn with_endpoint_to_search(scene: fn()) {
  scenarios.run(main_to_search, settings: admin_settings, () => {
    define_endpoint()
    scene()
  })
}

test "the search isn't sent a scripted failure as a 500" with scenarios {
  with_endpoint_to_search(() => {
    _ = attach(admin(), list_is_down)
    run = begin(admin())
    expect run.list().status() == 502 and run.create("A").status() == 201
  })
}

test "no sequence of requests breaks a rule" (seed: request_search.Seed) with scenarios {
  request_search.run(with_endpoint_to_search, seed, set_up_customer)
}

fn with_job_endpoint(scene: fn()) {
  with_server(() => {
    define(admin(), "orders", usual_job)
    scene()
  })
}

// There's no lead here, since one could script a 500, which the search would take for a real one.
fn set_up_importer(name: Str) -> Customer {
  developer = hire(name, "developer")
  (open, done) = (begin(developer), begin(developer))
  for run in [open, done] {
    run.sync()
    _ = (run.create("A", "a"), run.wait(5))
  }

  _ = done.hand_in([1, 1, 26])
  spare = enter("/login", name)
  Customer { people: [developer], leavers: [(spare, spare.new_request("POST", "/logout", ""))] }
}

test "no sequence of requests for a job breaks a rule" (seed: request_search.Seed) with scenarios {
  request_search.run(with_job_endpoint, seed, set_up_importer, except: [
    "POST /endpoints",
    "PUT /endpoints/:name/contract",
    "POST /endpoints/:name/faults",
    "DELETE /endpoints/:name/faults/:id",
    "PUT /people/:name/role",
    "PUT /password",
  ])
}
