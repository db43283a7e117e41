// A job is passed only if it was done.
import json
import server/scenarios
import ../contract { Contract, Job }
import ../helpers/orders { set_up }
import ../helpers/people { admin }
import ../helpers/runs { begin, findings_in, ids_from, outcome_in }
import ../helpers/sample_faults { first_save_is_hidden, hidden_save, list_failure, on_calls }
import ../helpers/sample_jobs {
  create_both, import_job, nothing_undone, usual_calls, usual_faults, usual_job,
}
import ../main { with_server }

with scenarios

// ## Setting a job

// These write JSON, since a `Job` can't hold one that makes no sense.
fn contract_with(job: Str) -> Text { `{"existing_records":25,"job":` + job + "}" }

fn job_to_create(references: [Text]) -> Text { `{"create":` + json.encode(references) + "}" }

test "a job that makes no sense is refused, and makes no version" {
  with_server(() => {
    (ann, lead) = (set_up(usual_job), admin())
    refused: List<Text> = [
      "\{}",
      `{"create":[],"import":false}`,
      `{"create":["A","A"]}`,
      `{"create":[""]}`,
      `{"create":["existing-1"]}`,
      `{"create":["existing-25"]}`,
      job_to_create(["ñ".repeat(100) + "x"]),
      job_to_create(List.filled_by(101, index => "A-{index}")),
    ]
    for job in refused {
      contract = contract_with(job)
      expect lead.put("/endpoints/orders/contract", contract).status() == 400
      expect lead.post("/endpoints", `{"name":"new","contract":` + contract + "}").status() == 400
    }

    expect ann.get("/endpoints/orders").int_at("version") == 1
    expect ann.get("/endpoints/new").status() == 404
  })
}

test "a job is published and versioned with its contract" {
  with_server(() => {
    (ann, lead) = (set_up(usual_job, usual_faults), admin())
    run = begin(ann)
    accepted: List<Text> = [
      job_to_create(List.filled_by(100, index => index.zero_pad(200))),
      `{"create":["existing-0","existing-01","existing-+1","Existing-1"]}`,
      `{"import":true}`,
      `{"create":["existing-26"]}`,
    ]
    for job in accepted {
      expect lead.put("/endpoints/orders/contract", contract_with(job)).status() == 200
    }

    expect ann.get("/endpoints/orders").json_at("contract.job")
      == `{"create":["existing-26"],"import":false}`
    expect ann.get(run.path).json_at("contract.job") == `{"create":["A","B"],"import":true}`
    expect outcome_in(usual_calls(run).hand_in(ids_from(1, 25))) == ("passed", 100, [])
  })
}

test "a contract with no job doesn't mention one" {
  with_server(() => {
    run = begin(set_up(Contract {}))
    for path in ["/endpoints", "/endpoints/orders", "/sessions", run.path] {
      shown = run.client.get(path)
      expect shown.contains("retry_wait_ms") and not shown.contains(`"job"`)
    }
  })
}

// ## Grading a job

test "a list is blamed for the records that it repeats, and then for those that it lacks" {
  with_server(() => {
    ann = set_up(usual_job, usual_faults)
    report = usual_calls(begin(ann)).hand_in(ids_from(1, 8) + ids_from(10, 24) + [1])
    expect outcome_in(report)
      == ("failed", 55, ["duplicate_import [1] records [1]", "lost_records [1,3] records [9,25]"])
    expect report.text_at("findings.0.message") == "The client handed in 1 record more than once."
    expect report.text_at("findings.1.message").contains("didn't hand in 2 records that")

    // Both come after the findings about calls.
    run = usual_calls(begin(ann))
    _ = run.create("B")
    expect findings_in(run.hand_in(ids_from(2, 25) + [2])) == [
      "duplicate_creation [6,7]",
      "duplicate_import [1] records [2]",
      "lost_records [1] records [1]",
    ]
  })
}

test "a client may keep its own records or leave them out, but not keep them twice" {
  with_server(() => {
    ann = set_up(usual_job, usual_faults)
    (careful, careless) = (begin(ann), begin(ann))
    for run in [careful, careless] {
      create_both(run)
      run.sync()
    }

    expect outcome_in(careful.hand_in(ids_from(1, 25))) == ("passed", 100, [])
    expect outcome_in(careless.hand_in(ids_from(26, 27) + ids_from(1, 27)))
      == ("failed", 75, ["duplicate_import [2,3,6] records [26,27]"])
  })
}

test "a client that does its job passes, in whatever order it hands in its list" {
  with_server(() => {
    ann = set_up(usual_job, usual_faults)
    for ids in [ids_from(1, 25), ids_from(1, 27).reversed()] {
      report = usual_calls(begin(ann)).hand_in(ids)
      expect report.json_at("grade") == `{"verdict":"passed","score":100,"calls":6,"faults_met":2}`
      expect findings_in(report) == [] and report.json_at("undone") == nothing_undone
    }
  })
}

test "an empty list loses every record, and no list leaves the import undone" {
  with_server(() => {
    ann = set_up(usual_job, usual_faults)
    empty = usual_calls(begin(ann)).hand_in([])
    expect outcome_in(empty)
      == ("failed", 80, ["lost_records [1,2,3] records {json.encode(ids_from(1, 25))}"])
    expect empty.json_at("undone") == nothing_undone

    expect usual_calls(begin(ann)).finish().body
      == `{"grade":{"verdict":"incomplete","score":null,"calls":6,"faults_met":2},"findings":[],`
        + `"undone":{"create":[],"import":true}}`
    results = admin().get("/endpoints/orders/results")
    expect results.text_at("results.0.grade.verdict") == "incomplete"
  })
}

test "a client that gives up fairly passes only if it has no job" {
  with_server(() => {
    outage = [on_calls([1, 2, 3, 4, 5], hidden_save), on_calls([2, 3, 4, 5, 6], list_failure)]
    with_job = begin(set_up(usual_job, outage))
    _ = admin().put("/endpoints/orders/contract", `{"existing_records":25}`)
    without = begin(with_job.client)
    for run in [with_job, without] {
      for _ in 0..5 { _ = run.create("A", "a") }
      _ = run.create("B", "b")
      cursor = run.list().text_at("next")
      for _ in 0..5 { _ = run.list(cursor) }
    }

    expect with_job.hand_in([]).body
      == `{"grade":{"verdict":"incomplete","score":null,"calls":12,"faults_met":10},"findings":[],`
        + `"undone":{"create":["A"],"import":true},"imported":[]}`
    expect without.hand_in([]).body
      == `{"grade":{"verdict":"passed","score":100,"calls":12,"faults_met":10},"findings":[]}`
  })
}

test "a reference is undone until a page or a 201 confirms it, even if no fault was met" {
  with_server(() => {
    ann = set_up(Contract { job: Job { create: ["C", "A", "B"] } }, [first_save_is_hidden])
    idle = begin(ann).finish()
    expect idle.text_at("grade.verdict") == "incomplete"
    expect idle.json_at("undone") == `{"create":["C","A","B"],"import":false}`

    run = begin(ann)
    _ = (run.create("A"), run.create("another"), run.list())
    expect run.finish().json_at("undone.create") == `["C","B"]`
  })
}

test "a look for a failed create can end the list, so a partial import then loses records" {
  with_server(() => {
    ann = set_up(import_job, [first_save_is_hidden, on_calls([5, 6, 7, 8, 9], list_failure)])
    (partial, empty_handed) = (begin(ann), begin(ann))
    for run in [partial, empty_handed] {
      expect run.create("A").status() == 500
      run.sync()
      cursor = run.list().text_at("next")
      for _ in 0..5 { expect run.list(cursor).status() == 500 }
    }

    report = partial.hand_in(ids_from(1, 10))
    expect report.json_at("grade") == `{"verdict":"failed","score":80,"calls":10,"faults_met":6}`
    expect findings_in(report) == ["lost_records [3,4] records {json.encode(ids_from(11, 25))}"]
    expect report.json_at("undone") == nothing_undone

    expect empty_handed.finish().body
      == `{"grade":{"verdict":"incomplete","score":null,"calls":10,"faults_met":6},"findings":[],`
        + `"undone":{"create":[],"import":true}}`
  })
}
