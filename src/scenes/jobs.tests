// A job is passed only if it was done.
import json
import server/scenarios
import ../contract { Contract }
import ../helpers/orders { set_up }
import ../helpers/people { admin }
import ../helpers/runs { begin, ids_from, outcome_in }
import ../helpers/sample_jobs { usual_calls, usual_faults, usual_job }
import ../main { with_server }

with scenarios

// ## Setting a job

// These write JSON, since a `Job` can't hold one that makes no sense.
fn contract_with(job: Str) -> Text { `{"existing_records":25,"job":` + job + "}" }

fn job_to_create(references: [Text]) -> Text { `{"create":` + json.encode(references) + "}" }

test "a job that makes no sense is refused, and makes no version" {
  with_server(() => {
    (ann, lead) = (set_up(usual_job), admin())
    refused: List<Text> = [
      "\{}",
      `{"create":[],"import":false}`,
      `{"create":["A","A"]}`,
      `{"create":[""]}`,
      `{"create":["existing-1"]}`,
      `{"create":["existing-25"]}`,
      job_to_create(["ñ".repeat(100) + "x"]),
      job_to_create(List.filled_by(101, index => "A-{index}")),
    ]
    for job in refused {
      contract = contract_with(job)
      expect lead.put("/endpoints/orders/contract", contract).status() == 400
      expect lead.post("/endpoints", `{"name":"new","contract":` + contract + "}").status() == 400
    }

    expect ann.get("/endpoints/orders").int_at("version") == 1
    expect ann.get("/endpoints/new").status() == 404
  })
}

test "a job is published and versioned with its contract" {
  with_server(() => {
    (ann, lead) = (set_up(usual_job, usual_faults), admin())
    run = begin(ann)
    accepted: List<Text> = [
      job_to_create(List.filled_by(100, index => index.zero_pad(200))),
      `{"create":["existing-0","existing-01","existing-+1","Existing-1"]}`,
      `{"import":true}`,
      `{"create":["existing-26"]}`,
    ]
    for job in accepted {
      expect lead.put("/endpoints/orders/contract", contract_with(job)).status() == 200
    }

    expect ann.get("/endpoints/orders").json_at("contract.job")
      == `{"create":["existing-26"],"import":false}`
    expect ann.get(run.path).json_at("contract.job") == `{"create":["A","B"],"import":true}`
    expect outcome_in(usual_calls(run).hand_in(ids_from(1, 25))) == ("passed", 100, [])
  })
}

test "a contract with no job doesn't mention one" {
  with_server(() => {
    run = begin(set_up(Contract {}))
    for path in ["/endpoints", "/endpoints/orders", "/sessions", run.path] {
      shown = run.client.get(path)
      expect shown.contains("retry_wait_ms") and not shown.contains(`"job"`)
    }
  })
}
