// When a create is blamed as a duplicate.
import server/scenarios
import ../helpers/orders { set_up, three_pages }
import ../helpers/runs { begin, findings_in }
import ../helpers/sample_faults { hidden_save, list_failure, on_calls }
import ../main { with_server }

with scenarios

test "each extra record is blamed, and the score stops at 0" {
  with_server(() => {
    run = begin(set_up(three_pages))
    for _ in 0..6 { expect run.create("A").status() == 201 }
    report = run.finish()
    expect report.json_at("grade") == `{"verdict":"failed","score":0,"calls":6,"faults_met":0}`
    expect findings_in(report) == [2, 3, 4, 5, 6].map(again => "duplicate_creation [1,{again}]")
  })
}

// ## Records that a session began with

test "a client is blamed for creating the existing records that it has read" {
  with_server(() => {
    run = begin(set_up(three_pages, [on_calls([1], list_failure)]))
    for _ in 0..2 { run.sync() }
    for id in [1, 25, 25, 26] { expect run.create("existing-{id}").status() == 201 }

    report = run.finish()
    expect report.json_at("grade") == `{"verdict":"failed","score":25,"calls":8,"faults_met":1}`
    expect findings_in(report)
      == ["duplicate_creation [2,5]", "duplicate_creation [4,6]", "duplicate_creation [6,7]"]
    expect report.text_at("findings.0.message")
      == "Call 5 made another record for 'existing-1', which call 2 had shown in the list."
  })
}

test "a hidden save of an existing record is blamed, but no save before a page showed it" {
  with_server(() => {
    run = begin(set_up(three_pages, [on_calls([2], hidden_save)]))
    cursor = run.list().text_at("next")
    expect run.create("existing-11", "k11").status() == 201
    for status in [500, 201] { expect run.create("existing-10", "k10").status() == status }
    expect run.list(run.list(cursor).text_at("next")).json_at("next") == "null"
    expect run.create("existing-11", "k11").status() == 201

    report = run.finish()
    expect report.json_at("grade") == `{"verdict":"failed","score":75,"calls":7,"faults_met":1}`
    expect findings_in(report) == ["duplicate_creation [1,3]"]
  })
}
