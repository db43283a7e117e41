// A developer's limits on sessions and on calls.
import server/scenarios { TestClient, kill, start }
import ../contract { Contract, Job }
import ../helpers/orders { define, set_up }
import ../helpers/people { admin, hire }
import ../helpers/runs { Run, begin, findings_in, is_over_quota, run_of, start_under }
import ../helpers/sample_faults { first_create_fails }
import ../main { with_server }

with scenarios

test "a developer has at most 200 sessions, and can delete one to make room" {
  with_server(() => {
    ann = set_up(Contract {})
    runs = List.filled_by(200, _ => begin(ann))
    expect ann.post("/sessions", `{"endpoint":"orders"}`).status() == 409
    expect ann.delete(runs[0].path).status() == 204 and ann.get(runs[0].path).status() == 404
    expect ann.post("/sessions", `{"endpoint":"orders"}`).status() == 201
  })
}

// Makes this many calls, in sessions that are full except for the last.
fn use_calls(developer: TestClient, count: Int) -> List<Run> {
  var runs = List<Run>()
  for made in 0..count {
    if made % 2_000 == 0 { runs.push(begin(developer)) }
    expect runs[runs.size - 1].list().status() == 200
  }

  runs
}

test "a developer's sessions hold 20,000 calls, and one that's refused a call takes no more" {
  set_time_limit(5m)
  with_server(() => {
    ana = set_up(Contract {}, [first_create_fails])
    others = use_calls(ana, 19_999)
    _ = others[0].finish()
    started = start_under(ana, "s1")
    run = run_of(ana, started)
    define(admin(), "nightly", Contract { job: Job { imports: true } })
    (idle, stopped) = (begin(ana, endpoint: "nightly"), begin(ana, endpoint: "nightly"))
    expect run.create("A", "k").status() == 500
    expect is_over_quota(run.create("A", "k"))
    expect is_over_quota(ana.post("/sessions", `{"endpoint":"orders"}`))
    expect begin(hire("beto", "developer")).list().status() == 200

    // Whatever adds no call still works.
    expect start_under(ana, "s1").body == started.body
    expect run.wait(1).status() == 200 and others[1].finish().status() == 200
    expect run.history().int_at("calls.size") == 1
    expect others[0].list().text_at("error") == "finished"
    expect idle.hand_in([]).text_at("grade.verdict") == "incomplete"
    expect is_over_quota(stopped.list())
    expect stopped.hand_in([]).text_at("grade.verdict") == "out_of_calls"

    expect ana.delete(others[0].path).status() == 204
    kill()
    start([])
    expect is_over_quota(run.create("A", "k")) and is_over_quota(run.list())
    report = run.finish()
    expect report.json_at("grade")
      == `{"verdict":"out_of_calls","score":null,"calls":1,"faults_met":1}`
    expect findings_in(report) == []
    expect begin(ana).create("A", "k").status() == 500

    // A session that wasn't refused a call goes on.
    expect others[9].create("B").status() == 500
  })
}
