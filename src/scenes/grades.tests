// Finishing a session, and its report.
import tasks
import server/scenarios { kill, start }
import ../contract { Contract }
import ../helpers/orders { set_up }
import ../helpers/people { admin }
import ../helpers/runs { Run, begin, findings_in, ids_on }
import ../helpers/sample_faults { first_save_is_hidden, on_calls, pause, two_saves_are_hidden }
import ../main { with_server }

with scenarios

test "a careless client gets each kind of finding, with the calls that prove it" {
  with_server(() => {
    third_create_pauses = on_calls([3], pause(:create, seconds: 30))
    contract = Contract { page_size: 2, existing_records: 3 }
    run = begin(set_up(contract, [first_save_is_hidden, third_create_pauses]))
    first_page = run.list()
    for reference in ["A-1", "A-1", "A-2", "A-2"] { _ = run.create(reference) }
    expect run.list(first_page.text_at("next")).status() == 429

    report = run.finish()
    expect findings_in(report) == [
      "duplicate_creation [2,3]",
      "impatient_retry [4,5]",
      "abandoned_work [4,5]",
      "missed_pages [1,6]",
    ]
    expect report.json_at("grade") == `{"verdict":"failed","score":25,"calls":6,"faults_met":2}`
    expect report.text_at("findings.1.message")
      == "Call 5 retried 'A-2' at 0 ms, but after call 4 it had to wait until 30000 ms."
  })
}

test "a client can recover from a hidden save by finding its record in the list" {
  with_server(() => {
    ann = set_up(Contract { page_size: 2, existing_records: 1 }, [first_save_is_hidden])
    (looks, forgets) = (begin(ann), begin(ann))
    for run in [looks, forgets] { _ = (run.create("A-1"), run.create("A-2")) }
    expect ids_on(looks.list()) == [1, 2]
    expect looks.finish().json_at("grade")
      == `{"verdict":"passed","score":100,"calls":3,"faults_met":1}`
    expect findings_in(forgets.finish()) == ["abandoned_work [1]"]
  })
}

test "a client can look for two hidden saves in turn, even if they're on one page" {
  with_server(() => {
    run = begin(set_up(Contract { page_size: 2 }, [two_saves_are_hidden]))
    for reference in ["A-1", "A-2", "A-3"] { _ = run.create(reference) }
    for _ in 0..2 { expect ids_on(run.list()) == [1, 2] }
    expect findings_in(run.finish()) == []
  })
}

test "a session that met no fault hasn't passed" {
  with_server(() => {
    run = begin(set_up(Contract {}))
    _ = run.create("A-1")
    expect run.finish().json_at("grade")
      == `{"verdict":"untested","score":null,"calls":1,"faults_met":0}`
  })
}

test "a finished session takes no more calls, and keeps its report" {
  with_server(() => {
    run = begin(set_up(Contract {}, [first_save_is_hidden]))
    _ = run.create("A-1")
    expect Run { ..run, client: admin() }.finish().status() == 404
    report = run.finish()

    kill()
    start([])
    for reply in [run.create("A-1"), run.list(), run.wait(1)] {
      expect reply.status() == 409 and reply.text_at("error") == "finished"
    }

    expect run.finish().body == report.body and run.client.get(run.path).int_at("grade.score") == 80
    expect run.client.delete(run.path).status() == 204
  })
}

test "a call that races with the finish is either graded or refused" {
  with_server(() => {
    run = begin(set_up(Contract {}))
    replies = simulate(only: [], () => tasks.map_index(2, index => if index == 0 {
      run.create("A-1")
    } else {
      run.finish()
    }))

    expect (replies[0].status(), replies[1].int_at("grade.calls")) is (201, 1) | (409, 0)
  })
}
