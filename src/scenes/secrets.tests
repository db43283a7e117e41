// Who may see a session, and what its own developer mustn't learn until it's finished.
import server/scenarios { Reply, TestClient, anonymous }
import server/two_worlds
import ../contract { Contract }
import ../helpers/orders { attach, set_up }
import ../helpers/people { admin, hire }
import ../helpers/runs { Run, begin, is_bare_429, run_of }
import ../helpers/sample_faults {
  first_create_fails, first_save_is_hidden, list_is_down, on_calls, pause,
}
import ../main { with_server }

with scenarios

test "nobody else can see or use a session" {
  with_server(() => {
    run = begin(set_up(Contract {}))
    for other in [hire("bo", "developer"), admin()] {
      expect other.get(run.path).status() == 404 and other.delete(run.path).status() == 404
      expect Run { ..run, client: other }.wait(1).status() == 404
      expect other.get("/sessions").int_at("sessions.size") == 0
    }

    expect run.client.get("/sessions").int_at("sessions.size") == 1
  })
}

test "leads see a session once it's finished, and other developers never do" {
  with_server(() => {
    run = begin(set_up(Contract {}, [first_save_is_hidden]))
    (lia, bo) = (hire("lia", "lead"), hire("bo", "developer"))
    paths = [run.path, "{run.path}/calls", "{run.path}/report"]
    _ = run.create("A-1")
    for path in paths {
      expect lia.get(path).status() == 404 and bo.get(path).status() == 404
    }

    expect lia.get("/endpoints/orders/results").int_at("results.size") == 0

    _ = run.finish()
    for path in paths {
      expect lia.get(path).status() == 200 and bo.get(path).status() == 404
    }

    expect lia.delete(run.path).status() == 404
    results = lia.get("/endpoints/orders/results")
    expect results.text_at("results.0.developer") == "ann" and results.int_at("results.0.seed") == 7
    expect results.int_at("results.0.grade.score") == 80
    expect bo.get("/endpoints/orders/results").status() == 403

    _ = run.client.delete(run.path)
    expect lia.get("/endpoints/orders/results").int_at("results.size") == 0
  })
}

// ## The same calls, with a secret and without it

// Returns the reply that started the session, which has its id.
fn practice_a_little(developer: TestClient, then: fn(Run)) -> Reply {
  started = developer.post("/sessions", `{"endpoint":"orders","seed":7}`)
  run = run_of(developer, started)
  _ = (run.create("A-1", "k"), run.create("A-1", "k"), run.list(), run.wait(5))
  then(run)
  started
}

test "nobody else can tell that an unfinished session exists" {
  set_time_limit(120s)
  two_worlds.run(with_server, worlds => {
    ann = set_up(Contract {}, [first_save_is_hidden])
    (bo, lia) = (hire("bo", "developer"), hire("lia", "lead"))
    _ = worlds.secretly(owner: ann, outsiders: [bo, lia], () => practice_a_little(ann, _ => {}))

    // These use the same key and reference as the secret session did.
    _ = practice_a_little(bo, run => _ = run.finish())
  })
}

test "another developer can't tell that a finished session exists" {
  set_time_limit(120s)
  two_worlds.run(with_server, worlds => {
    (ann, bo) = (set_up(Contract {}, [first_save_is_hidden]), hire("bo", "developer"))
    _ = worlds.secretly(
      owner: ann,
      outsiders: [bo, anonymous()],
      () => practice_a_little(ann, run => _ = run.finish()),
    )
    _ = practice_a_little(bo, _ => {})
  })
}

test "a developer can't tell which fault is attached, or whether a failure hid a save" {
  // A page or the next record's id would rightly show the save, and so does finishing.
  telling = ["POST /sessions/:id/records", "POST /sessions/:id/finish"]
  set_time_limit(120s)
  two_worlds.run(with_server, except: telling, worlds => {
    (ann, lead) = (set_up(Contract {}, [list_is_down]), admin())
    _ = worlds.secretly_either(
      owner: lead,
      outsiders: [ann],
      () => attach(lead, first_save_is_hidden),
      () => attach(lead, first_create_fails),
    )
    expect begin(ann).create("A-1", "k").status() == 500
  })
}

test "a developer can't tell how long a silent pause is" {
  set_time_limit(120s)
  two_worlds.run(with_server, except: ["POST /sessions/:id/finish"], worlds => {
    (ann, lead) = (set_up(Contract {}), admin())
    _ = worlds.secretly_either(
      owner: lead,
      outsiders: [ann],
      () => attach(lead, on_calls([1], pause(:create, seconds: 30, silent: true))),
      () => attach(lead, on_calls([1], pause(:create, seconds: 60, silent: true))),
    )
    run = begin(ann)
    expect is_bare_429(run.create("A", "a")) and is_bare_429(run.list())
    for path in ["/sessions", run.path, "{run.path}/calls"] { expect ann.get(path).status() == 200 }

    // The library goes on to try every route, and would take a 429 for a real rate limit.
    _ = run.wait(60_000)
  })
}
