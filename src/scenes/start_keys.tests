// Starting a session under a request key.
import tasks
import server/scenarios { kill, start }
import ../contract { Contract }
import ../helpers/orders { set_up, three_pages }
import ../helpers/people { admin, hire }
import ../helpers/runs { begin, is_over_quota, run_of, start_under }
import ../main { with_server }

with scenarios

test "a start's key is its developer's, and gives the first reply until the session is deleted" {
  with_server(() => {
    ana = set_up(three_pages)
    first = start_under(ana, "s1")
    run = run_of(ana, first)
    expect first.int_at("clock_ms") == 0 and run.wait(1_000).status() == 200
    expect admin().put("/endpoints/orders/contract", `{"tries":2}`).status() == 200
    kill()
    start([])
    expect start_under(ana, "s1").body == first.body

    for _ in 1..200 { _ = begin(ana) }
    expect is_over_quota(start_under(ana, "s2"))
    repeat = start_under(ana, "s1")
    expect repeat.status() == 201 and repeat.body == first.body
    expect repeat.header("x-already-done") == "1"
    other = start_under(ana, "s1", `{"endpoint":"orders","seed":7}`)
    expect other.status() == 409 and other.text_at("error") == "key_reused"
    expect other.header("x-key-conflict") == "key_reused"
    expect start_under(hire("beto", "developer"), "s1").text_at("id") != first.text_at("id")

    expect ana.delete(run.path).status() == 204
    fresh = start_under(ana, "s1")
    expect fresh.status() == 201 and fresh.text_at("id") != first.text_at("id")
  })
}

test "a start's key outlasts a day, and its session's finish" {
  with_server(() => {
    ana = set_up(Contract {})
    first = start_under(ana, "s1")
    run = run_of(ana, first)
    expect run.create("A", "s1").status() == 201 and run.finish().status() == 200
    scenarios.wait(72h)
    expect start_under(ana, "s1").body == first.body
  })
}

test "a start's key may be long, but not empty, and a refused start doesn't take it" {
  with_server(() => {
    ana = set_up(Contract {})
    for key in ["k", "K", `"k"`, "año", "k".repeat(20_000), "k".repeat(20_001)] {
      expect start_under(ana, key, `{"endpoint":"missing"}`).status() == 404
      first = start_under(ana, key)
      expect first.status() == 201 and start_under(ana, key).body == first.body
      expect start_under(ana, key, `{"endpoint":"missing"}`).text_at("error") == "key_reused"
    }

    // A header loses its spaces on the way, so the first of these arrives empty.
    for key in [" ", `""`] {
      refusal = start_under(ana, key)
      expect refusal.status() == 400 and refusal.text_at("error") == "odd_key"
    }

    expect ana.get("/sessions").int_at("sessions.size") == 6
  })
}

test "starts that race under one key make one session" {
  with_server(() => {
    ana = set_up(Contract {})
    replies = simulate(only: [], () => tasks.map_index(3, _ => start_under(ana, "s1")))
    expect replies.all(reply => reply.status() == 201 and reply.body == replies[0].body)
    expect ana.get("/sessions").int_at("sessions.size") == 1
  })
}

test "whatever really fails, a start that's repeated under its key makes one session" {
  with_server(() => {
    ana = set_up(Contract {})
    first = simulate(() => start_under(ana, "s1"))
    repeat = start_under(ana, "s1")
    expect repeat.status() == 201 and ana.get("/sessions").int_at("sessions.size") == 1
    if first.end is :status(201) { expect repeat.body == first.body }
  })
}
