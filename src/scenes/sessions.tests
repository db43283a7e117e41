// A session's clock and version, and listing and deleting sessions.
import server/scenarios { Reply, start }
import ../contract { Contract }
import ../helpers/orders { set_up, three_pages }
import ../helpers/people { admin }
import ../helpers/runs { begin, run_of }
import ../helpers/sample_faults { first_save_is_hidden }
import ../main { with_server }

with scenarios

test "a session's clock moves only when its client waits" {
  with_server(() => {
    ann = set_up(Contract {})
    (run, other) = (begin(ann), begin(ann))
    expect run.wait(1_500).int_at("clock_ms") == 1_500 and run.wait(1).int_at("clock_ms") == 1_501
    expect run.wait(-1).status() == 400

    scenarios.wait(1h)
    expect ann.get(run.path).int_at("clock_ms") == 1_501
    expect ann.get(other.path).int_at("clock_ms") == 0
  })
}

test "a wait may be from nothing to 30 days" {
  with_server(() => {
    run = begin(set_up(three_pages))
    shortest = run.wait(0)
    expect shortest.status() == 200 and shortest.int_at("clock_ms") == 0
    expect run.wait(2_592_000_001).status() == 400
    longest = run.wait(2_592_000_000)
    expect longest.status() == 200 and longest.int_at("clock_ms") == 2_592_000_000
    expect run.create("A").header("x-clock-ms") == "2592000000"
  })
}

test "a session stays on the version that it began with" {
  with_server(() => {
    ann = set_up(Contract { tries: 2 })
    run = begin(ann, seed: none)
    _ = admin().put("/endpoints/orders/contract", `{"tries":3}`)
    expect ann.get(run.path).int_at("contract.tries") == 2
    expect ann.get(begin(ann).path).int_at("contract.tries") == 3
    expect ann.post("/sessions", `{"endpoint":"orders","version":1}`).int_at("contract.tries") == 2
    expect ann.post("/sessions", `{"endpoint":"orders","version":3}`).status() == 404
  })
}

fn seeds_on(page: Reply) -> List<Int> {
  List.filled_by(page.int_at("sessions.size"), at => page.int_at("sessions.{at}.seed"))
}

test "sessions are listed newest first, a page at a time, and a bad cursor gets the first page" {
  with_server(() => {
    ann = set_up(three_pages)
    for seed in 1..=3 { _ = begin(ann, seed) }
    first = ann.get("/sessions?limit=2")
    second = ann.get("/sessions?limit=2&cursor={first.text_at("next")}")
    expect seeds_on(first) == [3, 2] and seeds_on(second) == [1]
    expect second.json_at("next") == "null"
    expect seeds_on(ann.get("/sessions?limit=2&cursor=nonsense")) == [3, 2]

    expect ann.get("/sessions?limit=200").status() == 200
    for limit in [0, 201] { expect ann.get("/sessions?limit={limit}").status() == 400 }
  })
}

// ## What sessions leave behind

type SessionKey = one | other | no_key
type SessionRequest = start | start_seeded | create | list | wait | finish | delete
type SessionRequests = List<(SessionRequest, SessionKey)> where it.size <= 20

// This looks at every table on the disk, including the library's.
test "whatever is done with sessions, deleting them leaves the store as it was" (
  requests: SessionRequests,
) {
  with_server(() => {
    ana = set_up(three_pages, [first_save_is_hidden])
    before = scenarios.stored_rows()
    var run = begin(ana)
    for (request, key) in requests {
      run.client = if key is :no_key { ana } else { ana.with_header("idempotency-key", key.name) }
      reply = match request {
        :start => run.client.post("/sessions", `{"endpoint":"orders"}`)
        :start_seeded => run.client.post("/sessions", `{"endpoint":"orders","seed":7}`)
        :create => run.create("A")
        :list => run.list()
        :wait => run.wait(1)
        :finish => run.finish()
        :delete => run.client.delete(run.path)
      }

      if request is :start | :start_seeded and reply.status() == 201 { run = run_of(ana, reply) }
    }

    left = ana.get("/sessions")
    for at in 0..left.int_at("sessions.size") {
      expect ana.delete("/sessions/{left.text_at("sessions.{at}.id")}").status() == 204
    }

    // The library's one row for the last id that it gave out is all that changes.
    after = scenarios.stored_rows()
    expect after.filter(row => not before.has(row)).map(row => row.table) == ["kit_last_id"]
    expect after.size == before.size
  })
}
