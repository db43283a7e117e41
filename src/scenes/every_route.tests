// The library's tests, which make up requests for every route.
import json
import server/access_test { Customer }
import server/request_search
import server/scenarios
import ../contract { Contract }
import ../helpers/orders { attach, define }
import ../helpers/people { admin, enter, hire }
import ../helpers/runs { begin }
import ../helpers/sample_faults {
  NewFault, by_chance, create_failure, hidden_save, list_failure, list_is_down, on_calls, pause,
  repeat_records, short_page,
}
import ../helpers/sample_jobs { usual_job }
import ../main { with_server, with_server_to_search }

with scenarios

fn define_endpoint() {
  define(admin(), "orders", Contract { page_size: 1 }, [
    on_calls([9], pause(:create, seconds: 30)),
    by_chance(50, repeat_records(2)),
  ])
}

fn with_endpoint(scene: fn()) {
  with_server(() => {
    define_endpoint()
    scene()
  })
}

// The faults that the library makes up get in each other's way, so it needs these to copy.
const every_kind_of_fault: List<NewFault> = [
  by_chance(50, repeat_records(2)),
  by_chance(50, short_page(1)),
  by_chance(50, create_failure),
  by_chance(50, list_failure),
  by_chance(50, hidden_save),
  by_chance(50, pause(:create, seconds: 30, silent: true)),
  on_calls([1, 2], pause(:list, seconds: 30)),
]

// To the library's tests, each developer is a customer, and leads are staff who serve them all.
fn set_up_customer(name: Str) -> Customer {
  password = "{name} password"
  change = json.object().put("old_password", password).put("new_password", password).finish()
  _ = hire(name, "developer").put("/password", change)

  (developer, lead) = (enter("/login", name), admin())
  (open, done) = (begin(developer), begin(developer))
  for run in [open, done] {
    _ = (run.create("{name}-1", "{name}-key"), run.create("{name}-1"), run.list(), run.wait(5))
  }

  _ = done.finish()

  // The next customer's sessions get another version, by which the library tells them apart.
  _ = lead.put("/endpoints/orders/contract", json.encode(Contract { page_size: 1 }))

  // These go on a new endpoint, since the library may already have used up the room on "orders".
  define(lead, "faulty-{name}", Contract {}, every_kind_of_fault)

  spare = enter("/login", name)
  Customer {
    people: [developer],
    staff: [lead],
    staff_only: [
      "/people/*", "/endpoints/:name/contract", "/endpoints/:name/faults/*",
      "/endpoints/:name/results",
    ],
    leavers: [(spare, spare.new_request("POST", "/logout", ""))],
  }
}

test "each route keeps developers apart" {
  set_time_limit(5m)
  access_test.run(with_endpoint, set_up_customer, [
    :shared("/endpoints"),
    :shared("/endpoints/:name"),
  ])
}

fn with_endpoint_to_search(scene: fn()) {
  with_server_to_search(() => {
    define_endpoint()
    scene()
  })
}

test "the search isn't sent a scripted failure as a 500" {
  with_endpoint_to_search(() => {
    _ = attach(admin(), list_is_down)
    run = begin(admin())
    expect run.list().status() == 502 and run.create("A").status() == 201
  })
}

test "no sequence of requests breaks a rule" (seed: request_search.Seed) {
  request_search.run(with_endpoint_to_search, seed, set_up_customer)
}

fn with_job_endpoint(scene: fn()) {
  with_server(() => {
    define(admin(), "orders", usual_job)
    scene()
  })
}

// There's no lead here, since one could script a 500, which the search would take for a real one.
fn set_up_importer(name: Str) -> Customer {
  developer = hire(name, "developer")
  (open, done) = (begin(developer), begin(developer))
  for run in [open, done] {
    run.sync()
    _ = (run.create("A", "a"), run.wait(5))
  }

  _ = done.hand_in([1, 1, 26])
  spare = enter("/login", name)
  Customer { people: [developer], leavers: [(spare, spare.new_request("POST", "/logout", ""))] }
}

test "no sequence of requests for a job breaks a rule" (seed: request_search.Seed) {
  request_search.run(with_job_endpoint, seed, set_up_importer, except: [
    "POST /endpoints",
    "PUT /endpoints/:name/contract",
    "POST /endpoints/:name/faults",
    "DELETE /endpoints/:name/faults/:id",
    "PUT /people/:name/role",
    "PUT /password",
  ])
}
