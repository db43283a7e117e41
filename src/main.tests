// These tests run the real server on a simulated network, disk and clock.
import server/scenarios { TestClient, anonymous, as_user, kill, start }

fn with_server(scene: fn()) {
  scenarios.run(main, settings: ["ADMIN_NAME=admin", "ADMIN_PASSWORD=admin password"], scene)
}

fn enter(path: Str, name: Str) -> TestClient {
  as_user(name).with_login(anonymous().post(path, "name={name}&password={name}+password", :form))
}

fn admin() -> TestClient { enter("/login", "admin") }

// ## Endpoints

test "an endpoint is defined once, and survives a crash" with scenarios {
  with_server(() => {
    lead = admin()
    defined = lead.post("/endpoints", `{"name":"orders","contract":{"page_size":3}}`)
    expect defined.status() == 201 and defined.int_at("version") == 1
    expect defined.int_at("contract.page_size") == 3 and defined.int_at("contract.tries") == 5

    kill()
    start([])
    expect lead.post("/endpoints", `{"name":"orders"}`).status() == 409
  })
}

test "an endpoint that makes no sense is refused" with scenarios {
  with_server(() => {
    lead = admin()
    for body in [`{"name":""}`, `{"name":"a/b"}`, `{"name":"a","contract":{"page_size":0}}`] {
      expect lead.post("/endpoints", body).status() == 400
    }
  })
}

test "a stranger or a visitor can't define an endpoint" with scenarios {
  with_server(() => {
    expect anonymous().post("/endpoints", `{"name":"orders"}`).status() == 401
    expect enter("/join", "eve").post("/endpoints", `{"name":"orders"}`).status() == 403
  })
}
