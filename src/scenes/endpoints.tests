// Defining endpoints, and their contracts and versions.
import server/scenarios { anonymous, kill, start }
import ../helpers/people { admin, enter, give_role, hire }
import ../helpers/runs { begin }
import ../main { with_server }

with scenarios

test "an endpoint is defined once, and survives a crash" {
  with_server(() => {
    lead = admin()
    defined = lead.post("/endpoints", `{"name":"orders","contract":{"page_size":3}}`)
    expect defined.status() == 201 and defined.int_at("version") == 1
    expect defined.int_at("contract.page_size") == 3 and defined.int_at("contract.tries") == 5

    kill()
    start([])
    expect lead.post("/endpoints", `{"name":"orders"}`).status() == 409
  })
}

// Other tests write their contracts with the server's own type, so they'd miss a changed name.
test "a contract is read and shown as README.md spells it, with its defaults" {
  with_server(() => {
    lead = admin()
    expect lead.post("/endpoints", `{"name":"orders","contract":{}}`).json_at("contract")
      == `{"description":"","reference_field":"reference","page_size":10,"existing_records":0,`
        + `"tries":5,"retry_wait_ms":0}`

    full = `{"description":"Sales","reference_field":"order","page_size":2,"existing_records":4,`
      + `"tries":3,"retry_wait_ms":5000,"job":{"create":["A","B"],"import":true}}`
    expect lead.put("/endpoints/orders/contract", full).json_at("contract") == full
  })
}

test "an endpoint that makes no sense is refused" {
  with_server(() => {
    lead = admin()
    for body in [`{"name":""}`, `{"name":"a/b"}`, `{"name":"a","contract":{"page_size":0}}`] {
      expect lead.post("/endpoints", body).status() == 400
    }
  })
}

test "a stranger or a visitor can't define an endpoint" {
  with_server(() => {
    expect anonymous().post("/endpoints", `{"name":"orders"}`).status() == 401
    expect enter("/join", "eve").post("/endpoints", `{"name":"orders"}`).status() == 403
  })
}

test "an edit makes a new version, and the old one stays" {
  with_server(() => {
    (lead, ann) = (admin(), hire("ann", "developer"))
    _ = lead.post("/endpoints", `{"name":"orders"}`)
    expect ann.put("/endpoints/orders/contract", `{"tries":2}`).status() == 403
    expect lead.put("/endpoints/orders/contract", `{"tries":2}`).int_at("version") == 2
    expect lead.put("/endpoints/other/contract", `{"tries":2}`).status() == 404

    expect ann.get("/endpoints/orders").int_at("contract.tries") == 2
    expect ann.get("/endpoints/orders?version=1").int_at("contract.tries") == 5
    expect ann.get("/endpoints/orders?version=3").status() == 404
  })
}

test "developers can list the endpoints, and visitors can't" {
  with_server(() => {
    (lead, ann) = (admin(), hire("ann", "developer"))
    for body in [`{"name":"orders"}`, `{"name":"invoices"}`] { _ = lead.post("/endpoints", body) }

    first = ann.get("/endpoints?limit=1")
    expect first.text_at("endpoints.0.name") == "invoices"
    second = ann.get("/endpoints?limit=1&cursor={first.text_at("next")}")
    expect second.text_at("endpoints.0.name") == "orders" and second.json_at("next") == "null"

    expect give_role(lead, "ann", "visitor") == 204
    expect ann.get("/endpoints").status() == 403 and ann.get("/endpoints/orders").status() == 403
  })
}

test "an edit's key gets its first reply, whatever a start does with the same key" {
  with_server(() => {
    lead = admin().with_header("idempotency-key", "k")
    defined = lead.post("/endpoints", `{"name":"orders"}`)
    expect lead.delete(begin(lead).path).status() == 204
    expect lead.post("/endpoints", `{"name":"orders"}`).body == defined.body
    expect lead.put("/endpoints/orders/contract", "\{}").text_at("error") == "key_reused"
  })
}
