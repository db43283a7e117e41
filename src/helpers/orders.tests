// Sets up the endpoint that scenes practice on, which is named "orders".
import json
import server/scenarios { Reply, TestClient }
import ../contract { Contract }
import ./people { admin, hire }
import ./sample_faults { NewFault }

// Pages have 10 records, and a client has five tries.
pub const three_pages = Contract { existing_records: 25 }

// Defines the endpoint "orders", and returns a developer who can practice on it.
pub fn set_up(contract: Contract, attached: [NewFault] = []) -> TestClient {
  define(admin(), "orders", contract, attached)
  hire("ann", "developer")
}

pub fn define(lead: TestClient, name: Str, contract: Contract, attached: [NewFault] = []) {
  body = json.object().put("name", name).put("contract", contract).finish()
  expect lead.post("/endpoints", body).status() == 201
  for fault in attached { expect attach(lead, fault, endpoint: name).status() == 201 }
}

pub fn attach(lead: TestClient, fault: NewFault, endpoint: Str = "orders") -> Reply {
  attach_json(lead, json.encode(fault), endpoint)
}

pub fn attach_json(lead: TestClient, body: Str, endpoint: Str = "orders") -> Reply {
  lead.post("/endpoints/{endpoint}/faults", body)
}
