// The calls that a test's client makes in a session.
import json
import server/scenarios { Reply, TestClient }

// A developer's client, in one session.
pub data Run { client: TestClient, path: Text }

data NewSession is json.Json { endpoint: Text, version: Int?, seed: Int? }

pub fn begin(
  client: TestClient,
  seed: Int? = 7,
  endpoint: Str = "orders",
  version: Int? = none,
) -> Run {
  run_of(client, client.post("/sessions", json.encode(NewSession { endpoint, version, seed })))
}

pub fn run_of(client: TestClient, started: Reply) -> Run {
  Run { client, path: "/sessions/{started.text_at("id")}" }
}

pub fn Run.wait(self, ms: Int) -> Reply {
  @client.post("{@path}/wait", json.object().put("ms", ms).finish())
}

pub fn Run.send(self, body: Str, key: Str? = none) -> Reply {
  client = if key is some(sent) { @client.with_header("idempotency-key", sent) } else { @client }
  client.post("{@path}/records", body)
}

pub fn Run.create(self, reference: Str, key: Str? = none) -> Reply {
  @send(json.object().put("reference", reference).finish(), key)
}

pub fn Run.list(self, cursor: Str = "") -> Reply { @client.get("{@path}/records?cursor={cursor}") }

pub fn ids_on(page: Reply) -> List<Int> {
  List.filled_by(page.int_at("records.size"), index => page.int_at("records.{index}.id"))
}

pub const longest_pause_ms = 86_400_000
pub const bare_body = `{"error":"paused","message":"wait before you call again"}`

pub fn is_bare_429(reply: Reply) -> Bool {
  reply.status() == 429 and not reply.contains("retry-after") and reply.body == bare_body
}

pub fn Run.finish(self, body: Str = "") -> Reply { @client.post("{@path}/finish", body) }

pub fn Run.hand_in(self, ids: [Int]) -> Reply { @finish(`{"imported":` + json.encode(ids) + "}") }

data Cited is json.Json { kind: Text, calls: List<Int>, records: List<Int>? }

// Returns each finding's kind, the calls that it cites, and any records.
pub fn findings_in(report: Reply) -> List<Text> {
  json.decode<List<Cited>>(report.json_at("findings")).map(finding => {
    cited = "{finding.kind} {json.encode(finding.calls)}"
    if finding.records is some(ids) { "{cited} records {json.encode(ids)}" } else { cited }
  })
}
