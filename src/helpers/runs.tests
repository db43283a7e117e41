// The calls that a test's client makes in a session, and ways to read their replies.
import json
import server/scenarios { Reply, TestClient }

// A developer's client, in one session.
pub data Run { client: TestClient, path: Text }

data NewSession is json.Json { endpoint: Text, version: Int?, seed: Int? }

pub fn begin(
  client: TestClient,
  seed: Int? = 7,
  endpoint: Str = "orders",
  version: Int? = none,
) -> Run {
  run_of(client, client.post("/sessions", json.encode(NewSession { endpoint, version, seed })))
}

pub fn start_under(client: TestClient, key: Str, body: Str = `{"endpoint":"orders"}`) -> Reply {
  client.with_header("idempotency-key", key).post("/sessions", body)
}

pub fn run_of(client: TestClient, started: Reply) -> Run {
  Run { client, path: "/sessions/{started.text_at("id")}" }
}

// Many HTTP libraries put a request key on every POST, and not just on a create.
pub fn Run.keyed(self, key: Str) -> Run {
  Run { ..self, client: @client.with_header("idempotency-key", key) }
}

// ## Calls

pub fn Run.wait(self, ms: Int) -> Reply {
  @client.post("{@path}/wait", json.object().put("ms", ms).finish())
}

pub fn Run.send(self, body: Str, key: Str? = none) -> Reply {
  client = if key is some(sent) { @client.with_header("idempotency-key", sent) } else { @client }
  client.post("{@path}/records", body)
}

pub fn Run.create(self, reference: Str, key: Str? = none) -> Reply {
  @send(json.object().put("reference", reference).finish(), key)
}

pub fn Run.list(self, cursor: Str = "") -> Reply { @client.get("{@path}/records?cursor={cursor}") }

// Reads from the first page until the end of the list, or its first failure.
pub fn Run.sync(self) {
  var page = @list()
  while page.status() == 200 and page.json_at("next") != "null" {
    page = @list(page.text_at("next"))
  }
}

pub fn ids_on(page: Reply) -> List<Int> {
  List.filled_by(page.int_at("records.size"), index => page.int_at("records.{index}.id"))
}

pub fn ids_from(first: Int, last: Int) -> List<Int> {
  List.filled_by(last - first + 1, index => first + index)
}

// ## Refusals

pub fn is_over_quota(reply: Reply) -> Bool {
  reply.status() == 409
    and reply.text_at("error") == "quota"
    and reply.text_at("message").contains("delete")
}

pub const longest_pause_ms = 86_400_000
pub const bare_body = `{"error":"paused","message":"wait before you call again"}`

pub fn is_bare_429(reply: Reply) -> Bool {
  reply.status() == 429 and not reply.contains("retry-after") and reply.body == bare_body
}

// ## The history

pub data PastCall { reference: Text?, saved: Int?, fault: Int? }
data History is json.Json { calls: List<PastCall> }

pub fn Run.history(self) -> Reply { @client.get("{@path}/calls") }

pub fn calls_in(history: Reply) -> List<PastCall> { json.decode<History>(history.body).calls }

// ## Reports

pub fn Run.finish(self, body: Str = "") -> Reply { @client.post("{@path}/finish", body) }

pub fn Run.hand_in(self, ids: [Int]) -> Reply { @finish(`{"imported":` + json.encode(ids) + "}") }

data Cited is json.Json { kind: Text, calls: List<Int>, records: List<Int>? }

// Returns each finding's kind, the calls that it cites, and any records.
pub fn findings_in(report: Reply) -> List<Text> {
  json.decode<List<Cited>>(report.json_at("findings")).map(finding => {
    cited = "{finding.kind} {json.encode(finding.calls)}"
    if finding.records is some(ids) { "{cited} records {json.encode(ids)}" } else { cited }
  })
}

// Returns the verdict, the score and the findings.
pub fn outcome_in(report: Reply) -> (Text, Int, List<Text>) {
  (report.text_at("grade.verdict"), report.int_at("grade.score"), findings_in(report))
}

// The whole report of a session that passed, and had no job.
pub fn passing_report(calls: Int, faults_met: Int) -> Text {
  grade = json.object()
    .put("verdict", "passed")
    .put("score", 100)
    .put("calls", calls)
    .put("faults_met", faults_met)
    .finish()
  `{"grade":` + grade + `,"findings":[]}`
}
