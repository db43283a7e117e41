// A client that does anything at all, and a plain model of README.md's grades that goes by the
// replies which that client got. It checks what no claim reaches: that requests and replies mean on
// the wire what the history says that they do.
import json
import server/scenarios { Reply }
import ./contract { Contract, Job }
import ./helpers/runs { Run, ids_on, is_bare_429, longest_pause_ms }

// With so few of each, steps often name the same one.
pub type Reference = a | b | c
pub type ExistingId = Int where 1 <= it <= 4  // A session may begin with fewer.
pub type Key = its_own | shared | no_key
pub type Pause = one_ms | almost_enough | enough

pub type Step =
  | create(Reference, Key)
  | create_existing(ExistingId, Key)
  | first_page
  | next_page
  | older_page  // by the cursor before the latest
  | again
  | wait(Pause)

pub type Steps = List<Step> where it.size <= 30

// A position is a number of records, and `offered_by` is the number of the call that gave a cursor.
data Cursor { text: Text = "", position: Int = 0, offered_by: Int? = none }
type Sent = record(reference: Text, key: Text?) | page(Cursor)

data Logged {
  sent: Sent,
  status: Int,
  at_ms: Int,
  allowed_at_ms: Int = 0,
  is_bare: Bool = false,
  shown: List<(Int, Text)> = [],  // each record's id and reference
  has_more: Bool = false,
}

pub type AnyClient {
  run: Run,
  contract: Contract,
  pub readonly clock_ms: Int = 0,
  cursors: List<Cursor> = [Cursor {}],
  log: List<Logged> = [],
  pub readonly replies: List<Text> = [],
}

pub fn AnyClient.new(take run: Run, take contract: Contract) -> AnyClient {
  AnyClient { run, contract }
}

pub fn AnyClient.take_step(edit self, step: Step) {
  match step {
    :create(reference, key) => @create(reference.name, key)
    :create_existing(id, key) => @create("existing-{id}", key)
    :first_page => @send(:page(Cursor {}))
    :next_page => @send(:page(@cursors[@cursors.size - 1]))
    :older_page => @send(:page(@cursors[max(@cursors.size - 2, 0)]))
    :again => if @log.last() is some(last) { @send(last.sent) }
    :wait(pause) => {
      owed_ms = (@log.last()?.allowed_at_ms else 0) - @clock_ms
      ms = match pause {
        :one_ms => 1
        :almost_enough => max(owed_ms - 1, 0)
        :enough if @log.last()?.is_bare == true => longest_pause_ms
        :enough => max(owed_ms, 0)
      }

      @wait_until(@clock_ms + ms)
    }
  }
}

pub fn AnyClient.wait_until(edit self, clock_ms: Int) {
  expect @run.wait(clock_ms - @clock_ms).int_at("clock_ms") == clock_ms
  @clock_ms = clock_ms
}

fn AnyClient.create(edit self, reference: Str, key: Key) {
  @send(:record(reference, match key {
    :its_own => "key {reference}"
    :shared => "shared"
    :no_key => none
  }))
}

fn AnyClient.send(edit self, sent: Sent) {
  reply = match sent {
    :record(reference, key) => @run.create(reference, key)
    :page(cursor) => @run.list(cursor.text)
  }

  number = @log.size + 1
  expect reply.header("x-call") == "{number}" and reply.header("x-clock-ms") == "{@clock_ms}"
  var call = Logged { sent, status: reply.status(), at_ms: @clock_ms, is_bare: is_bare_429(reply) }
  if call.status >= 500 { call.allowed_at_ms = @clock_ms + @contract.retry_wait_ms }
  if call.status == 429 and not call.is_bare {
    call.allowed_at_ms = reply.int_at("retry_at_ms")
    expect reply.header("retry-after") == "{(call.allowed_at_ms - @clock_ms + 999) / 1_000}"
  }

  if call.status == 201 {
    call.shown = [(reply.int_at("id"), reply.text_at("fields.reference"))]
  }

  if call.status == 200 {
    for index, id in ids_on(reply) {
      call.shown.push((id, reply.text_at("records.{index}.fields.reference")))
    }

    call.has_more = reply.json_at("next") != "null"
    if call.has_more {
      @cursors.push(Cursor {
        text: reply.text_at("next"),
        position: call.reach(),
        offered_by: number,
      })
    }
  }

  @replies.push("{call.status} {reply.body}")
  @log.push(call)
}

// ## The model

fn Logged.work(self) -> Text {
  match @sent {
    :record(reference, _) => reference
    :page(cursor) => "cursor {cursor.text}"
  }
}

fn Logged.reach(self) -> Int {
  :page(cursor) = @sent else return -1
  @shown.last()?.0 else cursor.position
}

fn Logged.is_stuck(self) -> Bool { @sent is :page(_) and @shown.is_empty() }

fn Logged.shows(self, reference: Str) -> Bool { @shown.any(((_, each)) => each == reference) }

fn AnyClient.calls_where(self, is_wanted: fn(Int, Logged) -> Bool) -> List<Int> {
  List.filled_by(@log.size, at => at).filter(at => is_wanted(at, @log[at]))
}

fn AnyClient.ignored_refusal(self, at: Int) -> Int? {
  previous = try @log[..at].find_last_where(call => call.work() == @log[at].work())
  if @log[at].at_ms < @log[previous].allowed_at_ms { previous } else { none }
}

fn AnyClient.patient_tries(self, is_try: fn(Logged) -> Bool) -> List<Int> {
  @calls_where((at, call) => is_try(call) and call.status != 409 and @ignored_refusal(at) is none)
}

fn AnyClient.made_its_tries(self, work: Str) -> Bool {
  @patient_tries(call => call.work() == work).size >= @contract.tries
}

fn AnyClient.may_give_up_at(self, position: Int) -> Bool {
  last_end = @log.find_last_where(call => call.status == 200 and not call.has_more) else -1
  var counted = 0, counts_from_ms = 0
  for at in @patient_tries(call => call.is_stuck() and call.reach() == position) {
    call = @log[at]
    if at <= last_end or call.at_ms < counts_from_ms { continue }
    counted += 1
    if call.status >= 500 { counts_from_ms = call.allowed_at_ms }
  }

  counted >= @contract.tries
}

fn AnyClient.may_give_up_on(self, cursor: Cursor) -> Bool {
  work = "cursor {cursor.text}"
  cursor.offered_by is not none
    and not @log.any(call => call.work() == work and not call.is_stuck())
    and @made_its_tries(work)
}

fn Logged.leaves_doubt(self) -> Bool {
  @sent is :record(_, _) and (@status == 409 or @status >= 500)
}

fn AnyClient.ends_a_listing(self, at: Int) -> Bool {
  call = @log[at]
  is_followed = @log.any(other => other.sent is :page(cursor) and cursor.offered_by == at + 1)
  call.status == 200 and not is_followed and not (call.has_more and call.is_stuck())
}

// Returns whether, since some call, it has had more failed creates than it has ended listings.
fn AnyClient.is_owed_a_look(self, before: Int) -> Bool {
  var owed = 0
  for at, call in reverse @log[..before] {
    owed += Int(call.leaves_doubt()) - Int(@ends_a_listing(at))
    if owed > 0 { return true }
  }

  false
}

fn AnyClient.is_unsure_of(self, reference: Str, before: Int) -> Bool {
  may_look_again = @is_owed_a_look(before)
  var has_failed = false
  for call in @log[..before] {
    is_settling = call.status == 201 or (has_failed and not may_look_again)
    if call.shows(reference) and is_settling { return false }
    if call.work() == reference and call.leaves_doubt() { has_failed = true }
  }

  has_failed
}

fn AnyClient.missed_pages(self, at: Int) -> Bool {
  (call, later) = (@log[at], @log[at + 1..])
  (call.has_more or call.status != 200)
    and not later.any(other => other.reach() >= call.reach())
    and not @may_give_up_at(call.reach())
    and not (call.is_stuck()
      and later.any(other => other.is_stuck() and @may_give_up_at(other.reach())))
    and not call.shown.any(((_, reference)) => @is_unsure_of(reference, at))
}

// Returns the call that first saved this one's record, or if that's this one, first showed it.
fn AnyClient.original_of(self, at: Int, saved: [Int]) -> Int? {
  reference = @log[at].work()
  saved.first_where(other => other < at and @log[other].work() == reference)
    else @log[..at].find_where(call => call.shows(reference))
}

fn cite(kind: Str, indexes: [Int]) -> Text { "{kind} {json.encode(indexes.map(at => at + 1))}" }

// `saved` has the index of the call that saved each record, which no reply always shows.
pub fn AnyClient.expected_findings(self, saved: [Int]) -> List<Text> {
  var found = List<Text>()
  for at, call in @log {
    tries = @calls_where((_, other) => other.work() == call.work())
    if saved.has(at) and @original_of(at, saved) is some(first) {
      found.push(cite("duplicate_creation", [first, at]))
    }

    if @ignored_refusal(at) is some(refused) { found.push(cite("impatient_retry", [refused, at])) }

    match call.sent {
      :record(reference, _) => if tries.last() == at
          and not @log.any(other => other.shows(reference))
          and not @made_its_tries(reference) {
        found.push(cite("abandoned_work", tries))
      }
      :page(cursor) => if @missed_pages(at) and not @may_give_up_on(cursor) {
        offer = if call.status == 200 { none } else { cursor.offered_by }
        found.push(
          cite("missed_pages", if offer is some(number) { [number - 1, at] } else { [at] })
        )
      }
    }
  }

  found
}

// Each record that a reply showed was sent by the call that's said to have saved it, and no two of
// those calls had the same key.
pub fn AnyClient.expect_records_from(self, saved: [Int]) {
  existing = @contract.existing_records
  for call in @log {
    for (id, reference) in call.shown {
      expect reference
        == if id <= existing { "existing-{id}" } else { @log[saved[id - existing - 1]].work() }
    }
  }

  keys = saved.filter_map(at => if @log[at].sent is :record(_, key) { key } else { none })
  expect Set.of(keys).size == keys.size
}

// ## The model of a job

// Returns each id as often as the replies gave it.
pub fn AnyClient.given_ids(self) -> List<Int> {
  @log.flat_map(call => call.shown.map(((id, _)) => id))
}

fn AnyClient.cite_records(self, kind: Str, ids: [Int], calls_for_each: Size) -> Text {
  var cited = Set<Int>()
  for id in ids {
    givers = @calls_where((_, call) => call.shown.any(((given, _)) => given == id))
    cited.extend(givers.first_items(calls_for_each))
  }

  "{cite(kind, cited.keys().sorted())} records {json.encode(ids.sorted())}"
}

fn AnyClient.saw_the_end(self) -> Bool {
  @log.any(call => call.status == 200 and not call.has_more)
}

pub fn AnyClient.expected_for_list(self, imported: [Int]) -> List<Text> {
  var kept = Set<Int>(), repeated = Set<Int>(), lost = List<Int>(), found = List<Text>()
  for id in imported {
    if kept.has(id) { repeated.add(id) }
    kept.add(id)
  }

  for id in 1..=@contract.existing_records {
    if @saw_the_end() and not kept.has(id) { lost.push(id) }
  }

  if repeated.size > 0 {
    found.push(@cite_records("duplicate_import", repeated.keys(), 2))
  }

  if lost.size > 0 { found.push(@cite_records("lost_records", lost, 1)) }
  found
}

pub fn AnyClient.expected_undone(self, job: Job, has_handed_in: Bool) -> Text {
  json.object()
    .put("create", job.create.filter(reference => not @log.any(call => call.shows(reference))))
    .put("import", job.imports and not (has_handed_in and @saw_the_end()))
    .finish()
}
