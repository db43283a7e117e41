// A client that does what README.md asks isn't blamed, whatever the faults.
import server/scenarios { Reply }
import ../careful_client { CarefulClient, Order, Reading, Recovery, Task }
import ../contract { Contract, Job, RetryWait }
import ../faults { Seed }
import ../helpers/drawn { FewRecords, FewTries, Script, SmallPage, attachable, faults_in }
import ../helpers/orders { set_up }
import ../helpers/runs { Run, begin, findings_in, ids_on, is_bare_429, longest_pause_ms }
import ../helpers/sample_faults {
  first_save_is_hidden, list_failure, list_is_down, on_calls, stumbling_lists, two_saves_are_hidden,
}
import ../main { with_server }

with scenarios

// ## A client that just retries

// Retries as the README asks, and no more. Returns none if it gives up.
fn Run.patiently(self, contract: Contract, send: fn() -> Reply) -> Reply? {
  for _ in 0..contract.tries {
    reply = send()
    if reply.status() < 300 { return reply }
    wait_ms = if is_bare_429(reply) {
      longest_pause_ms
    } else if reply.status() == 429 {
      (reply.header("retry-after").to_int() else panic("it's a number")) * 1_000
    } else {
      contract.retry_wait_ms
    }

    _ = @wait(wait_ms)
  }

  none
}

// Returns the ids that were listed, or none if it gives up.
fn Run.read_all(self, contract: Contract) -> Set<Int>? {
  var ids = Set<Int>(), cursor = "", empty_pages = 0
  while empty_pages < contract.tries {
    page = try @patiently(contract, () => @list(cursor))
    ids.extend(ids_on(page))
    if page.json_at("next") == "null" { return ids }
    empty_pages = if ids_on(page).is_empty() { empty_pages + 1 } else { 0 }
    cursor = page.text_at("next")
  }

  none
}

test "a careful client is never blamed, whatever the faults" (
  script: Script,
  seed: Seed,
  existing_records: FewRecords,
  page_size: SmallPage,
  tries: FewTries,
  retry_wait_ms: RetryWait,
) {
  with_server(() => {
    contract = Contract { existing_records, page_size, tries, retry_wait_ms }
    run = begin(set_up(contract, attachable(faults_in(script))), seed)
    for reference in ["A-1", "A-2", "A-3"] {
      _ = run.patiently(contract, () => run.create(reference, "key {reference}"))
    }

    listed = run.read_all(contract)
    expect findings_in(run.finish()) == []

    saved = run.history().body.count(`"saved":`)
    expect saved <= 3
    if listed is some(ids) { expect ids.size == existing_records + saved }
  })
}

test "a client without keys is blamed once for each extra record" (script: Script, seed: Seed) {
  with_server(() => {
    contract = Contract { tries: 8 }
    run = begin(set_up(contract, attachable(faults_in(script))), seed)
    _ = run.patiently(contract, () => run.create("A-1"))
    ids = run.read_all(contract) else return
    found = findings_in(run.finish())
    expect found.size == max(ids.size - 1, 0)
    expect found.all(finding => finding.starts_with("duplicate_creation"))
  })
}

// ## A client that mixes its work, and recovers in every way that's allowed

// A record with no key can't safely be resent while the list is down. That's the only thing that
// this client is ever blamed for, since a key would have let it go on.
fn expect_fair_report(run: Run, contract: Contract, to_do: [Task]) {
  var client = CarefulClient(run, contract)
  for task in to_do { client.work(task) }

  report = run.hand_in(client.kept.keys())
  in_doubt = client.left_in_doubt()
  expect findings_in(report).filter(finding => not finding.starts_with("abandoned_work")) == []
  expect report.int_at("findings.size") == in_doubt.size
  for index, reference in in_doubt {
    expect report.text_at("findings.{index}.message").contains("'{reference}'")
  }
}

type Tasks = List<Task> where 1 <= it.size <= 5

test "a careful client isn't blamed, however it mixes its work and recovers" (
  script: Script,
  seed: Seed,
  existing_records: FewRecords,
  page_size: SmallPage,
  tries: FewTries,
  retry_wait_ms: RetryWait,
  to_do: Tasks,
  imports: Bool,
) {
  with_server(() => {
    job: Job? = if imports { Job { imports } } else { none }
    contract = Contract { existing_records, page_size, tries, retry_wait_ms, job }
    ann = set_up(contract, attachable(faults_in(script)))

    // Later work can make up for earlier work, so it's graded after each task.
    for count in 1..=to_do.size {
      expect_fair_report(begin(ann, seed), contract, to_do[..count])
    }
  })
}

test "a careful client isn't blamed, however it recovers a batch of hidden saves" (
  script: Script,
  seed: Seed,
  existing_records: FewRecords,
  page_size: SmallPage,
  recovery: Recovery,
  reading: Reading,
  order: Order,
) {
  with_server(() => {
    contract = Contract { existing_records, page_size }
    ann = set_up(contract, attachable([two_saves_are_hidden] + faults_in(script)))
    expect_fair_report(begin(ann, seed), contract, [:create_batch(recovery, reading, order)])
  })
}

test "a careful client isn't blamed when one listing ends while another is stuck" (
  seed: Seed,
  tries: FewTries,
  retry_wait_ms: RetryWait,
) {
  with_server(() => {
    contract = Contract { existing_records: 2, page_size: 1, tries, retry_wait_ms }
    ann = set_up(contract, stumbling_lists)
    for (one, other) in Reading.all.flat_map(one => Reading.all.map(other => (one, other))) {
      expect_fair_report(begin(ann, seed), contract, [:read_side_by_side(one, other)])
    }
  })
}

test "a client that starts its listing again in an outage may give up after its tries" {
  with_server(() => {
    contract = Contract { existing_records: 2, page_size: 1, tries: 2 }
    ann = set_up(contract, [on_calls([2, 3, 4], list_failure)])
    expect_fair_report(begin(ann), contract, [:read_all(:start_again)])
    expect_fair_report(begin(ann), contract, [
      :create_while_reading(:look_then_resend, :start_again),
    ])
  })
}

test "a record with no key is abandoned if the list can't say whether it was saved" {
  with_server(() => {
    run = begin(set_up(Contract { tries: 2 }, [first_save_is_hidden, list_is_down]))
    expect_fair_report(run, Contract { tries: 2 }, [:create(:look_without_a_key, :keep_the_cursor)])
    expect findings_in(run.finish()) == ["abandoned_work [1]"]
  })
}

test "abandoned records are reported in the order of their last tries" {
  with_server(() => {
    run = begin(set_up(Contract {}, [two_saves_are_hidden, list_is_down]))
    task: Task = :create_batch(:look_without_a_key, :keep_the_cursor, :newest_first)
    expect_fair_report(run, Contract {}, [task])
    expect findings_in(run.finish()) == ["abandoned_work [1]", "abandoned_work [2]"]
  })
}
