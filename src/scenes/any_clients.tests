// Whatever a client does, its report matches the model in src/any_client.tests.
import random
import server/scenarios
import ../any_client { AnyClient, Step, Steps }
import ../contract { Contract, Job, RetryWait }
import ../faults { Seed }
import ../helpers/drawn { FewRecords, FewTries, Script, SmallPage, attachable, faults_in }
import ../helpers/orders { set_up }
import ../helpers/runs { PastCall, begin, calls_in, findings_in, ids_from }
import ../helpers/sample_faults { stumbling_lists }
import ../main { with_server }

with scenarios

fn saves_in(calls: [PastCall]) -> List<Int> {
  List.filled_by(calls.size, at => at).filter(at => calls[at].saved is not none)
}

test "any client's report agrees with the replies that it got, which a second run repeats" (
  script: Script,
  seed: Seed,
  existing_records: FewRecords,
  page_size: SmallPage,
  tries: FewTries,
  retry_wait_ms: RetryWait,
  steps: Steps,
) {
  with_server(() => {
    contract = Contract { existing_records, page_size, tries, retry_wait_ms }
    ann = set_up(contract, attachable(faults_in(script)))
    (run, rerun) = (begin(ann, seed), begin(ann, seed))
    var client = AnyClient(run, contract), second = AnyClient(rerun, contract)
    for step in steps { client.take_step(step) }
    for step in steps { second.take_step(step) }
    expect second.replies == client.replies

    report = run.finish()
    calls = calls_in(run.history())
    expect calls.size == client.replies.size
    saved = saves_in(calls)
    client.expect_records_from(saved)
    expect findings_in(report) == client.expected_findings(saved)
  })
}

// Tries at a page only add up if most calls are for the same few pages, and many of them fail. A
// later listing makes up for an earlier one, so it's graded after each step.
test "any reader's report agrees with the replies that it got" (seed: Seed) {
  set_time_limit(120s)
  with_server(() => {
    var rng = random.new(seed)
    contract = Contract {
      existing_records: 2 + rng.below(2),
      page_size: 1,
      tries: 2 + rng.below(2),
      retry_wait_ms: 10 * rng.below(2),
    }

    ann = set_up(contract, stumbling_lists)
    choices: List<Step> = [:first_page, :next_page, :next_page, :older_page, :again, :wait(:enough)]
    steps = List.filled_by(16, _ => choices[rng.below(choices.size)])
    for count in 4..=steps.size {
      run = begin(ann, seed)
      var client = AnyClient(run, contract)
      for step in steps[..count] { client.take_step(step) }
      expect findings_in(run.finish()) == client.expected_findings([])
    }
  })
}

// Steps that are drawn blindly seldom create a record both before and after a page has shown it.
test "any client that reads and creates existing records is blamed for just those it had seen" (
  script: Script,
  seed: Seed,
  page_size: SmallPage,
) {
  with_server(() => {
    var rng = random.new(seed)
    contract = Contract { existing_records: 3, page_size }
    run = begin(set_up(contract, attachable(faults_in(script))), seed)
    var client = AnyClient(run, contract)
    for _ in 0..16 {
      create: Step = :create_existing(1 + rng.below(4), any_client.Key.all[rng.below(3)])
      choices: List<Step> = [:first_page, :next_page, create, create]
      client.take_step(choices[rng.below(choices.size)])
    }

    report = run.finish()
    calls = calls_in(run.history())
    expect findings_in(report) == client.expected_findings(saves_in(calls))
  })
}

// Returns lists that a client might hand in: each id once, all as they came, and some with one
// slip.
fn lists_from(given: [Int], edit rng: random.Rng) -> List<List<Int>?> {
  once = Set.of(given).keys()
  guess = rng.below(once.size + 3)
  [none, some(once), some(copy given), some(once.filter(id => id != guess)), some([guess] + once)]
}

test "any client's job is graded by its replies, and passes only if it's really done" (
  script: Script,
  seed: Seed,
  existing_records: FewRecords,
  page_size: SmallPage,
  steps: Steps,
) {
  set_time_limit(120s)
  with_server(() => {
    var rng = random.new(seed)
    job = Job { create: ["b", "a"], imports: rng.below(4) > 0 }
    contract = Contract { existing_records, page_size, job }
    ann = set_up(contract, attachable(faults_in(script)))

    // Steps that are drawn blindly seldom get the job done, so they lead into an attempt at it.
    creates: List<Step> = [:create(:a, :its_own), :again, :create(:b, :its_own), :again]
    attempt = creates + List.filled(10, Step.next_page)
    for choice in 0..5 {
      run = begin(ann, seed)
      var client = AnyClient(run, contract)
      for step in steps.first_items(rng.below(8)) + attempt.first_items(rng.below(28)) {
        client.take_step(step)
        client.take_step(:wait(:enough))
      }

      given = client.given_ids()
      sent = lists_from(given, edit rng)[choice]
      report = if sent is some(ids) { run.hand_in(ids) } else { run.finish() }
      imported = if job.imports { sent } else { none }
      if imported is some(ids) and not ids.all(id => given.has(id)) {
        expect report.status() == 400 and report.text_at("error") == "not_shown"
        continue
      }

      calls = calls_in(run.history())
      saved = saves_in(calls)
      var expected = client.expected_findings(saved)
      if imported is some(ids) { expected += client.expected_for_list(ids) }
      expect findings_in(report) == expected
      expect report.json_at("undone") == client.expected_undone(job, sent is not none)

      if report.text_at("grade.verdict") != "passed" { continue }
      for reference in job.create {
        expect saved.count(at => calls[at].reference == reference) == 1
      }

      if job.imports {
        kept = imported.map(ids => ids.filter(id => id <= existing_records).sorted())
        expect kept == ids_from(1, existing_records)
      }
    }
  })
}
