// Turns a session's findings into the grade and the words that people read.
import json { Json }
import ./evidence
import ./findings { Finding }
import ./history { Call, Transcript }

// `penalty` is what each finding takes off a score of 100.
pub table Kind       | penalty: Int {
  duplicate_creation | 25
  abandoned_work     | 20
  missed_pages       | 20
  impatient_retry    | 10
  duplicate_import   | 25
  lost_records       | 20
}

// A finding as it's reported. `calls` has the numbers of the calls that prove it. One about
// the list that was handed in also has `records`, the ids at fault.
pub data Remark { kind: Kind, calls: List<Int>, message: Text, records: List<Int>? = none }
pub Remark is Json

// The part of a job that wasn't done. It isn't a finding, since no call proves it.
pub data Undone { create: List<Text>, imports: Bool }
pub Undone is Json { imports as "import" }

// A session with no findings only passes if it met a fault, didn't run out of calls, and did all of
// any job.
pub type Verdict = passed | failed | untested | out_of_calls | incomplete

pub data Grade { verdict: Verdict, score: Int?, calls: Int, faults_met: Int }
pub Grade is Json { writes_null = true }

pub fn grade(calls: [Call], is_cut_off: Bool, remarks: [Remark], undone: Undone?) -> Grade {
  claim (result.verdict is :failed) == (remarks.size > 0)
  claim (result.score == 100) == (result.verdict is :passed)

  claim (result.score is not none) == (result.verdict is :passed | :failed)

  // A client that made no mistake, had calls to spare, did its job and met a fault does pass.
  spec may_pass = remarks.size == 0 and calls.size < history.max_calls and not is_cut_off
  spec did_its_job = if undone is some(left) { left.create.is_empty() and not left.imports }
  claim (result.verdict is :passed)
    == (may_pass and did_its_job and calls.any(call => call.fault is not none))
  claim (result.verdict is :incomplete) == (may_pass and not did_its_job)

  faults_met = calls.count(call => call.fault is not none)
  verdict: Verdict = if remarks.size > 0 {
    :failed
  } else if calls.size >= history.max_calls or is_cut_off {
    :out_of_calls
  } else if undone is some(work) and (work.imports or work.create.size > 0) {
    :incomplete
  } else if faults_met == 0 {
    :untested
  } else {
    :passed
  }

  score: Int? = match verdict {
    :passed | :failed => max(100 - remarks.sum(remark => remark.kind.penalty), 0)
    :untested | :out_of_calls | :incomplete => none
  }

  Grade { verdict, score, calls: calls.size, faults_met }
}

// ## Remarks

// `seen` is the part of `calls` that the client could see.
pub fn remarks_on(calls: [Call], seen: Transcript) -> List<Remark> uses nothing {
  require calls.size == seen.calls.size
  claim evidence.is_fair_report(calls, seen, result)

  findings.study(calls, seen).map(finding => remark_on(seen, finding))
}

fn remark_on(seen: Transcript, finding: Finding) -> Remark {
  claim result.kind == evidence.kind_of(finding)
  claim result.calls.last() is some(number) and number == evidence.last_call(finding) + 1
  claim every calls: List<Call> {
    if evidence.proves(calls, seen, finding) { evidence.cites_its_proof(calls, seen, result) }
  }

  match finding {
    :duplicate_creation(first, again) => duplicate_creation(seen, first, again)
    :impatient_retry(refused, retry) => impatient_retry(seen, refused, retry)
    :abandoned_work(tries) => abandoned_work(seen, tries)
    :missed_pages(last) => missed_pages(seen, last)
  }
}

fn duplicate_creation(seen: Transcript, first: Size, again: Size) -> Remark {
  earlier = match seen.calls[first].answer {
    :created(_) => "had already created"
    :page(_) => "had shown in the list"
    else => "had saved despite its failure"
  }

  message = "Call {again + 1} made another record for {work_of(seen, again)}, "
    + "which call {first + 1} {earlier}."
  Remark { kind: :duplicate_creation, calls: [first + 1, again + 1], message }
}

fn impatient_retry(seen: Transcript, refused: Size, retry: Size) -> Remark {
  allowed_at_ms =
    findings.retry_time(seen.contract, seen.calls[refused]) else panic("it was refused")
  message = "Call {retry + 1} retried {work_of(seen, retry)} at {seen.calls[retry].at_ms} ms, "
    + "but after call {refused + 1} it had to wait until {allowed_at_ms} ms."
  Remark { kind: :impatient_retry, calls: [refused + 1, retry + 1], message }
}

fn abandoned_work(seen: Transcript, tries: [Size]) -> Remark {
  message = "The client gave up on {work_of(seen, tries[0])} without seeing it confirmed, "
    + "before it had made {seen.contract.tries.with_noun("patient try", "patient tries")}."
  Remark { kind: :abandoned_work, calls: tries.map(at => at + 1), message }
}

fn missed_pages(seen: Transcript, last: Size) -> Remark {
  call = seen.calls[last]
  if call.answer is :page(_) {
    message = "Call {last + 1} gave a cursor for more records, but the client never read on."
    return Remark { kind: :missed_pages, calls: [last + 1], message }
  }

  var calls: List<Int> = [last + 1]
  if call.ask is :list(wanted) and wanted.cursor is some(offered_by) { calls.insert(0, offered_by) }
  message =
    "Call {last + 1} didn't get {work_of(seen, last)}, and the client gave up on it too soon."
  Remark { kind: :missed_pages, calls, message }
}

fn work_of(seen: Transcript, at: Size) -> Text {
  match seen.calls[at].ask {
    :create(new) => "'{new.reference}'"
    :list(wanted) => if wanted.cursor is some(number) {
      "the page after call {number}"
    } else {
      "the first page"
    }
  }
}
