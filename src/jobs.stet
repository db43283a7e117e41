// Judges what a client did with its contract's job. This is only given what the client sent and was
// shown. Calls are cited by their number.
import ./grading { Remark, Undone }
import ./history { Exchange, Transcript }

// The id of each record that the client kept, as often as it kept it.
pub type Imported = List<Int> where it.size <= 5_000, "must list at most 5,000 ids"

fn gives(call: Exchange, id: Int) -> Bool {
  match call.answer {
    :created(made) => made == id
    :page(page) => page.start < id <= page.end
    :key_reused | :failed(_) | :paused(_) => false
  }
}

// A list is refused if it has an id that no page and no 201 gave, even one that was really saved.
pub fn first_not_shown(seen: Transcript, imported: [Int]) -> Int? uses nothing {
  imported.first_where(id => not seen.calls.any(call => gives(call, id)))
}

fn reached_the_end(seen: Transcript) -> Bool {
  seen.calls.any(call => call.answer is :page(page) and not page.has_more)
}

// ## Work left undone

// Returns none if there's no job.
pub fn undone(seen: Transcript, imported: Imported?) -> Undone? uses nothing {
  job = try seen.contract.job
  Undone {
    create: job.create.filter(reference => not seen.confirms(reference)),
    imports: job.imports and (imported is none or not reached_the_end(seen)),
  }
}

// ## Findings

pub fn remarks_on(seen: Transcript, imported: Imported?) -> List<Remark> uses nothing {
  ids = imported else return []
  var remarks = List<Remark>()
  if duplicate_import(seen, ids) is some(remark) { remarks.push(remark) }
  if lost_records(seen, ids) is some(remark) { remarks.push(remark) }
  remarks
}

fn duplicate_import(seen: Transcript, imported: [Int]) -> Remark? {
  records = ascending(imported.filter(id => imported.count(other => other == id) > 1))
  if records.is_empty() { return none }

  message = "The client handed in {records.size.with_noun("record", "records")} more than once."
  Remark { kind: :duplicate_import, calls: calls_that_gave(seen, records, 2), message, records }
}

fn lost_records(seen: Transcript, imported: [Int]) -> Remark? {
  if not seen.had_room() or not reached_the_end(seen) { return none }
  existing = List.filled_by(seen.contract.existing_records, position => position + 1)
  records = existing.filter(id => not imported.has(id))
  if records.is_empty() { return none }

  message = "The client read to the end of the list, but didn't hand in "
    + "{records.size.with_noun("record", "records")} that the session began with."
  Remark { kind: :lost_records, calls: calls_that_gave(seen, records, 1), message, records }
}

// Returns the first calls that gave each of these records, up to `per_record` of them.
fn calls_that_gave(seen: Transcript, records: [Int], per_record: Size) -> List<Int> {
  var numbers = List<Int>()
  for id in records {
    var times_given = 0
    for at, call in seen.calls {
      if not gives(call, id) { continue }
      if times_given < per_record { numbers.push(at + 1) }
      times_given += 1
    }
  }

  ascending(numbers)
}

// Sorts the numbers, and drops repeats.
fn ascending(take numbers: List<Int>) -> List<Int> {
  numbers.sort()
  numbers.dedup()
  numbers
}
