// Judges what a client did with its contract's job. This is only given what the client sent and was
// shown. Calls are cited by their number.
import ./evidence
import ./grading { Remark, Undone }
import ./history { Exchange, Transcript }

// The id of each record that the client kept, as often as it kept it.
pub type Imported = List<Int> where it.size <= 5_000, "must list at most 5,000 ids"

fn gives(call: Exchange, id: Int) -> Bool {
  match call.answer {
    :created(made) => made == id
    :page(page) => page.start < id <= page.end
    :key_reused | :failed(_) | :paused(_) | :paused_silently => false
  }
}

// A list is refused if it has an id that no page and no 201 gave, even one that was really saved.
pub fn first_not_shown(seen: Transcript, imported: [Int]) -> Int? uses nothing {
  claim result == imported.first_where(id => not evidence.was_shown(seen, id))

  imported.first_where(id => not seen.calls.any(call => gives(call, id)))
}

fn reached_the_end(seen: Transcript) -> Bool {
  seen.calls.any(call => call.answer is :page(page) and not page.has_more)
}

// ## Work left undone

// Returns none if there's no job.
pub fn undone(seen: Transcript, imported: Imported?) -> Undone? uses nothing {
  claim evidence.is_what_is_undone(seen, imported, result)

  job = try seen.contract.job
  Undone {
    create: job.create.filter(reference => not seen.confirms(reference)),
    imports: job.imports and (imported is none or not reached_the_end(seen)),
  }
}

// ## Findings

pub fn remarks_on(seen: Transcript, imported: Imported?) -> List<Remark> uses nothing {
  claim evidence.is_fair_to_list(seen, imported, result)

  ids = imported else return []
  var remarks = List<Remark>()
  if duplicate_import(seen, ids) is some(remark) { remarks.push(remark) }
  if lost_records(seen, ids) is some(remark) { remarks.push(remark) }
  remarks
}

fn duplicate_import(seen: Transcript, imported: [Int]) -> Remark? {
  claim if result is some(remark) {
    remark.kind is :duplicate_import and evidence.cites_its_records(seen, imported, remark)
  } else {
    every id: Int {
      not evidence.is_at_fault(seen, imported, :duplicate_import, id)
    }
  }

  records = ascending(imported.filter(id => imported.count(other => other == id) > 1))
  if records.is_empty() { return none }

  message = "The client handed in {records.size.with_noun("record", "records")} more than once."
  Remark { kind: :duplicate_import, calls: calls_that_gave(seen, records, 2), message, records }
}

fn lost_records(seen: Transcript, imported: [Int]) -> Remark? {
  claim if result is some(remark) {
    remark.kind is :lost_records and evidence.cites_its_records(seen, imported, remark)
  } else {
    every id: Int { not evidence.is_at_fault(seen, imported, :lost_records, id) }
  }

  if not seen.had_room() or not reached_the_end(seen) { return none }
  existing = List.filled_by(seen.contract.existing_records, position => position + 1)
  prove every id in 1..=existing.size { existing.has(id) } by { prove existing[id - 1] == id }
  records = existing.filter(id => not imported.has(id))
  if records.is_empty() { return none }

  message = "The client read to the end of the list, but didn't hand in "
    + "{records.size.with_noun("record", "records")} that the session began with."
  Remark { kind: :lost_records, calls: calls_that_gave(seen, records, 1), message, records }
}

// Returns the first calls that gave each of these records, up to `per_record` of them.
fn calls_that_gave(seen: Transcript, records: [Int], per_record: Size) -> List<Int> {
  claim evidence.are_first_to_give(seen, result, records, per_record)

  ascending(records.flat_map(id => first_to_give(seen, id, per_record)))
}

fn first_to_give(seen: Transcript, id: Int, count: Size) -> List<Int> {
  claim every number: Int {
    result.has(number) == evidence.is_among_first(seen, number, id, count)
  }

  var numbers = List<Int>()
  for at, call in seen.calls {
    invariant numbers.size
      == min(seen.calls[..at].count(earlier => evidence.gave(earlier, id)), count)
    invariant every number: Int {
      numbers.has(number) == (number <= at and evidence.is_among_first(seen, number, id, count))
    }

    if numbers.size < count and gives(call, id) { numbers.push(at + 1) }
  }

  numbers
}

// Sorts the numbers, and drops repeats.
fn ascending(take numbers: List<Int>) -> List<Int> {
  claim evidence.ascends(result)
  claim every number: Int { result.has(number) == (old numbers).has(number) }

  numbers.sort()
  numbers.dedup()
  numbers
}
