// Judges what a client did with its contract's job. This is only given what the client sent and was
// shown. Calls are cited by their number.
import ./history { Exchange, Transcript }

// The id of each record that the client kept, as often as it kept it.
pub type Imported = List<Int> where it.size <= 5_000, "must list at most 5,000 ids"

fn gives(call: Exchange, id: Int) -> Bool {
  match call.answer {
    :created(made) => made == id
    :page(page) => page.start < id <= page.end
    :key_reused | :failed(_) | :paused(_) => false
  }
}

// A list is refused if it has an id that no page and no 201 gave, even one that was really saved.
pub fn first_not_shown(seen: Transcript, imported: [Int]) -> Int? uses nothing {
  imported.first_where(id => not seen.calls.any(call => gives(call, id)))
}
