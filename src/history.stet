// The calls of a session. Calls and records are both numbered from 1, and times are milliseconds on
// the session's clock.
import ./contract { Contract }

pub const max_calls = 2_000  // in one session

// `reference` says which piece of work the record is, and `key` is the request key.
pub data Create { reference: Text, key: Text? }

// A position in the list is the number of records that come before it. `cursor` is the number of
// the call whose page led to this one, or none at the start of the list.
pub data ListFrom { position: Size, cursor: Int? }

pub type Ask = create(Create) | list(ListFrom)

// The records between two positions.
pub data Page { start: Size, end: Size, has_more: Bool } where start <= end

pub type Answer =
  | created(Size)  // the record's id
  | page(Page)
  | key_reused       // The key belongs to a record with other fields.
  | failed(u16)      // The status. The client is told that the call may have taken effect.
  | paused(Size)     // The time at which the client may call again.
  | paused_silently  // The client isn't told when it may.

pub fn Answer.status(self) -> u16 {
  match self {
    :created(_) => 201
    :page(_) => 200
    :key_reused => 409
    :failed(status) => status
    :paused(_) | :paused_silently => 429
  }
}

// All that a client could see of one call.
pub data Exchange { at_ms: Size, ask: Ask, answer: Answer }

// An exchange, and what happened behind it: the id of the fault that it met, and of the record
// that it saved, and the end of the silent pause that turned it away.
pub data Call {
  seen: Exchange,
  fault: Int? = none,
  saved: Size? = none,
  silent_until_ms: Size? = none,
}

// All that a client could see of its session. `listed` has the references of the records that any
// page showed, by position. Cursors can't skip, so those are the start of the list.
pub data Transcript {
  contract: Contract,
  calls: List<Exchange>,
  listed: List<Text>,
  is_cut_off: Bool,  // A call was refused at its developer's limit.
}

// If the session ran out of calls, the client may have meant to go on.
pub fn Transcript.had_room(self) -> Bool { @calls.size < max_calls and not @is_cut_off }

// Returns whether a page or a 201 showed the client that this record exists.
pub fn Transcript.confirms(self, reference: Str) -> Bool {
  @listed.has(reference) or @calls.any(call => {
    call.answer is :created(_) and call.ask is :create(new) and new.reference == reference
  })
}
