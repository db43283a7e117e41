// Reads the list that a client hands in, from the body of its finish.
import error
import json { Json }
import server/http
import ./contract { Contract }
import ./jobs { Imported }

// The route needs these, since a body that has `imported` may have any other fields beside it.
pub const options = http.Options { ignores_unknown_names: true }

// `imported` is none if it's left out, which may be a mistake, and `some(none)` if it's null, which
// hands in nothing on purpose.
pub data HandIn is Json { imported: Imported?? }

// Returns none if nothing is handed in. `sent` is the same body, and refuses one that's malformed
// only when it's read.
pub fn list_in(contract: Contract, body: http.Body, sent: http.Later<HandIn>) -> Imported? {
  if not contract.imports() { return none }

  // A finish needs no body, but an empty one would be refused as JSON.
  if body.bytes.is_empty() { return none }
  if sent.read().imported is some(ids) { return ids }
  if not has_fields(body.bytes) { return none }

  // A finish can't be undone, so other fields alone are taken for a misspelling.
  fail error.with_field(error.bad_request("is needed if the body has other fields"), "imported")
}

// A JSON object has a field just if it has a quote. Parsing it again would refuse some that
// `HandIn` takes, such as one that's nested very deep.
fn has_fields(object: [u8]) -> Bool { object.has('"') }
