// What an endpoint publishes about itself. A developer is shown all of it, so a client can fairly
// be held to it.
import json { Json }

pub type Description = Text where it.size <= 4_000
pub type FieldName = Text where 1 <= it.size <= 64
pub type PageSize = Int where 1 <= it <= 100
pub type ExistingRecords = Int where 0 <= it <= 1_000
pub type Tries = Int where 1 <= it <= 20
pub type RetryWait = Int where 0 <= it <= 3_600_000

pub data Contract {
  description: Description = "",
  // The field of a record that says which piece of work it is, such as an order's number.
  reference_field: FieldName = "reference",
  page_size: PageSize = 10,
  existing_records: ExistingRecords = 0,  // How many records each session starts with.
  tries: Tries = 5,  // How many patient tries a client has to make before it may give up.
  retry_wait_ms: RetryWait = 0,  // How long a client has to wait after a failure.
}

pub Contract is Json
