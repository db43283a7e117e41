// What an endpoint publishes about itself. A developer is shown all of it, so a client can fairly
// be held to it.
import json { Json }

pub type Description = Text where it.size <= 4_000
pub type FieldName = Text where 1 <= it.size <= 64
pub type PageSize = Int where 1 <= it <= 100
pub type ExistingRecords = Int where 0 <= it <= 1_000
pub type Tries = Int where 1 <= it <= 20
pub type RetryWait = Int where 0 <= it <= 3_600_000

pub type Reference = Text where 1 <= it.size <= 200

pub type References = List<Reference>
  where it.size <= 100 and Set.of(it).size == it.size, "must list at most 100 different references"

// What a client has to get done. One that `imports` reads the whole list, and hands in what it
// kept.
pub data Job { create: References = [], imports: Bool = false }
  where imports or create.size > 0, "must have something to create or import"

pub Job is Json { imports as "import" }

pub data Contract {
  description: Description = "",
  // The field of a record that says which piece of work it is, such as an order's number.
  reference_field: FieldName = "reference",
  page_size: PageSize = 10,
  existing_records: ExistingRecords = 0,  // How many records each session starts with.
  tries: Tries = 5,  // How many patient tries a client has to make before it may give up.
  retry_wait_ms: RetryWait = 0,  // How long a client has to wait after a failure.
  job: Job? = none,
}
  where creates_only_new(job, existing_records),
    "the job can't create a record that sessions begin with"

pub Contract is Json

pub fn Contract.imports(self) -> Bool { @job is some(job) and job.imports }

const existing_prefix = "existing-"

// The reference of a record that each session starts with.
pub fn existing_reference(id: Int) -> Text { "{existing_prefix}{id}" }

// Returns the id of the record with this reference, if each session starts with one.
pub fn existing_id(reference: Str, existing_records: ExistingRecords) -> Int? {
  claim if result is some(id) { 1 <= id <= existing_records }
  claim every id in 1..=existing_records { (result == id) == (reference == existing_reference(id)) }

  id = try (try reference.strip_prefix(existing_prefix)).to_int()
  if 1 <= id <= existing_records and reference == existing_reference(id) { id } else { none }
}

fn creates_only_new(job: Job?, existing_records: ExistingRecords) -> Bool {
  asked = job else return true
  asked.create.all(reference => existing_id(reference, existing_records) is none)
}
