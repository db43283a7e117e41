// Contracts that have a job, and the faults and calls that most of their scenes share.
import ../contract { Contract, Job }
import ./orders { three_pages }
import ./runs { Run }
import ./sample_faults { NewFault, first_save_is_hidden, on_calls, repeat_records }

pub const import_job = Contract { ..three_pages, job: Job { imports: true } }

pub const usual_job = Contract { ..three_pages, job: Job { create: ["A", "B"], imports: true } }

pub const usual_faults: List<NewFault> = [first_save_is_hidden, on_calls([2], repeat_records(3))]

// Calls 1 to 3 get ids 1 to 10, 8 to 20 and 21 to 25. Calls 5 and 6 get 26 and 27.
pub fn usual_calls(take run: Run) -> Run {
  run.sync()
  create_both(run)
  run
}

pub fn create_both(run: Run) {
  expect run.create("A", "a").status() == 500 and run.create("A", "a").int_at("id") == 26
  expect run.create("B", "b").int_at("id") == 27
}

pub const nothing_undone = `{"create":[],"import":false}`
