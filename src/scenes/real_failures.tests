// What survives the real server's crashes, power losses and disk faults.
import tasks
import server/scenarios { power_loss, start }
import ../contract { Contract }
import ../helpers/orders { set_up }
import ../helpers/runs { begin, findings_in, ids_from, ids_on }
import ../helpers/sample_faults { first_save_is_hidden }
import ../helpers/sample_jobs { usual_calls, usual_faults, usual_job }
import ../main { with_server }

with scenarios

test "whatever really fails, an answered call is kept and a key makes one record" {
  with_server(() => {
    run = begin(set_up(Contract {}, [first_save_is_hidden]))
    replies =
      simulate(() => tasks.map_index(3, index => run.create("A-{index % 2}", "k{index % 2}")))

    history = run.history()
    for reply in replies {
      if reply.end is :status(201) {
        number = reply.header("x-call").to_int() else panic("it's a number")
        expect history.int_at("calls.{number - 1}.record") == reply.int_at("id")
      }
    }

    for index in [0, 0, 1] { _ = run.create("A-{index}", "k{index}") }
    expect ids_on(run.list()) == [1, 2] and findings_in(run.finish()) == []
  })
}

test "whatever really fails, a scripted failure and a page are kept too" {
  with_server(() => {
    run = begin(set_up(Contract {}, [first_save_is_hidden]))
    replies = simulate(() => [run.create("A-1"), run.list()])
    _ = run.wait(1)
    power_loss()
    start([])

    // A call that a crash cut off has no answer, and a real failure has no call number.
    history = run.history()
    for reply in replies {
      if reply.end is not :status(_) or not reply.contains("x-call") { continue }
      number = reply.header("x-call").to_int() else panic("it's a number")
      expect history.int_at("calls.{number - 1}.status") == reply.status()
    }

    // A record and its call are kept or lost together.
    _ = run.list()
    _ = run.finish()
    calls = run.history()
    last = calls.int_at("calls.size") - 1
    expect calls.int_at("calls.{last}.page.size") == calls.body.count(`"saved":`)
  })
}

test "whatever really fails, a report that was given stays the same" {
  with_server(() => {
    run = begin(set_up(Contract {}, [first_save_is_hidden]))
    _ = (run.create("A-1"), run.create("A-1"))
    given = simulate(() => run.finish())

    // This would be a second duplicate, if the session were open again.
    is_open = run.create("A-1").status() == 201
    report = run.finish()
    expect report.int_at("grade.score") == if is_open { 50 } else { 75 }
    if given.end is :status(200) { expect report.body == given.body }
  })
}

test "whatever really fails, a list is saved along with its grade or not at all" {
  with_server(() => {
    run = usual_calls(begin(set_up(usual_job, usual_faults)))
    given = simulate(() => run.hand_in([]))
    report = run.hand_in(ids_from(1, 25))
    expect (report.int_at("imported.size"), report.int_at("grade.score")) is (0, 80) | (25, 100)
    if given.end is :status(200) { expect report.body == given.body }
  })
}
