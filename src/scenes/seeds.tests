// The same seed and calls always meet the same faults.
import server/scenarios { kill, start }
import ../contract { Contract }
import ../faults { Failure, SaveThenFail }
import ../helpers/orders { set_up }
import ../helpers/people { admin, hire }
import ../helpers/runs { Run, begin, findings_in }
import ../helpers/sample_faults {
  NewFault, by_chance, first_create_pauses, on_calls, pause, short_page,
}
import ../main { with_server }

with scenarios

const unlucky: List<NewFault> = [
  by_chance(30, :save_then_fail(SaveThenFail { status: 504 })),
  by_chance(20, pause(:create, seconds: 2)),
  by_chance(30, :failure(Failure { operation: :list, status: 503 })),
  by_chance(30, short_page(1)),
]

// Makes the same calls each time, and returns their replies.
fn replies_of(run: Run, between_calls: fn(Int)) -> List<Text> {
  var replies = List<Text>()
  for step in 0..24 {
    between_calls(step)
    reply = if step % 3 == 2 { run.list() } else { run.create("A-{step}") }
    replies.push("{reply.status()} {reply.body}")
    _ = run.wait(1_000)
  }

  replies
}

test "the same seed and calls meet the same faults, whatever else happens" {
  with_server(() => {
    ann = set_up(Contract {}, unlucky)
    expected = replies_of(begin(ann), _ => {})
    expect expected != replies_of(begin(ann, seed: 8), _ => {})

    // Another developer tries it later, beside a busy session, across an edit and a restart.
    expect admin().delete("/endpoints/orders/faults/2").status() == 204
    again = begin(hire("bo", "developer"), version: 5)
    busy = begin(ann)
    replayed = replies_of(again, step => {
      _ = busy.create("B-{step}")
      scenarios.wait(1m)
      if step == 10 {
        kill()
        start([])
      }
    })

    expect replayed == expected
  })
}

test "a run whose every request has a key can be repeated" {
  with_server(() => {
    ann = set_up(Contract {}, [first_create_pauses])
    for run in [begin(ann), begin(ann)] {
      expect run.create("A-1", "k1").status() == 429
      _ = run.keyed("k2").wait(30_000)
      expect run.create("A-1", "k1").status() == 201
      expect run.keyed("k3").finish().text_at("grade.verdict") == "passed"
      expect run.keyed("k4").client.delete(run.path).status() == 204
    }
  })
}

test "a client that waits under its record's key isn't called impatient" {
  with_server(() => {
    run = begin(set_up(Contract {}, [on_calls([1, 2], pause(:create, seconds: 30))])).keyed("k")
    for _ in 0..2 {
      expect run.create("A-1").status() == 429 and run.wait(30_000).status() == 200
    }

    expect run.create("A-1").status() == 201 and findings_in(run.finish()) == []
  })
}
