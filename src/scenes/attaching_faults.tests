// Attaching, listing and detaching an endpoint's faults.
import json
import server/scenarios
import ../contract { Contract }
import ../faults { Failure, SaveThenFail }
import ../helpers/orders { attach, attach_json, set_up }
import ../helpers/people { admin, hire }
import ../helpers/sample_faults {
  NewFault, by_chance, first_save_is_hidden, on_calls, pause, repeat_records, short_page,
}
import ../main { with_server }

with scenarios

// Other tests write their faults with the server's own types, so they'd miss a changed name.
test "each kind of fault is read as README.md spells it, with its defaults" {
  with_server(() => {
    (_, lead) = (set_up(Contract {}), admin())
    spellings: List<(Text, NewFault)> = [
      (
        `{"effect":{"kind":"failure","operation":"create"},"when":{"calls":[1,3]}}`,
        on_calls([1, 3], :failure(Failure { operation: :create, status: 500 })),
      ),
      (
        `{"effect":{"kind":"failure","operation":"list","status":503},"when":{"percent":30}}`,
        by_chance(30, :failure(Failure { operation: :list, status: 503 })),
      ),
      (
        `{"effect":{"kind":"save_then_fail"},"when":{"calls":[2]}}`,
        on_calls([2], :save_then_fail(SaveThenFail { status: 500 })),
      ),
      (
        `{"effect":{"kind":"save_then_fail","status":504},"when":{"percent":30}}`,
        by_chance(30, :save_then_fail(SaveThenFail { status: 504 })),
      ),
      (
        `{"effect":{"kind":"pause","operation":"create","seconds":30},"when":{"calls":[4]}}`,
        on_calls([4], pause(:create, seconds: 30)),
      ),
      (
        `{"effect":{"kind":"short_page","size":0},"when":{"calls":[3]}}`,
        on_calls([3], short_page(0)),
      ),
      (
        `{"effect":{"kind":"repeat_records","count":2},"when":{"percent":100}}`,
        by_chance(100, repeat_records(2)),
      ),
    ]
    for (body, fault) in spellings {
      reply = attach_json(lead, body)
      expect reply.status() == 201 and json.decode<NewFault>(reply.body) == fault
    }
  })
}

test "a lead attaches and detaches faults, which developers can't see" {
  with_server(() => {
    (lead, ann) = (admin(), hire("ann", "developer"))
    _ = lead.post("/endpoints", `{"name":"orders"}`)
    expect attach(lead, first_save_is_hidden).int_at("id") == 2
    expect attach(lead, on_calls([2], pause(:create, seconds: 30))).int_at("id") == 3
    expect lead.delete("/endpoints/orders/faults/2").status() == 204
    expect lead.delete("/endpoints/orders/faults/2").status() == 404
    _ = lead.put("/endpoints/orders/contract", `{"tries":2}`)

    latest = lead.get("/endpoints/orders/faults")
    expect latest.int_at("version") == 5 and latest.int_at("faults.size") == 1
    expect latest.text_at("faults.0.effect.kind") == "pause"
    expect lead.get("/endpoints/orders/faults?version=3").int_at("faults.size") == 2

    expect ann.get("/endpoints/orders/faults").status() == 403
    expect attach(ann, first_save_is_hidden).status() == 403
    expect not ann.get("/endpoints/orders").contains("pause")
  })
}

test "a fault that makes no sense is refused, and so is one too many" {
  with_server(() => {
    lead = admin()
    _ = lead.post("/endpoints", `{"name":"orders"}`)
    bodies = [
      `{"effect":{"kind":"explode"},"when":{"calls":[1]}}`,
      `{"effect":{"kind":"save_then_fail","status":400},"when":{"calls":[1]}}`,
      `{"effect":{"kind":"save_then_fail"},"when":{"calls":[0]}}`,
      `{"effect":{"kind":"save_then_fail"},"when":{"percent":101}}`,
      `{"effect":{"kind":"save_then_fail"}}`,
    ]
    for body in bodies { expect attach_json(lead, body).status() == 400 }

    for turn in 1..=32 {
      expect attach(lead, on_calls([turn], pause(:create, seconds: 30))).status() == 201
    }

    for turn in [1, 33] {
      refusal = attach(lead, on_calls([turn], pause(:create, seconds: 30)))
      expect refusal.status() == 409 and refusal.text_at("error") == "quota"
    }
  })
}
