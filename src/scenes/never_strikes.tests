// A fault that others would always beat can't be attached.
import json
import server/scenarios { Reply }
import ../contract { Contract }
import ../faults { Fault, Trigger }
import ../helpers/drawn { DrawnFault, faults_in }
import ../helpers/orders { attach, attach_json, set_up, three_pages }
import ../helpers/people { admin }
import ../helpers/runs { begin, ids_on }
import ../helpers/sample_faults {
  NewFault, by_chance, create_failure, first_create_fails, list_failure, list_is_down, on_calls,
  pause, repeat_records, short_page, two_saves_are_hidden,
}
import ../main { with_server, with_unchecked_route }

with scenarios

fn is_blocked_by(reply: Reply, id: Int) -> Bool {
  reply.status() == 409
    and reply.text_at("error") == "never_strikes"
    and reply.text_at("message") == "this fault would never strike, since fault {id} is in its way"
}

test "a fault can't be attached behind one that strikes every call of its operation" {
  with_server(() => {
    every_page_repeats = by_chance(100, repeat_records(2))
    second_list_fails = on_calls([2], list_failure)
    (_, lead) = (set_up(three_pages, [every_page_repeats]), admin())
    expect is_blocked_by(attach(lead, second_list_fails), 2)
    expect is_blocked_by(attach(lead, by_chance(30, short_page(1))), 2)
    expect attach(lead, on_calls([2], create_failure)).status() == 201
    expect lead.get("/endpoints/orders").int_at("version") == 3

    _ = lead.post("/endpoints", `{"name":"other"}`)
    expect attach(lead, second_list_fails, endpoint: "other").status() == 201
    expect attach(lead, every_page_repeats, endpoint: "other").status() == 201
  })
}

test "a fault can't be attached if others name all of its calls between them" {
  with_server(() => {
    _ = set_up(three_pages, [two_saves_are_hidden, on_calls([3], pause(:create, seconds: 30))])
    lead = admin()
    expect is_blocked_by(attach(lead, on_calls([1, 3], create_failure)), 2)
    for when in [Trigger.calls([3, 4]), :percent(99), :calls([5])] {
      expect attach(lead, NewFault { effect: create_failure, when }).status() == 201
    }

    expect lead.get("/endpoints/orders").int_at("version") == 6
  })
}

test "a fault's other refusals come before the one for never striking" {
  with_server(() => {
    (ann, lead) = (set_up(Contract {}, [list_is_down]), admin())
    expect attach(ann, list_is_down).status() == 403
    malformed = `{"effect":{"kind":"failure","operation":"list"},"when":{"percent":101}}`
    expect attach_json(lead, malformed).status() == 400
    for _ in 3..=1_000 { _ = lead.put("/endpoints/orders/contract", "\{}") }
    expect attach(lead, list_is_down).text_at("error") == "quota"
  })
}

test "a saved endpoint keeps a fault that never strikes, and can still be edited" {
  with_unchecked_route(() => {
    lead = admin()
    script = json.encode([
      by_chance(100, short_page(1)).with_id(2),
      on_calls([1], list_failure).with_id(3),
    ])
    expect lead.post("/unchecked", script).status() == 204
    expect lead.put("/endpoints/orders/contract", json.encode(three_pages)).status() == 200
    expect lead.get("/endpoints/orders/faults").json_at("faults") == script
    expect attach(lead, first_create_fails).status() == 201
    expect ids_on(begin(lead).list()) == [1]

    expect lead.delete("/endpoints/orders/faults/2").status() == 204
    expect begin(lead).list().status() == 500
  })
}

type LongScript = List<DrawnFault> where it.size <= 8

// Drawn chances are mostly tiny. This makes half of them certain, so that faults are often in each
// other's way, and the rest likely enough that a short search finds any call that can meet one.
fn with_high_chance(fault: NewFault) -> NewFault {
  :percent(percent) = fault.when else return fault
  by_chance(if percent % 2 == 0 { 100 } else { 30 }, fault.effect)
}

// This tries every turn that a drawn fault can name, and the one after.
fn is_ever_met(script: [Fault], fault: Fault) -> Bool {
  for seed in 0..1_000 {
    for turn in 1..=24 {
      met = faults.fault_for(script, seed, fault.effect.operation(), turn)
      if met?.id == fault.id { return true }
    }
  }

  false
}

test "a fault is attached just if some seed and call would meet it" (script: LongScript) {
  with_server(() => {
    (_, lead) = (set_up(Contract {}), admin())
    var kept = List<Fault>()
    for new in faults_in(script).map(with_high_chance) {
      fault = new.with_id(kept.size + 2)
      reply = attach(lead, new)
      if is_ever_met(kept + [fault], fault) {
        expect reply.status() == 201
        kept.push(fault)
      } else {
        rivals = kept.filter(other => other.effect.operation() == new.effect.operation())
        expect rivals.any(rival => is_blocked_by(reply, rival.id))
      }
    }

    listed = lead.get("/endpoints/orders/faults")
    expect listed.int_at("version") == kept.size + 1
    expect listed.json_at("faults") == json.encode(kept)
  })
}
