// Reading and keeping the list that a client hands in when it finishes.
import json
import tasks
import server/scenarios { kill, start }
import ../contract { Contract, Job }
import ../helpers/orders { attach, set_up }
import ../helpers/people { admin }
import ../helpers/runs { Run, begin, ids_from, outcome_in }
import ../helpers/sample_faults { first_create_fails, list_failure, on_calls }
import ../helpers/sample_jobs { import_job, usual_calls, usual_faults, usual_job }
import ../main { with_server }

with scenarios

test "a report keeps the list that was handed in, whatever is sent later" {
  with_server(() => {
    run = usual_calls(begin(set_up(usual_job, usual_faults)))
    as_given = ids_from(1, 10) + ids_from(8, 25)
    report = run.hand_in(as_given)
    expect report.json_at("imported") == json.encode(as_given)
    expect outcome_in(report) == ("failed", 75, ["duplicate_import [1,2] records [8,9,10]"])

    kill()
    start([])
    for ids in [ids_from(1, 25), ids_from(99, 99), List.filled(5_001, 1)] {
      expect run.hand_in(ids).body == report.body
    }

    expect run.finish("nope").body == report.body
    expect admin().get("{run.path}/report").body == report.body
  })
}

test "a list that's refused leaves its session as it was" {
  with_server(() => {
    run = usual_calls(begin(set_up(usual_job, usual_faults)))
    before = run.client.get(run.path).body
    for id in [28, 0, -1, Int.min_value(), Int.max_value()] {
      refusal = run.hand_in([27, id, 29])
      expect refusal.status() == 400 and refusal.text_at("error") == "not_shown"
      expect refusal.text_at("message") == "no call of this session gave record {id}"
    }

    for body in ["nope", "[1]", `{"imported":1}`, `{"imported":["1"]}`, `{"imported":[1.5]}`] {
      expect run.finish(body).status() == 400
      expect Run { ..run, client: admin() }.finish(body).status() == 404
    }

    expect run.hand_in(List.filled(5_001, 1)).status() == 400
    expect run.client.get(run.path).body == before and run.list().header("x-call") == "7"
    expect run.hand_in(List.filled(5_000, 1)).int_at("imported.size") == 5_000
  })
}

test "handing in a guess doesn't show whether a failure hid a save" {
  with_server(() => {
    (ann, lead) = (set_up(usual_job, usual_faults), admin())
    hidden = begin(ann)
    _ = lead.delete("/endpoints/orders/faults/2")
    _ = attach(lead, first_create_fails)
    plain = begin(ann)
    for run in [hidden, plain] { expect run.create("A", "a").status() == 500 }

    refusal = hidden.hand_in([26])
    expect refusal.status() == 400 and refusal.text_at("error") == "not_shown"
    expect plain.hand_in([26]).body == refusal.body

    expect hidden.create("A", "a").header("x-call") == "2"
    expect hidden.hand_in([26]).body
      == `{"grade":{"verdict":"incomplete","score":null,"calls":2,"faults_met":1},"findings":[],`
        + `"undone":{"create":["B"],"import":true},"imported":[26]}`
  })
}

test "lists that race to be handed in all get the one report" {
  with_server(() => {
    run = usual_calls(begin(set_up(usual_job, usual_faults)))
    replies =
      simulate(only: [], () => tasks.map_index(3, index => run.hand_in(ids_from(1, 24 + index))))
    saved = run.client.get("{run.path}/report")
    expect saved.int_at("imported.size") is 24..=26
    expect replies.all(reply => reply.body == saved.body)
  })
}

// ## Which bodies hand in a list

test "a finish with no list hands in nothing" {
  with_server(() => {
    ann = set_up(usual_job)
    for body in ["", "\{}", `{"imported":null}`, `{"imported":null,"note":"done"}`] {
      report = begin(ann).finish(body)
      expect report.status() == 200 and not report.contains("imported")
    }

    expect begin(ann).hand_in([]).json_at("imported") == "[]"
  })
}

test "a finish ignores its body if there's no import to do" {
  with_server(() => {
    ann = set_up(each(Contract {}, Contract { job: Job { create: ["A"] } }))
    plain = begin(ann).finish()
    for body in [`{"imported":[]}`, `{"imported":[9,9]}`, `{"imported":"all"}`, "nope"] {
      expect begin(ann).finish(body).body == plain.body
    }
  })
}

test "a list under a misspelled name is refused, and can then be handed in" {
  with_server(() => {
    ann = set_up(import_job, [on_calls([1], list_failure)])
    runs = List.filled_by(4, _ => begin(ann))
    for run in runs {
      for _ in 0..2 { run.sync() }
    }

    ids = json.encode(ids_from(1, 25))
    misspelled = `{"Imported":` + ids + "}"
    refusal = runs[0].finish(misspelled)
    expect refusal.status() == 400 and refusal.text_at("message").contains("imported")
    report = runs[0].finish(`{"note":"x","imported":` + ids + "}")
    expect report.json_at("grade") == `{"verdict":"passed","score":100,"calls":4,"faults_met":1}`
    expect runs[0].finish(misspelled).body == report.body

    for at, body in ["", "\{}", `{"imported":null}`] {
      expect runs[at + 1].finish(body).text_at("grade.verdict") == "incomplete"
    }
  })
}

type OtherName = near_miss | any_other(Text)
type OtherValue = ids | null | nested_list | deep | half_a_pair
type OtherFields = List<(OtherName, OtherValue)> where it.size <= 3
type ImportedField = absent | null | list

fn field_text(name: OtherName, value: OtherValue) -> Text {
  spelled: Text = match name {
    :near_miss => "imports"
    :any_other(text) => "{text.first_bytes(100)}_"
  }

  "{json.quote(spelled)}:" + match value {
    :ids => "[1]"
    :null => "null"
    :nested_list => `{"imported":[1]}`
    :deep => "[".repeat(200) + "]".repeat(200)
    :half_a_pair => `"\ud800"`
  }
}

test "an import is finished just by a body that has `imported`, or has no fields" (
  others: OtherFields,
  imported: ImportedField,
) {
  with_server(() => {
    ann = set_up(Contract { existing_records: 1, job: Job { imports: true } })
    var fields = others.map(((name, value)) => field_text(name, value))
    if imported is :null { fields.push(`"imported":null`) }
    if imported is :list { fields.push(`"imported":[1]`) }

    for opening in ["\{", " \{\n", "\u{feff}\{"] {
      run = begin(ann)
      run.sync()
      reply = run.finish(opening + fields.join(",") + "}")
      if imported is :absent and others.size > 0 {
        expect reply.status() == 400 and reply.text_at("message").contains("imported")
        expect run.hand_in([1]).json_at("imported") == "[1]"
      } else {
        expect reply.json_at("undone.import") == "{imported is not :list}"
      }
    }
  })
}
