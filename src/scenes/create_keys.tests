// A retry with the same request key never creates a second record.
import random
import tasks
import server/scenarios { kill, start }
import ../contract { Contract }
import ../faults { Seed }
import ../helpers/orders { set_up, three_pages }
import ../helpers/runs { begin, findings_in, passing_report }
import ../helpers/sample_faults { first_save_is_hidden }
import ../main { with_server }

with scenarios

test "a retry after a hidden save makes a second record, unless it has the same key" {
  with_server(() => {
    ann = set_up(Contract {}, [first_save_is_hidden])
    (careless, careful) = (begin(ann), begin(ann))
    expect careless.create("A-1").status() == 500 and careless.create("A-1").int_at("id") == 2
    expect careful.create("A-1", "k").status() == 500

    // A key outlasts a restart, and any amount of either kind of time.
    kill()
    start([])
    scenarios.wait(72h)
    _ = careful.wait(2_592_000_000)
    retry = careful.create("A-1", "k")
    expect retry.status() == 201 and retry.header("x-call") == "2"
    expect retry.body == `{"id":1,"fields":{"reference":"A-1"}}`
  })
}

test "a key is for one record in one session, however its JSON is laid out" {
  with_server(() => {
    ann = set_up(Contract {})
    run = begin(ann)
    expect run.send(`{"reference":"A-1","pesos":5}`, "k").int_at("id") == 1
    expect run.send(`{ "pesos": 5, "reference": "A-1" }`, "k").int_at("id") == 1
    expect run.send(`{"reference":"A-1","pesos":6}`, "k").text_at("error") == "key_reused"
    expect run.create("A-2", "other").int_at("id") == 2
    expect begin(ann).create("B-1", "k").status() == 201
  })
}

test "a key works at each edge of what's allowed" {
  with_server(() => {
    run = begin(set_up(Contract {}))
    for index, key in ["k".repeat(255), "k", "K", `"k"`, "k, k", "año"] {
      for _ in 0..2 {
        expect run.create("A-{index}", key).int_at("id") == index + 1
      }
    }

    expect run.create("B-1", "k".repeat(256)).status() == 400
    expect run.create("B-1", "").int_at("id") == 7 and run.create("B-1", "").int_at("id") == 8
  })
}

test "calls that race under one key make one record" {
  with_server(() => {
    run = begin(set_up(Contract {}, [first_save_is_hidden]))
    replies = simulate(only: [], () => tasks.map_index(3, _ => run.create("A-1", "k")))
    expect replies.map(reply => reply.status()).sorted() == [201, 201, 500]
    expect replies.map(reply => reply.header("x-call")).sorted() == ["1", "2", "3"]
    expect run.create("A-2").int_at("id") == 2
  })
}

// ## Whether a retry has the same record

test "a reference is the same work however its JSON spells it" {
  with_server(() => {
    run = begin(set_up(Contract {}))
    (plain, escaped) = (`{"reference":"Año"}`, `{"reference":"A\u00f1o"}`)
    expect run.send(plain, "k").int_at("id") == 1 and run.send(escaped, "k").int_at("id") == 1
    expect run.send(escaped).int_at("id") == 2
    expect findings_in(run.finish()) == ["duplicate_creation [1,3]"]
  })
}

fn odd_record(value: Str) -> Text { `{"reference":"A-1","odd":` + value + "}" }

test "an odd record can be retried and listed, unless its JSON is ambiguous" {
  with_server(() => {
    ann = set_up(Contract {})
    for value in ["[".repeat(2_000) + "]".repeat(2_000), "1e999", "-0", "9".repeat(400)] {
      run = begin(ann)
      for _ in 0..2 { expect run.send(odd_record(value), "k").status() == 201 }
      expect run.list().body
        == `{"records":[{"id":1,"fields":{"odd":` + value + `,"reference":"A-1"}}],"next":null}`
    }

    for value in [`"\ud800"`, `{"a":1,"a":2}`] {
      expect begin(ann).send(odd_record(value), "k").status() == 400
    }
  })
}

fn in_lists(depth: Size, value: Str) -> Text { "[".repeat(depth) + value + "]".repeat(depth) }

test "a retry may reorder fields that are deep in its record" {
  with_server(() => {
    ann = set_up(three_pages, [first_save_is_hidden])
    for depth in [99, 2_000] {
      run = begin(ann)
      replies = [`{"x":1,"y":2}`, `{"y":2,"x":1}`, `{"y":1,"x":2}`].map(
        fields => run.send(`{"reference":"A","a":` + in_lists(depth, fields) + "}", "k")
      )
      expect replies.map(reply => reply.status()) == [500, 201, 409]
      expect replies[2].text_at("error") == "key_reused"
      expect run.finish().body == passing_report(calls: 3, faults_met: 1)
    }
  })
}

// The shape depends only on `depth`, and each object's order is drawn.
fn nested_record(core: Str, depth: Int, edit rng: random.Rng) -> Text {
  var value: Text = core
  for level in 0..depth {
    var fields: List<Text> = [`"a":0`, `"b":` + value]
    rng.shuffle(edit fields)
    value = if level % 3 == 0 { "[{value}]" } else { "\{" + fields.join(",") + "}" }
  }

  odd_record(value)
}

test "at any depth, a retry gets its record just if it has the same fields" (seed: Seed) {
  with_server(() => {
    var rng = random.new(seed)
    (run, depth) = (begin(set_up(Contract {})), rng.below(450))
    first = run.send(nested_record(`{"x":"ñ","y":[1,2]}`, depth, edit rng), "k")
    expect first.status() == 201
    for same in [`{"x":"ñ","y":[1,2]}`, `{ "y": [1, 2], "\u0078": "\u00f1" }`] {
      expect run.send(nested_record(same, depth, edit rng), "k").body == first.body
    }

    for other in [
      `{"x":"ñ","y":[2,1]}`,
      `{"x":"ñ","y":[1.0,2]}`,
      `{"y":"ñ","x":[1,2]}`,
      `{"x":"ñ"}`,
    ] {
      expect run.send(nested_record(other, depth, edit rng), "k").text_at("error") == "key_reused"
    }
  })
}
