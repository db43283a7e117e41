// Starts the real server on a simulated network, disk and clock, for the tests in scenes/.
import error
import json
import server/scenarios
import server/verbs { Verbs }
import ./contract { Contract }
import ./faults { Fault }

const admin_settings = ["ADMIN_NAME=admin", "ADMIN_PASSWORD=admin password"]

pub fn with_server(scene: fn()) { scenarios.run(main, settings: admin_settings, scene) }

fn exit_code_of(run: fn() fails error.Error | settings.Invalid) -> u8 {
  run() catch e {
    Log.line("{e}")
    return 1
  }

  0
}

// ## A server that can save what an earlier release could

pub fn with_unchecked_route(scene: fn()) {
  scenarios.run(() => exit_code_of(serve_with_unchecked_route), settings: admin_settings, scene)
}

fn serve_with_unchecked_route() {
  with saved_state.Store = database.open() {
    members.add_admin_from_env("ADMIN_NAME", "ADMIN_PASSWORD", database, role: Role.admin.rank)
    http_config = http.Config { staff_role: Role.lead.rank }
    http.serve("127.0.0.1", scenarios.port, http_config, sign_in, http.coded_errors, router => {
      add_routes(edit router)
      router.write("POST /unchecked", save_unchecked)
    }, store: database.upkeep())
  }
}

// Saves an endpoint with any faults at all, as earlier releases could.
fn save_unchecked(lead: http.Staff<Text>, body: json.Doc) {
  script = state.Script { contract: Contract {}, faults: body.root().decode<List<Fault>>() }
  database.change(lead, (saved, _) => {
    saved.scripts.insert(("orders", 3), script)
    saved.latest_versions.put("orders", 3)
  })
}

// ## A server for the library's search of requests

pub fn with_server_to_search(scene: fn()) {
  scenarios.run(main_to_search, settings: admin_settings, scene)
}

fn main_to_search() -> u8 { exit_code_of(() => serve(ScriptedAs502 {})) }

// The search fails on any 500, even from a fault that it attached itself. So it's sent those
// as 502. They have a call's number, which a real failure never does.
data ScriptedAs502 {}

ScriptedAs502 is http.Order<Text> {
  fn answer(self, edit arrived: http.Arrived<Text>, steps: http.OrderSteps<Text>) -> http.Response {
    reply = http.UsualOrder {}.answer(edit arrived, steps)
    is_scripted = reply.status == 500 and reply.get_header("x-call") is not none
    if is_scripted { http.empty(502) } else { reply }
  }
}
