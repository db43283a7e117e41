// The routes by which leads define practice endpoints. An edit makes a new version and keeps the
// old ones, so that a seed which was tried once can always be tried again.
import error
import json { Json }
import server/http { Created, Reply, Request, Response, Staff }
import server/verbs { Verbs }
import ./accounts { Developer }
import ./contract { Contract }
import ./faults { Effect, Fault, Trigger }
import ./paging { Paging }
import ./state { database, EndpointName, Script, State }

const max_endpoints = 10_000
const max_versions = 1_000
const max_faults = 32

pub fn add_routes(edit router: http.Router<Text>) {
  router.read("GET /endpoints", list)
  router.write("POST /endpoints", define)
  router.read("GET /endpoints/:name", show)
  router.write("PUT /endpoints/:name/contract", change_contract)
  router.read("GET /endpoints/:name/faults", list_faults)
  router.write("POST /endpoints/:name/faults", attach_fault)
  router.write("DELETE /endpoints/:name/faults/:id", detach_fault)
}

// Returns that version of the endpoint and its script, or the latest if `wanted` is none.
pub fn find(state: State, name: Str, wanted: Int?) -> (Int, Script) {
  version = wanted else error.found(state.latest_versions.get(name))
  (version, error.found(state.scripts.get((name, version))))
}

// Developers see this, so it leaves out the faults.
data EndpointView is Json { name: Text, version: Int, contract: Contract }

fn view(name: Str, version: Int, script: Script) -> EndpointView {
  EndpointView { name, version, contract: script.contract }
}

data EndpointList { endpoints: List<EndpointView>, next: Text? }
EndpointList is Json { writes_null = true }

fn list(_: Developer, request: Request, paging: Paging) -> EndpointList {
  database.read(request, state => {
    page = state.latest_versions.all().page(paging.cursor, paging.limit, (name, version) => {
      view(name, version, find(state, name, version).1)
    })

    EndpointList { endpoints: page.items, next: page.next }
  })
}

data WantedVersion is http.Query { version: Int? }

fn show(_: Developer, request: Request, name: EndpointName, wanted: WantedVersion) -> EndpointView {
  database.read(request, state => {
    (version, script) = find(state, name, wanted.version)
    view(name, version, script)
  })
}

fn save_version(edit state: State, name: Str, version: Int, script: Script) -> EndpointView {
  if version > max_versions {
    fail error.conflict("this endpoint has too many versions, so define another", code: "quota")
  }

  state.scripts.insert((name, version), script)
  state.latest_versions.put(name, version)
  view(name, version, script)
}

data NewEndpoint is Json { name: EndpointName, contract: Contract = Contract {} }

fn define(lead: Staff<Text>, request: Request, new: NewEndpoint) -> Response {
  database.write(request, lead, (state, _) => {
    if state.latest_versions.has(new.name) {
      fail error.conflict("that name is taken", code: "taken")
    }

    if state.latest_versions.size() >= max_endpoints {
      fail error.conflict("there are too many endpoints", code: "quota")
    }

    Created(save_version(edit state, new.name, 1, Script { contract: new.contract })).respond()
  })
}

fn change_contract(
  lead: Staff<Text>,
  request: Request,
  name: EndpointName,
  contract: Contract,
) -> Response {
  database.write(request, lead, (state, _) => {
    (version, script) = find(state, name, none)
    http.json_of(200, save_version(edit state, name, version + 1, Script { ..script, contract }))
  })
}

// ## Faults

data FaultList is Json { version: Int, faults: List<Fault> }

fn list_faults(
  _: Staff<Text>,
  request: Request,
  name: EndpointName,
  wanted: WantedVersion,
) -> FaultList {
  database.read(request, state => {
    (version, script) = find(state, name, wanted.version)
    FaultList { version, faults: script.faults }
  })
}

data NewFault is Json { effect: Effect, when: Trigger }

fn attach_fault(
  lead: Staff<Text>,
  request: Request,
  name: EndpointName,
  new: NewFault,
) -> Response {
  database.write(request, lead, (state, _) => {
    (version, script) = find(state, name, none)
    if script.faults.size >= max_faults {
      fail error.conflict("this endpoint has too many faults", code: "quota")
    }

    fault = Fault { id: version + 1, effect: new.effect, when: new.when }
    _ = save_version(edit state, name, version + 1, Script {
      ..script,
      faults: script.faults + [fault],
    })

    // This comes last, so that a quota is refused first. Failing undoes the new version.
    if faults.in_the_way_of(fault, script.faults) is some(rival) {
      fail error.conflict(
        "this fault would never strike, since fault {rival.id} is in its way",
        code: "never_strikes",
      )
    }

    Created(fault).respond()
  })
}

fn detach_fault(lead: Staff<Text>, request: Request, name: EndpointName, id: Int) -> Response {
  database.write(request, lead, (state, _) => {
    (version, script) = find(state, name, none)
    if not script.faults.any(fault => fault.id == id) { fail error.not_found() }
    kept = script.faults.filter(fault => fault.id != id)
    _ = save_version(edit state, name, version + 1, Script { ..script, faults: kept })
    http.empty(204)
  })
}
