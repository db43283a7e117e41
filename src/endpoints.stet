// The routes by which leads define practice endpoints.
import error
import json { Json }
import server/http { Created, Reply, Request, Response, Staff }
import server/verbs { Verbs }
import ./contract { Contract }
import ./state { database, EndpointName, Script }

pub fn add_routes(edit router: http.Router<Text>) { router.write("POST /endpoints", define) }

data NewEndpoint is Json { name: EndpointName, contract: Contract = Contract {} }
data EndpointView is Json { name: Text, version: Int, contract: Contract }

fn define(lead: Staff<Text>, request: Request, new: NewEndpoint) -> Response {
  database.write(request, lead, (state, _) => {
    if state.scripts.has((new.name, 1)) { fail error.conflict("that name is taken", code: "taken") }
    state.scripts.insert((new.name, 1), Script { contract: new.contract })
    Created(EndpointView { name: new.name, version: 1, contract: new.contract }).respond()
  })
}
