// The HTTP API.
import json { Json }
import server/http { Anyone, NoLimit, Request, Response }
import server/rules
import server/verbs { Verbs }
import ./bank { Bank }
import ./state { database }
import ./units { Flow, Name }

pub fn add_routes(edit router: http.Router<()>) {
  router.write("PUT /banks/:bank_name", set_demand)
}

data Demand is Json { demand: Flow }

// Creates the bank if it's new.
fn set_demand(_: Anyone<NoLimit>, request: Request, bank_name: Name, body: Demand) -> Response {
  database.write(request, rules.no_caller(), (state, _) => {
    status: u16 = if state.banks.has(bank_name) { 200 } else { 201 }
    state.banks.put(bank_name, Bank { demand: body.demand })
    http.json_of(status, body)
  })
}
