// A search through every route for a request that breaks the server.
import server/access_test { Customer }
import server/request_search
import server/scenarios
import /src/hardware { Hardware }
import /src/main { with_server }
import ./steps { agent, move, office, open, pay, register, report, retire_dead, reverse, swap_to }

with scenarios

// Passes through every route that saves, so that the search has an example of each.
fn set_up_customer(name: Str) -> Customer {
  id = name.upper_ascii()
  serials = ["{id}-1", "{id}-2", "{id}-3", "{id}-4"]
  for serial in serials { expect register(serial).status() == 201 }
  expect open(id, serials[0]).status() == 201
  var kit = Hardware { serial: serials[0] }
  _ = pay("{id}-R1", 350, id)
  expect kit.enter(pay("{id}-R2", 150, id).text_at("code.digits"))
  expect report(kit).status() == 200
  expect register("{id}-5").status() == 201 and open("{id}-B", "{id}-5").status() == 201
  expect move("{id}-R2", "{id}-B", "{id}-R3").status() == 201
  expect reverse("{id}-R3").status() == 201
  for at in [1, 0, 2] { expect swap_to(serials[at], id).status() == 201 }
  expect retire_dead(serials[1], 0).status() == 200
  Customer { people: [office(), agent()] }
}

test "no request breaks a rule, panics or gets a 500" (seed: request_search.Seed) {
  set_time_limit(120s)
  request_search.run(with_server, seed, set_up_customer)
}
