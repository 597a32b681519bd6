import server/access_test { Customer }
import server/request_search
import server/scenarios { anonymous }
import ./scenes { Sketch, staff }

// Uses each route once, for the search to vary.
fn set_up(name: Str) -> Customer {
  dataset = "/datasets/{name}"
  file = "{dataset}/files/west"
  _ = staff().put(dataset, Sketch {}.grid())
  _ = staff().put(file, Sketch { longitude: `{"values":[180]}` }.array())
  _ = staff().call_with_bytes("PUT", "{file}/data", "ab".repeat(27))
  slice = anonymous().get("{dataset}/slice?longitude=90..-90&depth=0..10&time=2026-01-02")
  expect anonymous().get(slice.text_at("url")).status() == 200
  _ = staff().put("{dataset}-spare", Sketch {}.grid())
  _ = staff().delete("{dataset}-spare")
  Customer { people: [staff()] }
}

test "no sequence of requests breaks a rule, panics or gets a 500" (seed: request_search.Seed)
    with scenarios {
  request_search.run(scenes.with_server, seed, set_up)
}
