// Reading a long list a page at a time.
import server/scenarios
import ./api { add_product, column }
import ./harness { admin, triager, with_server }

with scenarios

test "a list has 100 items, and a `next` that leads to the rest" {
  with_server(() => {
    for n in 1..=101 { _ = add_product("Model {n}") }
    page = triager().get("/products")
    expect column(page, "items", "name") == List.filled_by(100, at => "Model {at + 1}")
    rest = triager().get("/products?after={page.text_at("next")}")
    expect column(rest, "items", "name") == ["Model 101"]
  })
}

test "each list refuses a bad `limit` or `after`" {
  with_server(() => {
    for list in ["products", "findings", "reports", "accounts"] {
      expect admin().get("/{list}?limit=100").status() == 200
      for query in ["limit=0", "limit=101", "after=x"] {
        expect admin().get("/{list}?{query}").status() == 400
      }
    }
  })
}
