// The team's own products, which findings can affect.
import error
import json { Json }
import sql { Row }
import unicode
import server/db { Page, Tx }
import server/http { Created }
import server/row_ids { Id }
import server/verbs { Verbs }
import ./access { Login, Products, Staff, Triager }
import ./fields { Line, Paging }

pub fn add_routes(edit router: http.Router<Login>) {
  router.query("GET /products", list_products)
  router.change("POST /products", add_product)
}

data Product is Json, Row { id: Id<Products>, name: Text }

fn list_products(staff: Staff, edit tx: Tx, paging: Paging) -> Page<Product> {
  tx.page<Product>(access.products(staff), "id", paging.page())
}

data NewProduct is Json { name: Line }

fn add_product(triager: Triager, edit tx: Tx, new: NewProduct) -> Created<Product> {
  product = tx.execute_one<Product>("""
    insert into {triager.products()} (name, name_key)
    values ({new.name}, {unicode.name_key(new.name)})
    on conflict (name_key) do nothing returning *
    """)
    else fail error.conflict("a product already has that name", code: "name_taken")
  Created(product)
}
