// Triagers say which products a finding affects, and record the fix for each.
import error
import json { Json }
import server/db { Tx }
import server/http
import server/row_ids { Id }
import server/verbs { Verbs }
import ./access { Findings, Login, Products, Triager }
import ./fields { Line }
import ./groups { Head }

pub fn add_routes(edit router: http.Router<Login>) {
  router.change("PUT /findings/:id/products/:product_id", add_product)
  router.change("DELETE /findings/:id/products/:product_id", remove_product)
  router.change("PUT /findings/:id/products/:product_id/fix", record_fix)
  router.change("DELETE /findings/:id/products/:product_id/fix", remove_fix)
}

fn add_product(triager: Triager, edit tx: Tx, id: Id<Findings>, product_id: Id<Products>) -> Head {
  _ = groups.head_of(triager.staff, edit tx, id)
  _ = error.found(tx.one<Int>("select id from {triager.products()} where id = {product_id}"))
  tx.execute("""
    insert into {triager.affected()} (finding_id, product_id) values ({id}, {product_id})
    on conflict (finding_id, product_id) do nothing
    """)
  groups.recalculate(triager, edit tx, id)
}

fn remove_product(
  triager: Triager,
  edit tx: Tx,
  id: Id<Findings>,
  product_id: Id<Products>,
) -> Head {
  parts = groups.with_merged(triager.staff, edit tx, id)
  tx.must_change("""
    delete from {triager.affected()} where finding_id = any({parts}) and product_id = {product_id}
    """)
  groups.recalculate(triager, edit tx, id)
}

data Fix is Json { version: Line }

// If this finding lists the product itself, the fix is its alone, so that a finding which was
// merged in by mistake doesn't leave with it. Otherwise it goes to the merged findings that list
// it.
fn record_fix(
  triager: Triager,
  edit tx: Tx,
  id: Id<Findings>,
  product_id: Id<Products>,
  fix: Fix,
) -> Head {
  listings = triager.affected().where("product_id = {product_id}")
  is_listed = tx.one<Int>("select product_id from {listings} where finding_id = {id}") is not none
  parts: List<Id<Findings>> = if is_listed {
    [id]
  } else {
    groups.with_merged(triager.staff, edit tx, id)
  }

  tx.must_change(
    "update {listings} set fix_version = {fix.version} where finding_id = any({parts})"
  )
  groups.recalculate(triager, edit tx, id)
}

fn remove_fix(triager: Triager, edit tx: Tx, id: Id<Findings>, product_id: Id<Products>) -> Head {
  parts = groups.with_merged(triager.staff, edit tx, id)
  tx.must_change("""
    update {triager.affected()} set fix_version = null
    where finding_id = any({parts}) and product_id = {product_id}
    """)
  groups.recalculate(triager, edit tx, id)
}
