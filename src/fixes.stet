// Triagers say which products a finding affects, and record the fix for each.
import error
import json { Json }
import sql
import server/db { Tx }
import server/http
import server/row_ids { Id }
import server/verbs { Verbs }
import ./access { Findings, Login, Products, Triager }
import ./fields { Line }
import ./other_part { Record, refuse_if_only_others_have }
import ./recalculation { recalculate }
import ./wholes { Whole, whole_of }

pub fn add_routes(edit router: http.Router<Login>) {
  router.change("PUT /findings/:id/products/:product_id", add_product)
  router.change("DELETE /findings/:id/products/:product_id", remove_product)
  router.change("PUT /findings/:id/products/:product_id/fix", record_fix)
  router.change("DELETE /findings/:id/products/:product_id/fix", remove_fix)
}

fn add_product(triager: Triager, edit tx: Tx, id: Id<Findings>, product_id: Id<Products>) -> Whole {
  claim before Triager.affected(_, part) { part == id }

  _ = whole_of(triager.staff, edit tx, id)
  _ = error.found(tx.one<Int>("select id from {triager.products()} where id = {product_id}"))
  tx.execute("""
    insert into {triager.affected(id)} (finding_id, product_id) values ({id}, {product_id})
    on conflict (finding_id, product_id) do nothing
    """)
  recalculate(triager, edit tx, id)
}

fn listings_of(triager: Triager, product_id: Id<Products>) -> sql.Rows<Record> {
  "select finding_id from {access.affected(triager.staff)} where product_id = {product_id}"
}

fn fixes_for(triager: Triager, product_id: Id<Products>) -> sql.Rows<Record> {
  """
    select finding_id from {access.affected(triager.staff)}
    where product_id = {product_id} and fix_version is not null
    """
}

fn remove_product(
  triager: Triager,
  edit tx: Tx,
  id: Id<Findings>,
  product_id: Id<Products>,
) -> Whole {
  claim before Triager.affected(_, part) { part == id }

  refuse_if_only_others_have(triager.staff, edit tx, id, listings_of(triager, product_id))
  tx.must_change("delete from {triager.affected(id)} where product_id = {product_id}")
  recalculate(triager, edit tx, id)
}

data Fix is Json { version: Line }

fn record_fix(
  triager: Triager,
  edit tx: Tx,
  id: Id<Findings>,
  product_id: Id<Products>,
  fix: Fix,
) -> Whole {
  claim before Triager.affected(_, part) { part == id }

  refuse_if_only_others_have(triager.staff, edit tx, id, listings_of(triager, product_id))
  tx.must_change("""
    update {triager.affected(id)} set fix_version = {fix.version} where product_id = {product_id}
    """)
  recalculate(triager, edit tx, id)
}

fn remove_fix(triager: Triager, edit tx: Tx, id: Id<Findings>, product_id: Id<Products>) -> Whole {
  claim before Triager.affected(_, part) { part == id }

  // Fixes come first, so that a refusal names just the parts that have one, if any does.
  refuse_if_only_others_have(triager.staff, edit tx, id, fixes_for(triager, product_id))
  refuse_if_only_others_have(triager.staff, edit tx, id, listings_of(triager, product_id))
  tx.must_change("""
    update {triager.affected(id)} set fix_version = null where product_id = {product_id}
    """)
  recalculate(triager, edit tx, id)
}
