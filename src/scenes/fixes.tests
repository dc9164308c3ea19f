// Products, and when a finding counts as fixed.
import server/scenarios
import ./api {
  act_on, add_account, add_finding, add_product, affect, column, finding, fix, is_fixed, link,
  merge, separate, submit, unaffect, unfix,
}
import ./harness { is_refused, triager, with_server }

with scenarios

test "a product is listed once, however it's spelled" {
  with_server(() => {
    _ = add_product("Kettle")
    expect triager().post("/products", `{"name":" KETTLE"}`).status() == 409
    expect column(add_account("sam", :staff).get("/products"), "items", "name") == ["Kettle"]
  })
}

test "a merged finding is fixed only when every product is" {
  with_server(() => {
    (kettle, lamp) = (add_product("Kettle"), add_product("Lamp"))
    (a, b) = (add_finding(), add_finding())
    expect not is_fixed(finding(a))
    expect fix(a, kettle).status() == 404 and affect(a, 99).status() == 404
    expect not is_fixed(affect(a, kettle)) and not is_fixed(affect(b, lamp))
    expect is_fixed(fix(a, kettle))
    expect column(triager().get("/findings?is_fixed=false"), "items", "id") == ["2"]

    expect not is_fixed(merge(b, a))
    expect finding(a).json_at("products")
      == `[{"id":1,"name":"Kettle","listed_by":[1],"fixes":["2.1"]},`
        + `{"id":2,"name":"Lamp","listed_by":[2],"fixes":[]}]`
    expect is_refused("update finding set is_fixed = true where id = 1")

    expect is_fixed(fix(b, lamp))
    expect not is_fixed(unfix(b, lamp))
    expect is_fixed(unaffect(b, lamp))
    expect is_refused("update affected set fix_version = null")
  })
}

test "a finding that was merged by mistake doesn't leave with the other's fix" {
  with_server(() => {
    (kettle, a, b) = (add_product("Kettle"), add_finding(), add_finding())
    _ = (affect(a, kettle), affect(b, kettle), merge(b, a))
    expect is_fixed(fix(a, kettle))
    expect not is_fixed(separate(b)) and is_fixed(finding(a))
  })
}

test "a fix keeps its version through a merge, unless a triager records another" {
  with_server(() => {
    (kettle, a, b, c) = (add_product("Kettle"), add_finding(), add_finding(), add_finding())
    _ = (affect(b, kettle), fix(b, kettle, "1.0"), affect(c, kettle), fix(c, kettle, "1.5"))
    _ = (merge(b, a), merge(c, a))
    expect finding(a).json_at("products.0.fixes") == `["1.0","1.5"]`
    _ = separate(c)
    expect finding(c).json_at("products.0.fixes") == `["1.5"]`

    _ = (fix(b, kettle, "2.0"), separate(b))
    expect finding(b).json_at("products.0.fixes") == `["2.0"]`
    expect finding(a).json_at("products") == "[]"
  })
}

test "a large merged finding can be given its last fix" {
  set_time_limit(2m)
  (products, splits) = each((500, 50), (100, 250), (1000, 40))
  with_server(() => {
    (ann, bo) = (add_account("ann", :reporter), add_account("bo", :reporter))
    (a, last) = (add_finding(), splits + 1)
    expect not is_refused("""
      insert into product (name, name_key)
      select n::text, n::text from generate_series(1, {products}::bigint) n
      """)
    expect not is_refused("""
      insert into finding (summary, merged_into, head_id)
      select 'Split off', {a}, {a} from generate_series(1, {splits}::bigint)
      """)
    expect not is_refused("""
      insert into affected (finding_id, product_id, fix_version)
      select finding.id, product.id, case when finding.id = {last} and product.id < {products} then '1' end
      from finding, product order by finding.id, product.id
      """)
    _ = (link(2, submit(ann)), link(last, submit(bo)))
    expect not is_fixed(finding(a))

    fixed = fix(last, products)
    expect fixed.status() == 200 and is_fixed(fixed)
    expect act_on(ann, 1, "withdraw").status() == 200
    expect bo.get("/reports/2").text_at("findings.0.credit") == "first"
    expect unfix(last, 1).json_at("is_fixed") == "false"
  })
}
