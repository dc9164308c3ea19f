// Each part of a merged finding keeps its own links, products and fixes.
import server/scenarios
import ./api {
  add_account, add_finding, add_product, affect, change_link, credits, finding, fix, is_fixed, link,
  merge, parts_named, promise, separate, submit, unaffect, unfix, unlink, which_lid,
}
import ./harness { stored_work, with_server }

with scenarios

test "a report can't be unlinked by the id of a part that doesn't have it" {
  with_server(() => {
    (anns, bos) = (submit(add_account("ann", :reporter)), submit(add_account("bo", :reporter)))
    (a, b) = (add_finding(), add_finding())
    _ = (link(b, anns), link(b, bos), promise(anns, "2099-03-01"), merge(b, a))
    expect parts_named(unlink(a, anns)) == [b]
    expect separate(b).text_at("disclose_on") == "2099-03-01"
    expect credits(b) == "ann first, bo duplicate"
  })
}

test "a fix is recorded only by the id of a part that lists its product" {
  with_server(() => {
    (kettle, a, b) = (add_product("Kettle"), add_finding(), add_finding())
    _ = (affect(b, kettle), fix(b, kettle, "1.0"), merge(b, a))
    expect parts_named(fix(a, kettle, "2.0")) == [b] and parts_named(unfix(a, kettle)) == [b]
    expect fix(b, kettle, "2.1").status() == 200

    _ = separate(b)
    expect finding(b).json_at("products.0.fixes") == `["2.1"]`
    expect finding(a).json_at("products") == "[]" and not is_fixed(finding(a))
  })
}

test "a product is removed only by the id of a part that lists it" {
  with_server(() => {
    (kettle, toaster, lamp) = (add_product("Kettle"), add_product("Toaster"), add_product("Lamp"))
    (a, b) = (add_finding(), add_finding())
    _ = (affect(b, kettle), affect(b, toaster), fix(b, toaster, "1.0"), merge(b, a))
    expect parts_named(unaffect(a, kettle)) == [b] and not is_fixed(finding(a))
    expect unaffect(a, lamp).status() == 404
    expect unaffect(b, kettle).status() == 200 and is_fixed(finding(a))
  })
}

test "taking back one part's fix leaves another's, which still counts" {
  with_server(() => {
    (kettle, a, b) = (add_product("Kettle"), add_finding(), add_finding())
    _ = (affect(a, kettle), fix(a, kettle, "2.0"), affect(b, kettle), fix(b, kettle, "1.0"))
    _ = merge(b, a)
    expect unfix(a, kettle).status() == 200 and is_fixed(finding(a))
    expect finding(a).json_at("products.0.fixes") == `["1.0"]`
    expect parts_named(unfix(a, kettle)) == [b]
    expect unfix(b, kettle).status() == 200 and not is_fixed(finding(a))
    expect unfix(b, kettle).status() == 200
  })
}

test "unlinking a report from one part leaves its link to another, which still counts" {
  with_server(() => {
    (anns, bos) = (submit(add_account("ann", :reporter)), submit(add_account("bo", :reporter)))
    (a, b) = (add_finding(), add_finding())
    _ = (link(a, anns), link(b, anns), link(a, bos), merge(b, a))
    expect parts_named(unlink(b, bos)) == [a]
    expect unlink(a, anns).status() == 200 and credits(a) == "ann first, bo duplicate"
    expect finding(a).json_at("credits.0.linked_to") == "[{b}]"

    _ = separate(b)
    expect credits(b) == "ann first" and credits(a) == "bo first"
  })
}

test "a refusal names each part that has the record, in rising order, and no other finding" {
  with_server(() => {
    (kettle, report) = (add_product("Kettle"), submit(add_account("ann", :reporter)))
    for _ in 1..=11 { _ = add_finding() }
    _ = (merge(9, 10), merge(10, 3), merge(2, 3), merge(4, 3))
    for id in [10, 11, 2, 9] { _ = (link(id, report), affect(id, kettle)) }
    _ = fix(11, kettle)

    // Finding 11 isn't one of the parts, so none of them has a fix yet.
    before = stored_work()
    for id in [3, 4] {
      replies = [
        change_link(id, report, which_lid),
        unlink(id, report),
        unaffect(id, kettle),
        fix(id, kettle),
        unfix(id, kettle),
      ]
      for reply in replies { expect parts_named(reply) == [2, 9, 10] }
    }

    for id in [1, 99] {
      replies = [
        change_link(id, report, which_lid),
        unlink(id, report),
        unaffect(id, kettle),
        fix(id, kettle),
        unfix(id, kettle),
      ]
      for reply in replies { expect reply.status() == 404 }
    }

    expect stored_work() == before
    _ = (fix(10, kettle), fix(2, kettle))
    for id in [3, 4, 9] { expect parts_named(unfix(id, kettle)) == [2, 10] }
  })
}
