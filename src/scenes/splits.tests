// Splitting reports off to a new finding.
import server/scenarios { TestClient }
import ./api {
  act_on, add_account, add_finding, add_product, affect, awaited, change_link, column, credits,
  finding, fix, from_report, from_supplement, is_fixed, link, merge, parts_named, plain_link,
  promise, separate, split, split_body, submit, submit_incomplete, supplement, unlink, which_lid,
}
import ./harness { stored_work, triager, with_key, with_server }

with scenarios

// Returns the new finding's id.
fn split_off(id: Int, reports: [Int]) -> Int {
  reply = split(id, reports)
  expect reply.status() == 201
  reply.int_at("id")
}

// Ann's, Bo's and Cy's reports, which are 1, 2 and 3, are linked to the finding that's returned. It
// affects Kettle and Toaster, which are 1 and 2.
fn set_up_two_flaws() -> (TestClient, TestClient, TestClient, Int) {
  ann = add_account("ann", :reporter)
  (bo, cy, a) = (add_account("bo", :reporter), add_account("cy", :reporter), add_finding())
  for reporter in [ann, bo, cy] { _ = link(a, submit(reporter)) }
  for name in ["Kettle", "Toaster"] { _ = affect(a, add_product(name)) }
  _ = (promise(1, "2099-03-01"), promise(3, "2099-06-01"))
  (ann, bo, cy, a)
}

test "after a split, each finding has the credits and the date of its own reports" {
  with_server(() => {
    (_, bo, _, a) = set_up_two_flaws()
    reply = split(a, [2, 3])
    expect reply.status() == 201
    expect reply.body
      == `{"id":2,"summary":"Lid","first_report_id":2,"disclose_on":"2099-06-01","is_fixed":false}`
    expect credits(2) == "bo first, cy duplicate" and credits(a) == "ann first"
    expect finding(a).text_at("disclose_on") == "2099-03-01"
    expect finding(a).text_at("summary") == "A made-up defect"
    expect column(bo.get("/reports/2"), "findings", "credit") == ["first"]
  })
}

test "a finding that's split off has the old one's products, and none of its fixes" {
  with_server(() => {
    (ann, _, _, a) = set_up_two_flaws()
    _ = (fix(a, 1, "1.1"), fix(a, 2, "1.2"))
    (versions, n) = (finding(a).json_at("products"), split_off(a, [1]))
    expect is_fixed(finding(a)) and credits(a) == "bo first, cy duplicate"
    expect finding(a).text_at("disclose_on") == "2099-06-01"
    expect finding(n).json_at("products")
      == `[{"id":1,"name":"Kettle","listed_by":[2],"fixes":[]},`
        + `{"id":2,"name":"Toaster","listed_by":[2],"fixes":[]}]`
    expect finding(n).text_at("disclose_on") == "2099-03-01"
    expect ann.get("/reports/1").json_at("findings")
      == `[{"credit":"first","is_fixed":false,"links":[` + plain_link + `]}]`

    expect not is_fixed(fix(n, 1)) and is_fixed(fix(n, 2))
    expect finding(a).json_at("products") == versions
  })
}

test "a link that's split off keeps its label and its question, answered or not" {
  with_server(() => {
    (ann, _, cy, a) = set_up_two_flaws()
    _ = (change_link(a, 1, `{"label":"Lid","question":"Which lid?"}`), supplement(ann, 1))
    _ = change_link(a, 3, `{"question":"Which model?"}`)
    before = (ann.get("/reports/1").body, cy.get("/reports/3").body)

    n = split_off(a, [1, 3])
    expect finding(n).json_at("first_report_id") == "null"
    expect credits(n) == "ann needs_info, cy needs_info"
    expect (ann.get("/reports/1").body, cy.get("/reports/3").body) == before
    expect awaited(ann, 1) == ["triager"] and awaited(cy, 3) == ["reporter"]
  })
}

test "a link that's split off keeps its time, and its report keeps its other links" {
  with_server(() => {
    (ann, _, _, a) = set_up_two_flaws()
    (_, added, b) = (change_link(a, 1, which_lid), supplement(ann, 1), add_finding())
    _ = (change_link(a, 1, from_supplement), link(b, 1, from_report))

    n = split_off(a, [1, 3])
    expect credits(n) == "cy first, ann duplicate" and credits(b) == "ann first"
    expect finding(n).text_at("credits.1.counts_at") == added.text_at("added_at")
  })
}

test "all of a finding's reports can be split off, even those that don't qualify" {
  with_server(() => {
    (ann, _, cy, a) = set_up_two_flaws()
    _ = act_on(ann, 1, "withdraw")
    n = split_off(a, [1, 2, 3])
    emptied = finding(a)
    expect credits(a) == "" and column(emptied, "products", "name") == ["Kettle", "Toaster"]
    expect emptied.json_at("first_report_id") == "null" and emptied.json_at("disclose_on") == "null"
    expect credits(n) == "ann not_qualified, bo first, cy duplicate"
    expect finding(n).text_at("disclose_on") == "2099-03-01"

    // The new finding can be split and merged in its turn.
    _ = (act_on(triager(), 2, "reject"), link(n, submit_incomplete(cy)))
    next = split_off(n, [4, 2])
    expect credits(next) == "bo not_qualified, cy not_qualified"
    expect merge(n, a).int_at("first_report_id") == 3
  })
}

test "a split that's refused changes nothing" {
  with_server(() => {
    (ann, _, _, a) = set_up_two_flaws()
    (sam, dis) = (add_account("sam", :staff), submit(add_account("di", :reporter)))
    _ = link(add_finding(), dis)
    before = stored_work()
    expect split(a, [2, dis]).status() == 404 and split(99, [2]).status() == 404
    for unknown in [99, 0, -1, Int.max_value()] { expect split(a, [2, unknown]).status() == 404 }
    expect split(a, List.filled_by(100, at => at + 1)).status() == 404

    bad_bodies: List<Text> = [
      split_body([]),
      split_body([2, 2]),
      split_body([2, 3, 2]),
      split_body(List.filled_by(101, at => at + 1)),
      split_body([2], " "),
      split_body([2], "é".repeat(201)),
      split_body([2], "a\0b"),
      `{"summary":"Lid"}`,
      `{"report_ids":[2]}`,
      `{"summary":"Lid","report_ids":null}`,
      `{"summary":"Lid","report_ids":2}`,
      `{"summary":"Lid","report_ids":[null]}`,
      `{"summary":"Lid","report_ids":["2"]}`,
      `{"summary":"Lid","report_ids":[2.5]}`,
      `{"summary":"Lid","report_ids":[2],"colour":"red"}`,
      "",
    ]
    for body in bad_bodies {
      expect triager().post("/findings/{a}/split", body).status() == 400
    }

    expect split(99, []).status() == 400
    for other in [ann, sam] {
      expect other.post("/findings/{a}/split", split_body([1])).status() == 403
    }

    expect stored_work() == before
  })
}

test "a retry doesn't split twice, even if a reply is lost" {
  with_server(() => {
    (_, _, _, a) = set_up_two_flaws()
    (keyed, path) = (with_key(triager()), "/findings/{a}/split")
    _ = simulate(only: [:lost_reply], () => keyed.post(path, split_body([2])))
    (one, other) = (keyed.post(path, split_body([2])), keyed.post(path, split_body([2])))
    expect one.status() == 201 and other.status() == 201 and one.body == other.body
    expect column(triager().get("/findings"), "items", "id") == ["1", one.text_at("id")]
    expect split(a, [2]).status() == 404
  })
}

test "a split is refused if only other parts of a merged finding have one of its reports" {
  with_server(() => {
    (_, _, cy, a) = set_up_two_flaws()
    (b, c, apart) = (add_finding(), add_finding(), add_finding())
    (on_both, on_c, on_neither) = (submit(cy), submit(cy), submit(cy))
    _ = (link(c, on_both), link(c, on_c), link(b, on_both), link(b, 1))
    _ = (link(apart, on_c), link(apart, on_neither), merge(c, b), merge(b, a))

    before = stored_work()
    expect parts_named(split(a, [2, on_c])) == [c]
    expect parts_named(split(a, [1, on_c])) == [b, c]
    expect parts_named(split(a, [on_c, on_both])) == [b, c]
    expect parts_named(split(c, [on_c, 1])) == [a, b]
    expect split(a, [on_both, on_neither]).status() == 404
    expect stored_work() == before
  })
}

test "a split of one part leaves the others' links, and gives all of the whole's products" {
  is_by_head = each(false, true)
  with_server(() => {
    (_, _, _, a) = set_up_two_flaws()
    (b, lamp) = (add_finding(), add_product("Lamp"))
    _ = (link(b, 2, `{"label":"Cord"}`), affect(b, 1), fix(b, 1), affect(b, lamp))
    before = finding(b).body

    (part, whole) = if is_by_head { (b, a) } else { (a, b) }
    _ = merge(part, whole)
    n = split_off(a, [1, 3])
    expect credits(n) == "ann first, cy duplicate" and credits(whole) == "bo first"
    expect column(finding(n), "parts", "id") == ["{n}"]
    expect finding(n).json_at("credits.0.links.0.label") == "null"
    expect column(finding(n), "products", "name") == ["Kettle", "Toaster", "Lamp"]
    expect not is_fixed(fix(n, lamp)) and not is_fixed(fix(n, 2)) and is_fixed(fix(n, 1))

    _ = separate(part)
    expect finding(b).body == before and credits(a) == "bo first"
  })
}

// Ann's report, which is 1, is on the parts A and B. Bo's, which is 2, is on A, and Cy's on C.
fn set_up_report_on_two_parts() -> (TestClient, Int, Int, Int) {
  ann = add_account("ann", :reporter)
  _ = (submit(ann), submit(add_account("bo", :reporter)), submit(add_account("cy", :reporter)))
  (a, b, c) = (add_finding(), add_finding(), add_finding())
  _ = (link(a, 1), link(b, 1), link(a, 2), link(c, 3), merge(b, a), merge(c, a))
  (ann, a, b, c)
}

test "a split is refused if another part has one of its reports too" {
  with_server(() => {
    (ann, a, b, c) = set_up_report_on_two_parts()
    (unlinked, before) = (submit(ann), stored_work())
    expect parts_named(split(a, [1])) == [b] and parts_named(split(b, [1])) == [a]
    expect parts_named(split(a, [1, 2])) == [b] and parts_named(split(a, [1, 3])) == [b, c]
    expect split(a, [1, unlinked]).status() == 404 and split(a, [1, 1]).status() == 400
    expect stored_work() == before
  })
}

test "another part's link stops a split, even if it's waiting or its report is closed" {
  with_server(() => {
    (ann, a, b, _) = set_up_report_on_two_parts()
    expect change_link(b, 1, which_lid).status() == 200 and parts_named(split(a, [1])) == [b]
    expect act_on(ann, 1, "withdraw").status() == 200 and parts_named(split(a, [1])) == [b]
    expect credits(split_off(a, [2])) == "bo first" and credits(a) == "ann not_qualified, cy first"
  })
}

test "a report can be split off once it's unlinked from the other part" {
  with_server(() => {
    (ann, a, b, _) = set_up_report_on_two_parts()
    _ = unlink(b, 1)
    expect credits(split_off(a, [1])) == "ann first" and credits(a) == "bo first, cy duplicate"
    expect column(ann.get("/reports/1"), "findings", "credit") == ["first"]
  })
}

test "a report can be split off once the other part is separated" {
  with_server(() => {
    (_, a, b, _) = set_up_report_on_two_parts()
    _ = separate(b)
    expect credits(split_off(a, [1])) == "ann first" and credits(b) == "ann first"
    expect credits(a) == "bo first, cy duplicate"
  })
}

// This tries all 64 ways to link two reports to three parts, and splits them off each part.
test "a split takes its reports off the whole finding, or changes nothing" {
  set_time_limit(5m)
  (named, terms) = (each(0..3), each(from_report, which_lid))
  with_server(() => {
    ann = add_account("ann", :reporter)
    reports = [submit(ann), submit(ann)]
    _ = act_on(ann, reports[1], "withdraw")
    for n in 0..64 {
      parts = List.filled_by(3, _ => add_finding())
      _ = (merge(parts[2], parts[1]), merge(parts[1], parts[0]))
      for bit in 0..6 {
        if (n >> bit) % 2 == 1 { _ = link(parts[bit / 2], reports[bit % 2], terms) }
      }

      (before, reply) = (stored_work(), split(parts[named], reports))
      if reply.status() == 201 {
        expect credits(parts[named]) == ""
        expect column(finding(reply.int_at("id")), "credits", "report_id") == ["1", "2"]
      } else {
        is_only_on_named_part = n == 3 << (2 * named)
        expect not is_only_on_named_part and stored_work() == before
      }
    }
  })
}
