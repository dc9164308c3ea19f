// Adding, merging and separating findings.
import server/scenarios
import ./api {
  add_account, add_finding, add_product, affect, column, finding, fix, link, merge, promise,
  separate, statuses_of, submit, text_body,
}
import ./harness { is_refused, triager, with_server }
import ./timing { Delay, race }

with scenarios

test "triagers write findings, staff read them, and reporters do neither" {
  with_server(() => {
    (tess, sam, ann) = (triager(), add_account("sam", :staff), add_account("ann", :reporter))
    statuses = [tess, sam, ann].map(each => each.post("/findings", `{"summary":"Old"}`).status())
    expect statuses == [201, 403, 403]
    expect tess.patch("/findings/1", `{"summary":"New"}`).status() == 200
    expect sam.get("/findings/1").text_at("summary") == "New"
    expect sam.get("/findings/2").status() == 404
    expect ann.get("/findings/1").status() == 403 and ann.get("/findings").status() == 403
  })
}

test "a separated finding takes along what was merged into it" {
  with_server(() => {
    (a, b, c, d) = (add_finding(), add_finding(), add_finding(), add_finding())
    for (id, into) in [(d, c), (c, b), (b, a)] { expect merge(id, into).int_at("id") == into }
    expect finding(d).int_at("id") == a
    expect column(finding(a), "parts", "id") == ["1", "2", "3", "4"]
    expect column(triager().get("/findings"), "items", "id") == ["1"]

    expect separate(c).int_at("id") == c
    expect column(finding(a), "parts", "id") == ["1", "2"]
    expect column(finding(d), "parts", "id") == ["3", "4"]
    expect is_refused("update finding set head_id = 1 where id = 4")
  })
}

test "a merge that makes no sense is refused" {
  with_server(() => {
    (a, b, c) = (add_finding(), add_finding(), add_finding())
    expect merge(b, a).status() == 200
    expect merge(a, a).status() == 409 and merge(a, b).status() == 409
    expect merge(b, c).status() == 409 and separate(a).status() == 409
    expect merge(c, 99).status() == 404 and merge(99, c).status() == 404
  })
}

test "two findings that are merged into each other at once don't make a loop" (delays: [Delay; 2]) {
  with_server(() => {
    ids = [add_finding(), add_finding()]
    replies = race(delays, at => merge(ids[at], ids[1 - at]))
    expect statuses_of(replies).sorted() == [200, 409]
    expect triager().get("/findings").int_at("items.size") == 1
  })
}

test "rewording a part changes its own summary, and is answered with the whole's" {
  with_server(() => {
    (a, b) = (add_finding("Whistle"), add_finding("Lid"))
    _ = merge(b, a)
    reply = triager().patch("/findings/{b}", text_body("summary", "Glass lid"))
    expect reply.status() == 200
    expect reply.int_at("id") == a and reply.text_at("summary") == "Whistle"
    expect column(finding(a), "parts", "summary") == ["Whistle", "Glass lid"]
    expect separate(b).text_at("summary") == "Glass lid"
  })
}

test "findings can be listed by whether they're fixed, and by when they're due" {
  with_server(() => {
    (ann, kettle) = (add_account("ann", :reporter), add_product("Kettle"))
    (a, b, c, _) = (add_finding("A"), add_finding("B"), add_finding("C"), add_finding("D"))
    for (id, date) in [(a, "2099-03-01"), (b, "2099-03-01"), (c, "2099-03-02")] {
      report = submit(ann)
      _ = (link(id, report), promise(report, date))
    }

    _ = (affect(a, kettle), fix(a, kettle))
    unfixed = triager().get("/findings?is_fixed=false&disclose_by=2099-03-01")
    expect column(unfixed, "items", "summary") == ["B"]
    dated = triager().get("/findings?disclose_by=9999-12-31")
    expect column(dated, "items", "summary") == ["A", "B", "C"]
    for query in ["is_fixed=maybe", "disclose_by=2099-02-30"] {
      expect triager().get("/findings?{query}").status() == 400
    }
  })
}
