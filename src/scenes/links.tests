// A link's label, its question and the text that it counts from.
import sql
import server/scenarios { TestClient }
import ./api {
  add_account, add_finding, awaited, change_link, column, credits, finding, from_report,
  is_conflict, link, merge, parts_named, plain_link, separate, set_up_hint, submit, supplement,
  text_body, unlink, which_lid,
}
import ./harness { is_refused, stored_work, triager, with_old_database, with_server }

with scenarios

test "a label tells a reporter which flaw is meant, and only staff are told which finding" {
  with_server(() => {
    ann = add_account("ann", :reporter)
    (id, a) = (submit(ann), add_finding())
    expect link(a, id, `{"label":"Whistle"}`).int_at("first_report_id") == id
    expect ann.get("/reports/{id}").json_at("findings.0.links")
      == `[{"label":"Whistle","question":null,"counts_from":0}]`

    for_staff = `[{"finding_id":1,"label":"Whistle","question":null,"counts_from":0}]`
    expect triager().get("/reports/{id}").json_at("findings.0.links") == for_staff
    expect finding(a).json_at("credits.0.links") == for_staff
  })
}

test "linking again changes nothing, and is refused if it has any field" {
  with_server(() => {
    (id, a) = (submit(add_account("ann", :reporter)), add_finding())
    (reply, before) = (link(a, id, `{"label":"Lid"}`).body, stored_work())
    for body in [`{"label":"Lid"}`, `{"label":null}`, which_lid, from_report] {
      expect is_conflict(link(a, id, body), "link_exists")
    }

    for body in ["", `{}`] { expect link(a, id, body).body == reply }
    expect stored_work() == before
  })
}

fn bad_link_bodies() -> List<Text> {
  [
    `{"label":" "}`,
    text_body("label", "é".repeat(201)),
    `{"question":"\u00a0"}`,
    text_body("question", "x".repeat(10_001)),
    `{"question":null}`,
    `{"counts_from":null}`,
    `{"question":"Why?","counts_from":0}`,
    `{"question":null,"counts_from":0}`,
    `{"counts_from":-1}`,
    `{"counts_from":1}`,
    `{"counts_from":9223372036854775807}`,
    `{"counts_from":"0"}`,
    `{"colour":"red"}`,
    "[]",
    "null",
    "\{",
  ]
}

test "a link with a bad field isn't made or changed" {
  with_server(() => {
    (id, a) = (submit(add_account("ann", :reporter)), add_finding())
    for body in bad_link_bodies() {
      expect link(a, id, body).status() == 400 and credits(a) == ""
      expect link(a, 99, body).status() == 404 and link(99, id, body).status() == 404
    }

    // JSON can escape one character as 12 bytes.
    wide = `\ud83d\udc1b`
    longest = `{"label":"` + wide.repeat(200) + `","question":"` + wide.repeat(10_000) + `"}`
    expect link(a, id, longest).status() == 200

    before = stored_work()
    for body in bad_link_bodies() { expect change_link(a, id, body).status() == 400 }
    for body in ["", `{}`, longest] { expect change_link(a, id, body).status() == 200 }
    expect stored_work() == before
  })
}

fn expect_hint_to_wait(ann: TestClient, bo: TestClient, a: Int, b: Int) {
  expect credits(a) == "ann first" and credits(b) == "bo first, ann needs_info"
  expect finding(b).json_at("credits.1.counts_at") == "null"

  (anns, bos) = (ann.get("/reports/1"), bo.get("/reports/2"))
  expect column(anns, "findings", "credit") == ["first", "needs_info"]
  expect anns.json_at("findings.0.links") == `[{"label":"Whistle","question":null,"counts_from":0}]`
  expect anns.json_at("findings.1.links")
    == `[{"label":"Lid","question":"Which lid?","counts_from":null}]`
  expect column(bos, "findings", "credit") == ["first"]
  expect bos.json_at("findings.0.links") == "[{plain_link}]"
  expect bos.json_at("supplements") == "[]"
  expect finding(b).json_at("credits.0.counts_at") == bos.json_at("completed_at")
}

test "a hint that's waiting on a question doesn't beat a full account, or cost the other flaw" {
  with_server(() => {
    (ann, bo, a, b) = set_up_hint()
    expect_hint_to_wait(ann, bo, a, b)
    expect is_refused("update finding set first_report_id = 1 where id = 2")
    expect is_refused("update link set question = null, counts_from = 0")
    expect is_refused("update link set question = 'q' where report_id = 2")
    expect is_refused("update link set question = null")
  })
}

test "a triager can accept the report's own words after all, and left-out fields stay" {
  with_server(() => {
    (ann, _, _, b) = set_up_hint()
    expect change_link(b, 1, from_report).int_at("first_report_id") == 1
    expect credits(b) == "ann first, bo duplicate"
    expect ann.get("/reports/1").json_at("findings.0.links")
      == `[{"label":"Lid","question":null,"counts_from":0}]`
    expect is_conflict(supplement(ann, 1), "no_question")

    expect change_link(b, 1, `{"label":null}`).status() == 200
    expect ann.get("/reports/1").json_at("findings.1.links") == "[{plain_link}]"

    expect change_link(b, 1, which_lid).int_at("first_report_id") == 2
    expect change_link(b, 1, `{"label":"Top"}`).status() == 200
    expect ann.get("/reports/1").json_at("findings.1.links")
      == `[{"label":"Top","question":"Which lid?","counts_from":null}]`

    _ = unlink(b, 1)
    expect change_link(b, 1, from_report).status() == 404
    _ = link(b, 1)
    expect ann.get("/reports/1").json_at("findings.1.links") == "[{plain_link}]"
  })
}

test "on a merged whole, a report counts if any of its links does" {
  with_server(() => {
    (ann, bo, a, b) = set_up_hint()
    _ = merge(b, a)
    expect credits(a) == "ann first, bo duplicate"
    shown = ann.get("/reports/1")
    expect column(shown, "findings", "credit") == ["first"]
    expect column(shown, "findings.0.links", "label") == ["Lid", "Whistle"]
    expect awaited(ann, 1) == ["reporter"]
    expect parts_named(change_link(a, 2, which_lid)) == [b]

    _ = separate(b)
    expect_hint_to_wait(ann, bo, a, b)
  })
}

test "a link that was saved before there were questions counts from the report" {
  old_rows: Sql = """
    insert into account (name, role) values ('ann', 'reporter');
    insert into report (reporter_id, title, product, description, impact, completed_at)
    values (2, 't', 'p', 'd', 'i', now());
    with linked as (insert into link values (1, 1))
    insert into finding (id, head_id, summary, first_report_id) values (1, 1, 's', 1)
    """
  with_old_database(22, [old_rows], () => {
    expect credits(1) == "ann first"
    expect finding(1).json_at("credits.0.links")
      == `[{"finding_id":1,"label":null,"question":null,"counts_from":0}]`
  })
}
