// Filling in a report, and when its words can no longer be changed.
import json
import sql
import server/scenarios { move_clock }
import server/test_db
import ./api {
  act_on, add_account, add_finding, credits, is_conflict, last_part, link, submit,
  submit_incomplete, unlink,
}
import ./harness { is_refused, triager, with_server }
import ./timing { overlap }

with scenarios

test "a report is complete from when its last part arrives" {
  with_server(() => {
    ann = add_account("ann", :reporter)
    begun = ann.post("/reports", `{"title":"A flaw","product":"Kettle"}`)
    expect begun.status() == 201 and begun.json_at("completed_at") == "null"
    expect ann.patch("/reports/1", `{"description":"\u00a0 "}`).status() == 400
    expect ann.patch("/reports/1", `{"completed_at":"2020-01-01T00:00:00Z"}`).status() == 400
    expect ann.patch("/reports/1", `{"description":"Made up"}`).json_at("completed_at") == "null"

    move_clock(2h)
    expect ann.patch("/reports/1", last_part).status() == 200
    shown = ann.get("/reports/1")
    expect shown.text_at("submitted_at").starts_with("2027-03-01T09:00")
    expect shown.text_at("completed_at").starts_with("2027-03-01T11:00")
    expect shown.text_at("product") == "Kettle" and shown.text_at("description") == "Made up"
  })
}

test "a complete report can't be rewritten" {
  with_server(() => {
    ann = add_account("ann", :reporter)
    id = submit(ann)
    expect ann.patch("/reports/{id}", `{"description":"Another flaw"}`).status() == 409
    expect ann.patch("/reports/{id}", `{"impact":null}`).status() == 409
    expect is_refused("update report set description = 'Another flaw'")
    expect is_refused("update report set completed_at = completed_at - interval '1 day'")
    expect not is_refused("update report set title = title")
  })
}

// ## Once it's linked

fn words_of_last_report() -> List<Text?> {
  test_db.rows("select title, product, description, impact from report order by id desc limit 1")[0]
}

test "a linked report can be filled in, but not rewritten" {
  with_server(() => {
    (ann, a) = (add_account("ann", :reporter), add_finding())
    begun = `{"title":"Kettle sings","product":"Kettle","description":"The whistle sticks"}`
    _ = link(a, ann.post("/reports", begun).int_at("id"))
    before = ann.get("/reports/1").body
    rewrites = [
      `{"description":"x","impact":"Noise"}`,
      `{"title":"x"}`,
      `{"product":null}`,
      `{"title":null}`,
      `{"title":"x","product":"x","description":"x","impact":"x"}`,
    ]
    for rewrite in rewrites {
      expect is_conflict(ann.patch("/reports/1", rewrite), "already_linked")
      expect ann.get("/reports/1").body == before
    }

    expect ann.patch("/reports/1", `{"product":"Kettle","impact":"Noise"}`).status() == 200
    expect credits(a) == "ann first"
    expect is_conflict(ann.patch("/reports/1", `{"title":"x"}`), "already_complete")
  })
}

test "a report can be rewritten again once its last link is removed" {
  with_server(() => {
    (ann, a, c) = (add_account("ann", :reporter), add_finding(), add_finding())
    id = ann.post("/reports", `{"title":"Kettle sings"}`).int_at("id")
    _ = (link(a, id), link(c, id))
    expect ann.patch("/reports/{id}", `{"description":"One"}`).status() == 200

    rewrite = `{"description":"Two"}`
    expect is_conflict(ann.patch("/reports/{id}", rewrite), "already_linked")
    _ = unlink(a, id)
    expect is_conflict(ann.patch("/reports/{id}", rewrite), "already_linked")
    _ = unlink(c, id)
    expect ann.patch("/reports/{id}", rewrite).status() == 200
    expect ann.get("/reports/{id}").text_at("description") == "Two"
  })
}

test "being linked comes after the other refusals, and doesn't make bad input good" {
  with_server(() => {
    (ann, bo) = (add_account("ann", :reporter), add_account("bo", :reporter))
    (a, id) = (add_finding(), submit_incomplete(ann))
    expect ann.patch("/reports/{id}", `{"title":null}`).text_at("field") == "title"

    _ = link(a, id)
    for body in [`{"impact":" "}`, `{"title":""}`, `{"colour":"red"}`, "[]", "\{"] {
      expect ann.patch("/reports/{id}", body).status() == 400
    }

    expect bo.patch("/reports/{id}", `{"title":"x"}`).status() == 404
    _ = act_on(triager(), id, "reject")
    expect is_conflict(ann.patch("/reports/{id}", `{"title":"x"}`), "not_open")
    _ = act_on(triager(), id, "reinstate")
    expect is_conflict(ann.patch("/reports/{id}", `{"title":"x"}`), "already_linked")
  })
}

test "a null title on a linked report is refused before any other field is looked at" {
  with_server(() => {
    ann = add_account("ann", :reporter)
    id = ann.post("/reports", `{"title":"Kettle sings"}`).int_at("id")
    edits = [`{"title":null,"impact":" "}`, `{"title":null,"colour":"red"}`]
    before = words_of_last_report()
    for body in edits { expect ann.patch("/reports/{id}", body).status() == 400 }

    _ = link(add_finding(), id)
    for body in edits {
      expect is_conflict(ann.patch("/reports/{id}", body), "already_linked")
    }

    expect words_of_last_report() == before
  })
}

test "what a triager reads after linking a report stays, even if an edit was under way" {
  lead = each(-12..=12)
  with_server(() => {
    ann = add_account("ann", :reporter)
    (a, id) = (add_finding(), submit_incomplete(ann))
    (title_read, edited) = overlap(
      lead,
      () => {
        expect link(a, id).status() == 200
        test_db.rows("select title from report")[0][0]
      },
      () => ann.patch("/reports/{id}", `{"title":"x"}`),
    )

    title = ann.get("/reports/{id}").text_at("title")
    expect title_read == title
    expect if title == "x" { edited.status() == 200 } else { is_conflict(edited, "already_linked") }
  })
}

test "the database keeps a linked report's words as they were" {
  with_server(() => {
    ann = add_account("ann", :reporter)
    _ = (submit_incomplete(ann), ann.post("/reports", `{"title":"t","impact":"i"}`))
    id = add_finding()
    _ = (link(id, 1), link(id, 2))
    rewrites: [Sql] = [
      "update report set title = 'x' where id = 1",
      "update report set product = 'x' where id = 1",
      "update report set product = null where id = 1",
      "update report set description = 'x' where id = 1",
      "update report set description = null where id = 1",
      "update report set impact = 'x' where id = 2",
      "update report set impact = null where id = 2",
    ]
    for rewrite in rewrites { expect is_refused(rewrite) }
    expect not is_refused("update report set product = 'p' where id = 2")

    _ = (unlink(id, 1), unlink(id, 2))
    for rewrite in rewrites { expect not is_refused(rewrite) }
  })
}

// What a request has for one field.
type Sent = left_out | old_text | new_text | null

const field_names: List<Text> = ["title", "product", "description", "impact"]

fn body_of(fields: [Sent]) -> Text {
  var body = json.object()
  for at, name in field_names {
    body = match fields[at] {
      :left_out => body
      :old_text => body.put(name, "old")
      :new_text => body.put(name, "new")
      :null => body.opt_text(name, none)
    }
  }

  body.finish()
}

fn Sent.applied_to(self, text: Text?) -> Text? {
  match self {
    :left_out => text
    :old_text => "old"
    :new_text => "new"
    :null => none
  }
}

// This tries all 256 edits on a report with each set of fields that leaves it incomplete.
test "an edit of a linked report is applied just if it keeps all that was written" {
  set_time_limit(5m)
  given = each(0..7)
  begun = List.filled_by(4, at => {
    if at == 0 or (given >> (at - 1)) % 2 == 1 { Sent.old_text } else { Sent.left_out }
  })

  with_server(() => {
    (ann, id) = (add_account("ann", :reporter), add_finding())
    var report = ann.post("/reports", body_of(begun)).int_at("id")
    _ = link(id, report)
    before = words_of_last_report()
    for n in 0..256 {
      fields = List.filled_by(4, at => Sent.all[(n >> (2 * at)) % 4])
      wanted = List.filled_by(4, at => fields[at].applied_to(before[at]))
      reply = ann.patch("/reports/{report}", body_of(fields))
      if any at, text in before { text is not none and wanted[at] != text } {
        expect is_conflict(reply, "already_linked") and words_of_last_report() == before
      } else {
        expect reply.status() == 200 and words_of_last_report() == wanted
        report = ann.post("/reports", body_of(begun)).int_at("id")
        _ = link(id, report)
      }
    }
  })
}
