// Submitting and reading reports, and changing their status.
import sql
import server/scenarios { move_clock }
import ./api { act_on, add_account, column, is_conflict, last_part, submit_incomplete }
import ./harness { is_refused, triager, with_key, with_server }

with scenarios

test "the database refuses to backdate a report, or to give it to someone else" {
  with_server(() => {
    _ = (submit_incomplete(add_account("ann", :reporter)), add_account("bo", :reporter))
    move_clock(1h)
    expect is_refused("update report set impact = 'i', completed_at = submitted_at")
    expect is_refused("update report set impact = 'i', completed_at = now() + interval '1 s'")
    expect is_refused("update report set submitted_at = submitted_at - interval '1 s'")
    expect is_refused("update report set id = 0")
      and is_refused("update report set reporter_id = 3")
    expect not is_refused("update report set impact = 'i', completed_at = now()")

    expect is_refused("""
      insert into report (reporter_id, title, submitted_at) values (3, 't', now() - interval '1 s')
      """)
    expect is_refused("""
      insert into report (reporter_id, title, product, description, impact, completed_at)
      values (3, 't', 'p', 'd', 'i', now() - interval '1 s')
      """)
    expect not is_refused("""
      insert into report (reporter_id, title, product, description, impact, completed_at)
      values (3, 't', 'p', 'd', 'i', now())
      """)
  })
}

test "a reporter sees only their own reports, and staff see all but submit none" {
  with_server(() => {
    (ann, bo) = (add_account("ann", :reporter), add_account("bo", :reporter))
    (sam, id) = (add_account("sam", :staff), submit_incomplete(ann))
    expect bo.get("/reports").int_at("items.size") == 0
    expect bo.get("/reports/{id}").status() == 404
    expect bo.patch("/reports/{id}", last_part).status() == 404
    expect sam.get("/reports").int_at("items.size") == 1
    expect sam.get("/reports/{id}").text_at("description") == "About a flaw"
    expect sam.patch("/reports/{id}", last_part).status() == 403
    expect sam.post("/reports", `{"title":"Mine"}`).status() == 403
  })
}

test "a retry doesn't submit twice, even if a reply is lost" {
  with_server(() => {
    ann = with_key(add_account("ann", :reporter))
    _ = simulate(only: [:lost_reply], () => ann.post("/reports", `{"title":"A flaw"}`))
    expect ann.post("/reports", `{"title":"A flaw"}`).status() == 201
    expect ann.get("/reports").int_at("items.size") == 1
  })
}

test "a different report can't be sent with the same key" {
  with_server(() => {
    ann = with_key(add_account("ann", :reporter))
    expect ann.post("/reports", `{"title":"A flaw"}`).status() == 201
    expect is_conflict(ann.post("/reports", `{"title":"Another"}`), "key_reused")
    expect column(ann.get("/reports"), "items", "title") == ["A flaw"]
  })
}

test "a reporter can have 1,000 reports" {
  filler: Sql =
    "insert into report (reporter_id, title) select 2, 'old' from generate_series(1, 999)"
  with_server(() => {
    (ann, bo) = (add_account("ann", :reporter), add_account("bo", :reporter))
    expect not is_refused(filler)
    statuses = [ann, ann, bo].map(each => each.post("/reports", `{"title":"New"}`).status())
    expect statuses == [201, 409, 201]
  })
}

test "a rejection can be undone, and a withdrawal can't" {
  with_server(() => {
    (ann, bo) = (add_account("ann", :reporter), add_account("bo", :reporter))
    id = submit_incomplete(ann)
    expect act_on(triager(), id, "reject").text_at("status") == "rejected"
    expect ann.patch("/reports/{id}", last_part).status() == 409
    expect act_on(ann, id, "reinstate").status() == 403
    expect act_on(triager(), id, "reinstate").text_at("status") == "open"

    expect act_on(bo, id, "withdraw").status() == 404
    expect act_on(triager(), id, "withdraw").status() == 403
    expect act_on(ann, id, "withdraw").text_at("status") == "withdrawn"
    expect act_on(triager(), id, "reject").status() == 409
    expect act_on(triager(), id, "reinstate").status() == 409
  })
}

test "the database keeps a withdrawal final, and a closed report's text as it was" {
  with_server(() => {
    ann = add_account("ann", :reporter)
    _ = (
      act_on(ann, submit_incomplete(ann), "withdraw"),
      act_on(triager(), submit_incomplete(ann), "reject"),
    )
    expect is_refused("update report set status = 'open' where id = 1")
    expect is_refused("update report set status = 'rejected' where id = 1")
    expect is_refused("update report set impact = 'i', completed_at = now() where id = 1")
    expect is_refused("update report set title = 't' where id = 2")
    expect is_refused("update report set product = null where id = 2")
    expect is_refused("update report set description = 'd' where id = 2")
    expect not is_refused("update report set promised_on = '2027-06-01'")
    expect not is_refused("update report set status = 'open' where id = 2")
  })
}
