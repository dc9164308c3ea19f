// Who has a finding's first credit.
import sql
import tasks
import server/scenarios { move_clock }
import ./api {
  act_on, add_account, add_finding, credits, finding, last_part, link, merge, separate, statuses_of,
  submit, submit_incomplete, unlink,
}
import ./harness { is_refused, triager, with_old_database, with_server }
import ./timing { Delay, after, race }

with scenarios

test "credit follows the reports as they're completed, rejected and withdrawn" {
  with_server(() => {
    (ann, bo) = (add_account("ann", :reporter), add_account("bo", :reporter))
    (id, anns) = (add_finding(), submit_incomplete(ann))
    expect link(id, anns).json_at("first_report_id") == "null"
    expect link(id, 99).status() == 404 and link(99, anns).status() == 404
    expect credits(id) == "ann not_qualified"

    bos = submit(bo)
    move_clock(1m)
    _ = ann.patch("/reports/{anns}", last_part)
    expect credits(id) == "ann first"
    expect link(id, bos).int_at("first_report_id") == bos
    expect credits(id) == "bo first, ann duplicate"
    expect is_refused("update finding set first_report_id = 1")
    expect is_refused("delete from link where report_id = 2")
    expect is_refused("update report set status = 'rejected'")

    _ = act_on(triager(), bos, "reject")
    expect credits(id) == "bo not_qualified, ann first"
    _ = act_on(triager(), bos, "reinstate")
    expect credits(id) == "bo first, ann duplicate"
    _ = act_on(bo, bos, "withdraw")
    expect credits(id) == "bo not_qualified, ann first"
    _ = unlink(id, anns)
    expect credits(id) == "bo not_qualified" and unlink(id, anns).status() == 404
  })
}

test "a reporter whose incomplete report was rejected can send a new one, and be first by it" {
  with_server(() => {
    (ann, bo, a) = (add_account("ann", :reporter), add_account("bo", :reporter), add_finding())
    rejected = submit_incomplete(ann)
    _ = (link(a, rejected), act_on(triager(), rejected, "reject"))
    (anns, bos) = (submit(ann), submit(bo))
    _ = (link(a, bos), link(a, anns))
    expect finding(a).int_at("first_report_id") == anns
  })
}

test "a merge moves the credit, and a separation gives it back" {
  with_server(() => {
    (ann, bo) = (add_account("ann", :reporter), add_account("bo", :reporter))
    (anns, bos) = (submit(ann), submit(bo))
    (a, b) = (add_finding(), add_finding())
    _ = (link(a, bos), link(b, bos), link(b, anns))
    before = (finding(a).body, finding(b).body)
    expect credits(a) == "bo first"

    expect merge(b, a).int_at("first_report_id") == anns
    expect credits(a) == "ann first, bo duplicate"
    expect finding(a).json_at("credits.1.linked_to") == "[1,2]"
    _ = separate(b)
    expect (finding(a).body, finding(b).body) == before
  })
}

test "a reporter can't hold a place in line by sending a request slowly" {
  with_server(() => {
    (ann, bo) = (add_account("ann", :reporter), add_account("bo", :reporter))
    (id, anns, slow_ann) = (add_finding(), submit_incomplete(ann), ann.with_slow_body(20s))
    (_, her_second, bos) = tasks.all(
      () => slow_ann.patch("/reports/{anns}", last_part),
      () => submit(slow_ann),
      () => after(10s, () => submit(bo)),
    )
    _ = (link(id, anns), link(id, her_second), link(id, bos))
    expect credits(id) == "bo first, ann duplicate, ann duplicate"
  })
}

// Neither request writes a row that the other does, and each alone would find nobody to credit.
test "a report that's completed while it's being linked gets the credit" (delays: [Delay; 2]) {
  with_server(() => {
    ann = add_account("ann", :reporter)
    (id, report) = (add_finding(), submit_incomplete(ann))
    replies = race(delays, at => {
      if at == 0 { link(id, report) } else { ann.patch("/reports/{report}", last_part) }
    })

    expect statuses_of(replies) == [200, 200] and credits(id) == "ann first"
  })
}

test "of two reports that were complete at once, the earlier submission is first" {
  old_rows: Sql = """
    insert into account (name, role) values ('ann', 'reporter'), ('bo', 'reporter');
    insert into report (reporter_id, title, product, description, impact, submitted_at, completed_at)
    values (2, 't', 'p', 'd', 'i', '2027-01-01 00:00:00.000002Z', '2027-01-02Z'),
      (3, 't', 'p', 'd', 'i', '2027-01-01 00:00:00.000001Z', '2027-01-02Z')
    """

  // Reports can't be given their times any more, so these are from before that rule.
  with_old_database(16, [old_rows], () => {
    id = add_finding()
    _ = (link(id, 1), link(id, 2))
    expect credits(id) == "bo first, ann duplicate"
  })
}
