// Whether a report awaits its reporter or a triager.
import server/scenarios
import ./api {
  act_on, add_account, add_finding, awaited, change_link, credits, finding, from_report,
  is_conflict, last_part, link, listed, promise, set_up_hint, submit, submit_incomplete, supplement,
  which_lid,
}
import ./harness { triager, with_server }

with scenarios

test "a waiting report keeps its promised date, and awaits whoever has yet to reply" {
  with_server(() => {
    (ann, bo) = (add_account("ann", :reporter), add_account("bo", :reporter))
    (id, b) = (submit(ann), add_finding())
    _ = (link(b, id, which_lid), promise(id, "2099-03-01"))
    expect finding(b).json_at("first_report_id") == "null"
    expect finding(b).text_at("disclose_on") == "2099-03-01"
    expect awaited(ann, id) == ["reporter"] and listed(bo, "awaits=reporter").is_empty()

    _ = supplement(ann, id)
    expect awaited(ann, id) == ["triager"] and listed(bo, "awaits=triager").is_empty()
    _ = (change_link(b, id, `{"label":"Lid"}`), link(b, id))
    expect awaited(ann, id) == ["triager"]
    _ = change_link(b, id, which_lid)
    expect awaited(ann, id) == ["reporter"]

    _ = act_on(triager(), id, "reject")
    expect awaited(ann, id).is_empty() and credits(b) == "ann not_qualified"
    expect is_conflict(supplement(ann, id), "not_open")
  })
}

test "completing a report answers a question, and it can then count from its completion" {
  with_server(() => {
    ann = add_account("ann", :reporter)
    (id, b) = (submit_incomplete(ann), add_finding())
    _ = link(b, id, which_lid)
    expect credits(b) == "ann not_qualified" and awaited(ann, id) == ["reporter"]
    expect is_conflict(supplement(ann, id), "not_complete")
    expect is_conflict(ann.patch("/reports/{id}", `{"description":"x"}`), "already_linked")

    completed_at = ann.patch("/reports/{id}", last_part).text_at("completed_at")
    expect credits(b) == "ann needs_info" and awaited(ann, id) == ["triager"]
    _ = change_link(b, id, from_report)
    expect credits(b) == "ann first" and awaited(ann, id).is_empty()
    expect finding(b).text_at("credits.0.counts_at") == completed_at
  })
}

test "a report can await both, and the other filters still apply" {
  with_server(() => {
    (ann, _, a, b) = set_up_hint()
    _ = (supplement(ann, 1), change_link(a, 1, which_lid))
    expect awaited(ann, 1) == ["reporter", "triager"]

    _ = (link(b, submit(ann), which_lid), submit(ann))
    for reader in [ann, triager()] {
      expect listed(reader, "awaits=reporter&is_linked=true") == [1, 3]
      expect listed(reader, "awaits=reporter&is_linked=false").is_empty()
      expect listed(reader, "awaits=reporter&limit=1") == [1]
      next = reader.get("/reports?awaits=reporter&limit=1").text_at("next")
      expect listed(reader, "awaits=reporter&limit=1&after={next}") == [3]
      expect reader.get("/reports?awaits=admin").status() == 400
    }
  })
}
