// Answering a question, and counting from the answer.
import json
import server/scenarios { move_clock }
import ./api {
  act_on, add_account, add_finding, change_link, column, credits, finding, from_report,
  from_supplement, is_conflict, last_part, link, set_up_hint, submit, submit_incomplete, supplement,
  unlink, which_lid,
}
import ./harness { is_refused, triager, with_key, with_server }
import ./timing { Delay, race }

with scenarios

test "a reporter can add twenty supplements, which outlast the link" {
  with_server(() => {
    (ann, bo) = (add_account("ann", :reporter), add_account("bo", :reporter))
    (id, b) = (submit(ann), add_finding())
    _ = link(b, id, which_lid)
    expect supplement(bo, id).status() == 404 and supplement(triager(), id).status() == 403
    for text in [" ", "x".repeat(10_001), "a\0b"] {
      expect supplement(ann, id, text).status() == 400
    }

    added = List.filled_by(20, at => {
      text = "{at % 10}".repeat(10_000)
      reply = supplement(ann, id, text)
      expect reply.status() == 201
      expect reply.body
        == json.object()
          .put("number", at + 1)
          .put("text", text)
          .put("added_at", reply.text_at("added_at"))
          .finish()
      copy reply.body
    })

    expect is_conflict(supplement(ann, id), "too_many_supplements")
    expect credits(b) == "ann needs_info"

    _ = unlink(b, id)
    for reader in [ann, add_account("sam", :staff)] {
      expect reader.get("/reports/{id}").json_at("supplements") == "[{added.join(",")}]"
    }

    expect is_conflict(supplement(ann, id), "no_question")
  })
}

test "a flaw's place in line is when its accepted words were saved, however late they're accepted" {
  with_server(() => {
    (ann, bo, a, b) = set_up_hint()
    added = supplement(ann, 1)
    expect added.status() == 201 and added.int_at("number") == 1
    expect credits(a) == "ann first" and credits(b) == "bo first, ann needs_info"

    _ = link(b, submit(add_account("cy", :reporter)))
    move_clock(24h)
    expect change_link(b, 1, from_supplement).status() == 200
    expect credits(a) == "ann first" and credits(b) == "bo first, ann duplicate, cy duplicate"
    expect finding(b).text_at("credits.1.counts_at") == added.text_at("added_at")
    expect is_refused("update finding set first_report_id = 1 where id = 2")
    expect is_refused("update link set counts_from = 0")
    expect is_refused("update link set counts_from = 1 where report_id = 3")

    _ = act_on(bo, 2, "withdraw")
    expect credits(a) == "ann first" and credits(b) == "bo not_qualified, ann first, cy duplicate"
  })
}

test "a report that has a supplement is only linked once a triager chooses its text" {
  with_server(() => {
    (ann, _, _, _) = set_up_hint()
    (c, _) = (add_finding(), supplement(ann, 1))
    for body in ["", `{"label":"Cord"}`] { expect is_conflict(link(c, 1, body), "choose_text") }
    for body in [`{"counts_from":2}`, `{"counts_from":1,"question":"Why?"}`] {
      expect link(c, 1, body).status() == 400 and change_link(c, 1, body).status() == 404
    }

    // Bo's report has no supplement of its own.
    expect link(c, 2, from_supplement).status() == 400

    expect link(c, 1, from_supplement).status() == 200
    expect is_conflict(link(c, 1, from_report), "link_exists")
    expect link(c, 1).status() == 200
    expect finding(c).int_at("credits.0.links.0.counts_from") == 1
  })
}

test "a supplement's refusals come in order, and a question about another report doesn't count" {
  with_server(() => {
    ann = add_account("ann", :reporter)
    (id, b) = (submit_incomplete(ann), add_finding())
    _ = (link(b, submit(ann), which_lid), act_on(triager(), id, "reject"))
    expect is_conflict(supplement(ann, id), "not_open")
    _ = act_on(triager(), id, "reinstate")
    expect is_conflict(supplement(ann, id), "not_complete")
    _ = ann.patch("/reports/{id}", last_part)
    expect is_conflict(supplement(ann, id), "no_question")
  })
}

test "a supplement is dated when it's saved, and the database keeps it as it was" {
  with_server(() => {
    (ann, _, _, _) = set_up_hint()
    move_clock(2h)
    expect supplement(ann.with_slow_body(20s), 1).text_at("added_at") >= "2027-03-01T11:00:19"
    expect is_refused("update supplement set text = 'x'") and is_refused("delete from supplement")
    expect is_refused("update supplement set added_at = added_at - interval '1 s'")
    expect is_refused("insert into supplement values (1, 2, 'x', now() - interval '1 s')")
    expect not is_refused("insert into supplement values (1, 2, 'x', now())")
  })
}

test "a retry doesn't add a supplement twice, even if a reply is lost" {
  with_server(() => {
    ann = with_key(set_up_hint().0)
    _ = simulate(only: [:lost_reply], () => supplement(ann, 1))
    expect supplement(ann, 1).int_at("number") == 1
    expect ann.get("/reports/1").int_at("supplements.size") == 1
  })
}

test "supplements that are sent at once each get a number, up to the limit" (delays: [Delay; 3]) {
  with_server(() => {
    (ann, _, _, _) = set_up_hint()
    expect not is_refused("insert into supplement select 1, generate_series(1, 18), 'old'")
    refused = race(delays, _ => supplement(ann, 1)).filter(reply => reply.status() != 201)
    expect refused.size == 1 and is_conflict(refused[0], "too_many_supplements")
    expect column(ann.get("/reports/1"), "supplements", "number")[18..] == ["19", "20"]
  })
}
