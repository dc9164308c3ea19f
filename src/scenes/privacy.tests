// What a reporter is shown, and what they can't tell from it.
import json
import server/scenarios { Reply, TestClient, anonymous }
import server/two_worlds
import ./api {
  act_on, add_account, add_finding, add_product, affect, change_link, column, draft, fix,
  from_report, from_supplement, is_conflict, last_part, link, merge, plain_link, promise, separate,
  set_up_hint, submit, submit_incomplete, supplement, text_body, unlink, which_lid,
}
import ./harness { triager, with_key, with_server }

with scenarios

test "a report that describes two flaws has a standing with each" {
  with_server(() => {
    (ann, bo) = (add_account("ann", :reporter), add_account("bo", :reporter))
    (anns, bos, a, b) = (submit(ann), submit(bo), add_finding(), add_finding())
    expect bo.get("/reports/{bos}").json_at("findings") == "[]"
    kettle = add_product("Kettle")
    _ = (link(a, bos), link(b, bos), affect(a, kettle), fix(a, kettle))
    expect column(triager().get("/reports?is_linked=false"), "items", "id") == ["1"]
    expect column(triager().get("/reports?is_linked=true"), "items", "id") == ["2"]

    _ = link(a, anns)
    expect bo.get("/reports/{bos}").json_at("findings")
      == `[{"credit":"first","is_fixed":false,"links":[`
        + plain_link
        + `]},`
        + `{"credit":"duplicate","is_fixed":true,"links":[`
        + plain_link
        + `]}]`
    expect column(triager().get("/reports/{bos}"), "findings", "id") == ["1", "2"]

    _ = merge(a, b)
    expect bo.get("/reports/{bos}").json_at("findings")
      == `[{"credit":"duplicate","is_fixed":true,"links":[` + "{plain_link},{plain_link}" + `]}]`
  })
}

const differing_links: List<Text> = [
  from_report,
  from_supplement,
  which_lid,
  `{"question":"Why?"}`,
  `{"label":"Lid","counts_from":0}`,
  `{"label":"Whistle","counts_from":0}`,
  `{"label":"Lid","question":"Why?"}`,
]

fn submit_with_supplement(reporter: TestClient) -> Int {
  (id, asking) = (submit(reporter), add_finding())
  _ = (link(asking, id, which_lid), supplement(reporter, id), unlink(asking, id))
  id
}

test "no order tells a reporter which finding is older" {
  with_server(() => {
    ann = add_account("ann", :reporter)
    for one in differing_links {
      for other in differing_links.filter(body => body < one) {
        shown = [(one, other), (other, one)].map(((older, newer)) => {
          (id, a, b) = (submit_with_supplement(ann), add_finding(), add_finding())
          expect link(a, id, older).status() == 200 and link(b, id, newer).status() == 200
          apart = ann.get("/reports/{id}").json_at("findings")
          _ = merge(b, a)
          (apart, ann.get("/reports/{id}").json_at("findings"))
        })

        expect shown[0] == shown[1]
      }
    }
  })
}

test "a reporter can't tell what another wrote about the same defect" {
  set_time_limit(5m)
  two_worlds.run(with_server, worlds => {
    (ann, bo) = (add_account("ann", :reporter), add_account("bo", :reporter))
    anns = worlds
      .secretly_either(
        owner: ann,
        outsiders: [bo, anonymous()],
        () => ann.post("/reports", draft("heron").put("impact", "heron").finish()),
        () => ann.post("/reports", draft("plover").put("impact", "plover").finish()),
      )
      .int_at("id")

    // The triager copies her words into the finding.
    id = add_finding(triager().get("/reports/{anns}").text_at("description"))
    _ = (link(id, anns), link(id, submit(bo)), submit_incomplete(bo))
    expect supplement(bo, anns, "heron").status() == 404
    worlds.also_get(["/reports?is_linked=true", "/reports?limit=1"])
  })
}

// Bo reads all that's his, and sends requests that are refused or that might meet Ann's.
fn pry(bo: TestClient, anns: Int, bos: Int, id: Int) {
  for path in ["/reports", "/reports?is_linked=true", "/reports/{bos}"] {
    expect bo.get(path).status() == 200
  }

  expect bo.get("/reports/{anns}").status() == 404 and bo.get("/findings/{id}").status() == 403
  expect bo.patch("/reports/{anns}", `{"title":"heron"}`).status() == 404
  expect bo.patch("/reports/{bos}", `{"title":"heron"}`).status() == 409
  expect act_on(bo, anns, "withdraw").status() == 404
  expect supplement(bo, anns, "heron").status() == 404
  expect is_conflict(supplement(bo, bos, "heron"), "no_question")
}

// Ann sends her words with a new report, in an edit that may or may not complete one, or to fill in
// one that's linked.
type Sending = submitted | completed | edited | filled_in

test "a reporter can't tell what another wrote, whatever is done with it afterward" {
  set_time_limit(5m)
  sending = each(Sending.all)
  two_worlds.run(with_server, worlds => {
    (ann, bo) = (add_account("ann", :reporter), add_account("bo", :reporter))
    (begun, bos) = (ann.post("/reports", `{"title":"a flaw"}`).int_at("id"), submit(bo))
    (a, b) = (add_finding(), add_finding())
    _ = link(b, bos)
    if sending is :submitted | :filled_in { _ = link(a, begun) }

    keyed_ann = with_key(ann)
    anns = worlds
      .secretly_either(
        owner: ann,
        outsiders: [bo, anonymous()],
        () => send_words(keyed_ann, sending, begun, "heron"),
        () => send_words(keyed_ann, sending, begun, "a much longer plover"),
      )
      .int_at("id")

    // Bo guesses both her key and her words.
    keyed_bo = with_key(bo)
    guess = send_words(keyed_bo, sending, begun, "heron")
    expect guess.status() == if sending is :submitted { 201 } else { 404 }

    // The triager copies her words into each text that staff write.
    words = triager().get("/reports/{anns}").text_at("description")
    product = add_product(words)
    _ = triager().patch("/findings/{a}", text_body("summary", words))
    _ = (link(a, anns), affect(a, product), fix(a, product, words))

    expect merge(b, a).status() == 200
    pry(bo, anns, bos, a)

    // Completing and withdrawing a report both recalculate the finding that has her words.
    another = submit_incomplete(bo)
    _ = link(a, another)
    expect bo.patch("/reports/{another}", last_part).status() == 200
    expect act_on(bo, another, "withdraw").status() == 200

    expect act_on(triager(), anns, "reject").status() == 200
    pry(bo, anns, bos, a)
    expect separate(b).status() == 200
    pry(bo, anns, bos, b)
    _ = (act_on(triager(), anns, "reinstate"), link(a, submit_incomplete(bo)))
    worlds.also_get(["/reports?is_linked=true", "/reports?is_linked=false", "/reports?limit=1"])
  })
}

fn send_words(reporter: TestClient, sending: Sending, begun: Int, words: Str) -> Reply {
  whole = draft(words).put("impact", words).finish()
  match sending {
    :submitted => reporter.post("/reports", whole)
    :completed => reporter.patch("/reports/{begun}", whole)
    :edited => reporter.patch("/reports/{begun}", draft(words).finish())
    :filled_in => {
      rest = json.object().put("product", words).put("description", words).put("impact", words)
      reporter.patch("/reports/{begun}", rest.finish())
    }
  }
}

type PrivateText = label | question | supplement

test "a reporter can't tell what another was asked about the same defect, or what they answered" {
  set_time_limit(5m)
  secret = each(PrivateText.all)
  two_worlds.run(with_server, worlds => {
    (ann, bo, a, b) = set_up_hint()
    _ = (change_link(b, 2, which_lid), link(a, 2, which_lid))
    _ = worlds.secretly_either(
      owner: ann,
      outsiders: [bo, anonymous()],
      () => write_privately(secret, ann, b, "heron"),
      () => write_privately(secret, ann, b, "a much longer plover"),
    )

    // Both have a supplement with the same number, which counts on the same parts.
    _ = supplement(ann, 1)
    expect supplement(bo, 1, "heron").status() == 404
    expect bo.patch("/reports/1", `{"title":"heron"}`).status() == 404
    expect supplement(bo, 2, "heron").int_at("number") == 1
    _ = (change_link(a, 1, from_supplement), change_link(a, 2, from_supplement))
    expect column(bo.get("/reports/2"), "findings", "credit") == ["duplicate", "needs_info"]
    expect merge(b, a).status() == 200
    worlds.also_get(["/reports?awaits=reporter", "/reports?awaits=triager"])
  })
}

fn write_privately(secret: PrivateText, ann: TestClient, id: Int, words: Str) -> Reply {
  if secret is :supplement { return supplement(ann, 1, words) }
  change_link(id, 1, text_body(secret.name, words))
}

test "a reporter can't tell who else is on their finding, or what they were promised" {
  set_time_limit(5m)
  is_about_the_date = each(false, true)
  two_worlds.run(with_server, worlds => {
    (ann, bo) = (add_account("ann", :reporter), add_account("bo", :reporter))
    (bos, anns, a, b) = (submit(bo), submit(ann), add_finding(), add_finding())
    _ = (link(a, bos), promise(bos, "2027-09-01"))
    if is_about_the_date {
      _ = link(b, anns)
      _ = worlds.secretly(owner: ann, outsiders: [bo], () => promise(anns, "2027-06-01"))
    } else {
      _ = worlds.secretly(owner: ann, outsiders: [bo], () => link(b, anns))
    }

    expect merge(a, b).status() == 200
    pry(bo, anns, bos, a)
  })
}
