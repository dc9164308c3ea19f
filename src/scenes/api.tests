// The requests that scenes send, and ways to read their replies. The triager sends those that don't
// take a caller.
import json
import server/scenarios { Reply, TestClient }
import ../access { Role }
import ./harness { admin, triager, with_token }

// ## Bodies and replies

pub fn text_body(field: Str, text: Str) -> Text { json.object().put(field, text).finish() }

// One field of each item in a list.
pub fn column(reply: Reply, list: Str, field: Str) -> List<Text> {
  List.filled_by(reply.int_at("{list}.size"), at => reply.text_at("{list}.{at}.{field}"))
}

pub fn statuses_of(replies: [Reply]) -> List<Int> { replies.map(reply => reply.status()) }

pub fn is_conflict(reply: Reply, code: Str) -> Bool {
  reply.status() == 409 and reply.text_at("code") == code
}

// Returns the ids in the message of an `other_part` refusal.
pub fn parts_named(reply: Reply) -> List<Int> {
  expect is_conflict(reply, "other_part")
  message = reply.text_at("error")
  message.words().filter_map(word => word.trim_suffix(",").to_int())
}

// ## Accounts

pub fn add_account(name: Str, role: Role) -> TestClient {
  body = json.object().put("name", name).put("role", role).finish()
  with_token(name, admin().post("/accounts", body).text_at("token"))
}

pub fn replace_token(by: TestClient, account: Int) -> Reply {
  by.post("/accounts/{account}/token", "")
}

// ## Reports

pub const last_part: Str = `{"impact":"A made-up impact"}`

pub fn draft(title: Str) -> json.Writer {
  json.object().put("title", title).put("product", "Kettle").put("description", "About {title}")
}

pub fn submit_incomplete(reporter: TestClient, title: Str = "a flaw") -> Int {
  reporter.post("/reports", draft(title).finish()).int_at("id")
}

pub fn submit(reporter: TestClient, title: Str = "a flaw") -> Int {
  reporter.post("/reports", draft(title).put("impact", "Harm by {title}").finish()).int_at("id")
}

pub fn act_on(client: TestClient, report: Int, action: Str) -> Reply {
  client.post("/reports/{report}/{action}", "")
}

pub fn promise(report: Int, date: Str) -> Reply {
  triager().put("/reports/{report}/promise", text_body("disclose_on", date))
}

pub fn supplement(reporter: TestClient, report: Int, text: Str = "The glass lid") -> Reply {
  reporter.post("/reports/{report}/supplements", text_body("text", text))
}

pub fn listed(reader: TestClient, query: Str) -> List<Int> {
  reply = reader.get("/reports?{query}")
  List.filled_by(reply.int_at("items.size"), at => reply.int_at("items.{at}.id"))
}

// Returns whom this report is listed as awaiting, which its reporter and staff have to agree on.
pub fn awaited(reporter: TestClient, report: Int) -> List<Text> {
  parties: List<Text> = ["reporter", "triager"]
  parties.filter(party => {
    is_listed = listed(reporter, "awaits={party}").has(report)
    expect listed(triager(), "awaits={party}").has(report) == is_listed
    is_listed
  })
}

// ## Findings

pub fn add_finding(summary: Str = "A made-up defect") -> Int {
  triager().post("/findings", text_body("summary", summary)).int_at("id")
}

pub fn finding(id: Int) -> Reply { triager().get("/findings/{id}") }

// Describes a finding's credits, as in "ann first, bo duplicate".
pub fn credits(id: Int) -> Text {
  shown = finding(id)
  (names, kinds) = (column(shown, "credits", "reporter_name"), column(shown, "credits", "credit"))
  List.filled_by(names.size, at => "{names[at]} {kinds[at]}").join(", ")
}

pub fn merge(id: Int, into: Int) -> Reply {
  triager().post("/findings/{id}/merge", json.object().put("into", into).finish())
}

pub fn separate(id: Int) -> Reply { triager().post("/findings/{id}/separate", "") }

pub fn split_body(reports: [Int], summary: Str = "Lid") -> Text {
  json.object().put("summary", summary).put("report_ids", reports).finish()
}

pub fn split(id: Int, reports: [Int]) -> Reply {
  triager().post("/findings/{id}/split", split_body(reports))
}

// ## Products and fixes

pub fn add_product(name: Str) -> Int {
  triager().post("/products", text_body("name", name)).int_at("id")
}

pub fn affect(id: Int, product: Int) -> Reply {
  triager().put("/findings/{id}/products/{product}", "")
}

pub fn unaffect(id: Int, product: Int) -> Reply {
  triager().delete("/findings/{id}/products/{product}")
}

pub fn fix(id: Int, product: Int, version: Str = "2.1") -> Reply {
  triager().put("/findings/{id}/products/{product}/fix", text_body("version", version))
}

pub fn unfix(id: Int, product: Int) -> Reply {
  triager().delete("/findings/{id}/products/{product}/fix")
}

pub fn is_fixed(reply: Reply) -> Bool { reply.json_at("is_fixed") == "true" }

// ## Links

pub const which_lid: Str = `{"question":"Which lid?"}`
pub const from_report: Str = `{"counts_from":0}`
pub const from_supplement: Str = `{"counts_from":1}`

// What a reporter is shown of a link that was made with no body.
pub const plain_link: Str = `{"label":null,"question":null,"counts_from":0}`

pub fn link(id: Int, report: Int, body: Str = "") -> Reply {
  triager().put("/findings/{id}/reports/{report}", body)
}

pub fn change_link(id: Int, report: Int, body: Str) -> Reply {
  triager().patch("/findings/{id}/reports/{report}", body)
}

pub fn unlink(id: Int, report: Int) -> Reply { triager().delete("/findings/{id}/reports/{report}") }

// Ann's report, which is 1, describes the flaw A and hints at B. Bo's, which is 2, describes B.
pub fn set_up_hint() -> (TestClient, TestClient, Int, Int) {
  (ann, bo) = (add_account("ann", :reporter), add_account("bo", :reporter))
  (anns, bos, a, b) = (submit(ann), submit(bo), add_finding(), add_finding())
  expect link(a, anns, `{"label":"Whistle"}`).status() == 200
  expect link(b, anns, `{"label":"Lid","question":"Which lid?"}`).status() == 200
  expect link(b, bos).status() == 200
  (ann, bo, a, b)
}
