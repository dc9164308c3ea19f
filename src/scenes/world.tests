// A small world that the server and the plain model of model.tests are both given.
// A random start is mostly empty, so this one has something for each action to change.
import json
import server/scenarios { Reply, TestClient }
import server/test_db
import ../model { Action, Answer, Model, date_of, description_of, reporter_of }
import ./api {
  act_on, add_account, add_finding, add_product, affect, change_link, column, finding, fix,
  last_part, link, listed, merge, parts_named, promise, separate, split, submit_incomplete,
  supplement, text_body, unaffect, unfix, unlink,
}
import ./harness { triager, with_server }

const opening: List<Action> = [
  :complete(2),
  :complete(0),
  :link(0, 0),
  :link(1, 1),
  :link(2, 2),
  :link(1, 0),
  :link_with(3, 2, model.Terms { label: some(0), question: 0 }),
  :link_with(2, 0, model.Terms { question: 1 }),
  :supplement(2),
  :promise(1, 2),
  :affect(0, 0),
  :affect(1, 0),
  :affect(2, 1),
  :fix(0, 0, 1),
  :merge(1, 0),
]

// Runs a scene with two reporters, and four each of reports, findings and products. The server and
// the model have both been given the opening, and the model's n has the id n + 1.
pub fn with_world(scene: fn([TestClient], edit Model)) {
  with_server(() => {
    reporters = List.filled_by(2, n => add_account("reporter {n}", :reporter))
    for n in 0..4 {
      _ = submit_incomplete(reporters[reporter_of(n)])
      _ = (add_finding("finding {n}"), add_product("product {n}"))
    }

    var plain = Model.new()
    for action in opening { send_to_both(reporters, edit plain, action) }
    scene(reporters, edit plain)
  })
}

// ## Sending an action

fn body_for(terms: model.Terms) -> Text {
  var body = json.object()
  if terms.label is some(label) { body = body.put("label", label.map(n => "label {n}")) }
  if terms.question is some(n) { body = body.put("question", "question {n}") }
  if terms.counts_from is some(number) { body = body.put("counts_from", number) }
  body.finish()
}

pub fn send(reporters: [TestClient], action: Action) -> Reply {
  match action {
    :complete(report) => reporters[reporter_of(report)].patch("/reports/{report + 1}", last_part)
    :reword(report, version) => {
      body = text_body("description", description_of(version))
      reporters[reporter_of(report)].patch("/reports/{report + 1}", body)
    }
    :supplement(report) =>
      supplement(reporters[reporter_of(report)], report + 1, "More on {report}")
    :withdraw(report) => act_on(reporters[reporter_of(report)], report + 1, "withdraw")
    :reject(report) => act_on(triager(), report + 1, "reject")
    :reinstate(report) => act_on(triager(), report + 1, "reinstate")
    :promise(report, day) => promise(report + 1, date_of(day))
    :link(id, report) => link(id + 1, report + 1)
    :link_with(id, report, terms) => link(id + 1, report + 1, body_for(terms))
    :change_link(id, report, terms) => change_link(id + 1, report + 1, body_for(terms))
    :unlink(id, report) => unlink(id + 1, report + 1)
    :affect(id, product) => affect(id + 1, product + 1)
    :unaffect(id, product) => unaffect(id + 1, product + 1)
    :fix(id, product, version) => fix(id + 1, product + 1, "2.{version}")
    :unfix(id, product) => unfix(id + 1, product + 1)
    :merge(id, into) => merge(id + 1, into + 1)
    :separate(id) => separate(id + 1)
    :split(id, reports) => split(id + 1, reports.map(report => report + 1))
  }
}

pub fn answer_in(reply: Reply) -> Answer {
  if reply.status() == 200 or (reply.status() == 201 and reply.contains("added_at")) {
    return :done
  }

  if reply.status() == 201 { return :added(reply.int_at("id")) }
  if reply.status() == 400 { return :invalid }
  if reply.status() == 404 { return :not_found }
  expect reply.status() == 409
  code = reply.text_at("code")
  if code == "other_part" { :other_part(parts_named(reply)) } else { :conflict(code) }
}

pub fn send_to_both(reporters: [TestClient], edit plain: Model, action: Action) {
  expect answer_in(send(reporters, action)) == plain.apply(action)
}

// ## Comparing what they show

pub fn finding_ids() -> List<Int> {
  test_db.rows("select id from finding order by id").filter_map(row => (try row[0]).to_int())
}

pub fn shown_by_server(reporters: [TestClient]) -> model.Shown {
  for_staff = List.filled_by(4, n => triager().get("/reports/{n + 1}"))
  model.Shown {
    listed: json.decode<List<model.Head>>(triager().get("/findings").json_at("items")),
    findings: finding_ids().map(id => {
      body = finding(id).body
      var contents = json.decode<model.Contents>(body)
      for edit credit in contents.credits {
        credit.counts_at =
          credit.counts_at.map(time => name_of(time, for_staff[credit.report_id - 1]))
      }

      (json.decode<model.Head>(body), contents)
    }),
    reports_for_reporters: List.filled_by(4, n => shown_report(reporters[reporter_of(n)], n)),
    reports_for_staff: for_staff.map(reply => json.decode<model.Report>(reply.body)),
    awaiting_triager: listed(triager(), "awaits=triager"),
    awaiting_reporter: listed(triager(), "awaits=reporter"),
  }
}

// Says which of a report's words were saved at this time, as the model does.
fn name_of(time: Text, report: Reply) -> Text {
  times = [report.text_at("completed_at")] + column(report, "supplements", "added_at")
  "text {times.find(time) else return time}"
}

fn shown_report(reader: TestClient, n: Int) -> model.Report {
  json.decode<model.Report>(reader.get("/reports/{n + 1}").body)
}

pub fn expect_agreement(reporters: [TestClient], plain: Model) {
  expect shown_by_server(reporters) == plain.shown()
}
