// These tests run the real server beside an empty database, on a simulated network and clock.
import json
import random
import sim
import server/scenarios { Reply, TestClient, kill, start }
import server/test_db
import ./model { Action, Answer, Model, date_of, description_of, reporter_of }
import ./scenes/api {
  act_on, add_account, add_finding, add_product, affect, change_link, column, finding, fix,
  last_part, link, listed, merge, parts_named, promise, separate, split, submit_incomplete,
  supplement, text_body, unaffect, unfix, unlink,
}
import ./scenes/harness { stored_work, triager, with_server }
import ./scenes/timing { Delay, overlap, race }

with scenarios

// ## Against a model

fn body_for(terms: model.Terms) -> Text {
  var body = json.object()
  if terms.label is some(label) { body = body.put("label", label.map(n => "label {n}")) }
  if terms.question is some(n) { body = body.put("question", "question {n}") }
  if terms.counts_from is some(number) { body = body.put("counts_from", number) }
  body.finish()
}

fn send(reporters: [TestClient], action: Action) -> Reply {
  match action {
    :complete(report) => reporters[reporter_of(report)].patch("/reports/{report + 1}", last_part)
    :reword(report, version) => {
      body = text_body("description", description_of(version))
      reporters[reporter_of(report)].patch("/reports/{report + 1}", body)
    }
    :supplement(report) =>
      supplement(reporters[reporter_of(report)], report + 1, "More on {report}")
    :withdraw(report) => act_on(reporters[reporter_of(report)], report + 1, "withdraw")
    :reject(report) => act_on(triager(), report + 1, "reject")
    :reinstate(report) => act_on(triager(), report + 1, "reinstate")
    :promise(report, day) => promise(report + 1, date_of(day))
    :link(id, report) => link(id + 1, report + 1)
    :link_with(id, report, terms) => link(id + 1, report + 1, body_for(terms))
    :change_link(id, report, terms) => change_link(id + 1, report + 1, body_for(terms))
    :unlink(id, report) => unlink(id + 1, report + 1)
    :affect(id, product) => affect(id + 1, product + 1)
    :unaffect(id, product) => unaffect(id + 1, product + 1)
    :fix(id, product, version) => fix(id + 1, product + 1, "2.{version}")
    :unfix(id, product) => unfix(id + 1, product + 1)
    :merge(id, into) => merge(id + 1, into + 1)
    :separate(id) => separate(id + 1)
    :split(id, reports) => split(id + 1, reports.map(report => report + 1))
  }
}

fn answer_in(reply: Reply) -> Answer {
  if reply.status() == 200 or (reply.status() == 201 and reply.contains("added_at")) {
    return :done
  }

  if reply.status() == 201 { return :added(reply.int_at("id")) }
  if reply.status() == 400 { return :invalid }
  if reply.status() == 404 { return :not_found }
  expect reply.status() == 409
  code = reply.text_at("code")
  if code == "other_part" { :other_part(parts_named(reply)) } else { :conflict(code) }
}

fn send_to_both(reporters: [TestClient], edit plain: Model, action: Action) {
  expect answer_in(send(reporters, action)) == plain.apply(action)
}

fn finding_ids() -> List<Int> {
  test_db.rows("select id from finding order by id").filter_map(row => (try row[0]).to_int())
}

fn shown_by_server(reporters: [TestClient]) -> model.Shown {
  for_staff = List.filled_by(4, n => triager().get("/reports/{n + 1}"))
  model.Shown {
    listed: json.decode<List<model.Head>>(triager().get("/findings").json_at("items")),
    findings: finding_ids().map(id => {
      body = finding(id).body
      var contents = json.decode<model.Contents>(body)
      for edit credit in contents.credits {
        credit.counts_at =
          credit.counts_at.map(time => name_of(time, for_staff[credit.report_id - 1]))
      }

      (json.decode<model.Head>(body), contents)
    }),
    reports_for_reporters: List.filled_by(4, n => shown_report(reporters[reporter_of(n)], n)),
    reports_for_staff: for_staff.map(reply => json.decode<model.Report>(reply.body)),
    awaiting_triager: listed(triager(), "awaits=triager"),
    awaiting_reporter: listed(triager(), "awaits=reporter"),
  }
}

// Says which of a report's words were saved at this time, as the model does.
fn name_of(time: Text, report: Reply) -> Text {
  times = [report.text_at("completed_at")] + column(report, "supplements", "added_at")
  "text {times.find(time) else return time}"
}

fn shown_report(reader: TestClient, n: Int) -> model.Report {
  json.decode<model.Report>(reader.get("/reports/{n + 1}").body)
}

fn expect_agreement(reporters: [TestClient], plain: Model) {
  expect shown_by_server(reporters) == plain.shown()
}

// A random start is mostly empty, so this one has something for each action to change.
const opening: List<Action> = [
  :complete(2),
  :complete(0),
  :link(0, 0),
  :link(1, 1),
  :link(2, 2),
  :link(1, 0),
  :link_with(3, 2, model.Terms { label: some(0), question: 0 }),
  :link_with(2, 0, model.Terms { question: 1 }),
  :supplement(2),
  :promise(1, 2),
  :affect(0, 0),
  :affect(1, 0),
  :affect(2, 1),
  :fix(0, 0, 1),
  :merge(1, 0),
]

// Runs a scene with two reporters, and four each of reports, findings and products. The server and
// the model have both been given the opening, and the model's n has the id n + 1.
fn with_world(scene: fn([TestClient], edit Model)) {
  with_server(() => {
    reporters = List.filled_by(2, n => add_account("reporter {n}", :reporter))
    for n in 0..4 {
      _ = submit_incomplete(reporters[reporter_of(n)])
      _ = (add_finding("finding {n}"), add_product("product {n}"))
    }

    var plain = Model.new()
    for action in opening { send_to_both(reporters, edit plain, action) }
    scene(reporters, edit plain)
  })
}

type Actions = List<Action> where it.size <= 12

test "the server agrees with a plain model" (actions: Actions) {
  set_time_limit(5m)
  with_world((reporters, plain) => {
    for action in actions {
      send_to_both(reporters, edit plain, action)
      expect_agreement(reporters, plain)
    }
  })
}

// This doesn't use the model, whose idea of a merge may have the same mistake as the server's.
fn expect_each_merge_to_be_undone() {
  (before, ids) = (stored_work(), finding_ids())
  for id in ids.first_items(5) {
    for into in ids.first_items(5) {
      if merge(id, into).status() == 409 { continue }
      expect separate(id).status() == 200 and stored_work() == before
    }
  }
}

type WalkSeed = u8 where it < 8

// Draws the kind of action first, since some kinds have far more variations than others.
fn draw(edit rng: random.Rng, actions: [Action]) -> Action {
  kinds = actions.group_by(action => copy "{action}".cut('(').0).values()
  kind = rng.choice(kinds) else panic("a link can always change, and a head can't be separated")
  kind[rng.below(kind.size)]
}

// Short lists of actions seldom build deep merges whose parts have fixes of their own.
test "over a long triage the server agrees with the model, and separating undoes any merge" (
  seed: WalkSeed,
) {
  set_time_limit(5m)
  with_world((reporters, plain) => {
    var rng = random.new(seed)
    for step in 1..=75 {
      send_to_both(reporters, edit plain, draw(edit rng, plain.actions_that_change_it()))
      send_to_both(reporters, edit plain, draw(edit rng, plain.actions_that_it_refuses()))
      expect_agreement(reporters, plain)
      if step % 15 == 0 { expect_each_merge_to_be_undone() }
    }
  })
}

// Returns the id in the path of a request for a link, a product, a fix or a split.
fn part_in_path(action: Action) -> Int? {
  match action {
    :link(id, _) | :unlink(id, _) | :affect(id, _) | :unaffect(id, _) => id + 1
    :link_with(id, _, _) | :change_link(id, _, _) => id + 1
    :fix(id, _, _) | :unfix(id, _) | :split(id, _) => id + 1
    else => none
  }
}

fn records_of_parts(ids: [Int]) -> List<List<Text?>> {
  records = test_db.rows("""
    select finding_id, 'link', report_id, link::text from link
    union all select finding_id, 'product', product_id, fix_version from affected
    order by 1, 2, 3
    """)
  records.filter(record => ids.any(id => record[0] == "{id}"))
}

fn may_be_invalid(action: Action) -> Bool {
  if action is :split(_, [one, other]) { return one == other }
  action is :link_with(_, _, terms) | :change_link(_, _, terms) and terms.counts_from is not none
}

// This draws from every action, valid or not, and doesn't ask the model what any should do.
test "a part's links, products and fixes change only by a request that names it" (seed: WalkSeed) {
  set_time_limit(5m)
  with_world((reporters, _) => {
    actions = model.every_action()
    var rng = random.new(seed)
    for _ in 0..300 {
      action = draw(edit rng, actions)
      others = finding_ids().filter(id => part_in_path(action) != id)
      before = records_of_parts(others)
      status = send(reporters, action).status()
      done = if action is :supplement(_) | :split(_, _) { 201 } else { 200 }
      expect status == done or status is 404 | 409 or (status == 400 and may_be_invalid(action))
      expect records_of_parts(others) == before
    }
  })
}

test "reporters and triagers who act at once leave the right credit" (delays: [Delay; 6]) {
  set_time_limit(5m)
  with_world((reporters, plain) => {
    // These have the same outcome in any order.
    actions: List<Action> = [
      :merge(2, 0),
      :withdraw(2),
      :complete(1),
      :separate(1),
      :promise(2, 1),
      :unlink(1, 0),
    ]
    replies = race(delays, at => send(reporters, actions[at]))
    expect replies.all(reply => reply.status() == 200)
    for action in actions { expect plain.apply(action) is :done }
    expect_agreement(reporters, plain)
  })
}

// After the opening, each of these reads something that the other writes.
const rivals: List<(Action, Action)> = [
  (:merge(2, 3), :merge(3, 2)),
  (:merge(2, 0), :merge(0, 2)),
  (:merge(2, 0), :merge(2, 3)),
  (:separate(1), :merge(0, 2)),
  (:merge(2, 1), :separate(1)),
  (:merge(2, 0), :withdraw(2)),
  (:merge(0, 2), :fix(2, 1, 0)),
  (:separate(1), :fix(0, 0, 2)),
  (:separate(1), :complete(1)),
  (:link(3, 3), :complete(3)),
  (:link(3, 1), :promise(1, 0)),
  (:promise(1, 0), :promise(1, 1)),
  (:withdraw(0), :reject(0)),
  (:withdraw(1), :complete(1)),
  (:fix(2, 1, 0), :affect(2, 2)),
  (:separate(1), :unlink(0, 1)),
  (:unfix(0, 0), :unfix(1, 0)),
  (:link(3, 3), :reword(3, 1)),
  (:unlink(1, 1), :reword(1, 1)),
  (:change_link(1, 1, model.Terms { question: 0 }), :complete(1)),
  (:change_link(2, 2, model.Terms { question: 0 }), :merge(2, 0)),
  (:supplement(2), :supplement(2)),
  (:supplement(2), :unlink(3, 2)),
  (:supplement(2), :reject(2)),
  (:supplement(2), :link_with(0, 2, model.Terms { counts_from: 2 })),
  (:supplement(2), :change_link(3, 2, model.Terms { counts_from: 1 })),
  (:supplement(0), :link(3, 0)),
  (:supplement(2), :change_link(3, 2, model.Terms { question: 0 })),
  (:split(2, [0, 2]), :split(2, [2, 0])),
  (:split(2, [0]), :split(2, [2])),
  (:split(2, [2]), :change_link(2, 2, model.Terms { question: 0 })),
  (:split(2, [0, 2]), :unlink(2, 2)),
  (:split(2, [0]), :supplement(0)),
  (:split(1, [1]), :complete(1)),
  (:split(1, [1]), :separate(1)),
  (:split(2, [2]), :merge(2, 0)),
  (:split(2, [0]), :merge(2, 0)),
  (:split(1, [1]), :link(0, 1)),
  (:split(0, [0]), :unlink(1, 0)),
  (:split(0, [0]), :separate(1)),
]

// Most of these requests take 7 to 15 ticks.
test "two requests that overlap have the effect of one after the other" {
  set_time_limit(5m)
  ((one, other), lead) = (each(rivals), each(-12..=12))
  with_world((reporters, plain) => {
    (ones, others) =
      overlap(lead, () => answer_in(send(reporters, one)), () => answer_in(send(reporters, other)))
    shown = shown_by_server(reporters)
    expect is_explained(plain, [(one, ones), (other, others)], shown)
      or is_explained(plain, [(other, others), (one, ones)], shown)
  })
}

// Says whether these actions, in this order, would get these answers and leave what's shown.
fn is_explained(before: Model, calls: [(Action, Answer)], shown: model.Shown) -> Bool {
  var plain = copy before
  for (action, answer) in calls {
    // A try that's rolled back uses up an id.
    if answer is :added(id) { plain.next_finding = id - 1 }
    if plain.apply(action) != answer { return false }
  }

  shown == plain.shown()
}

// One simulation only has time for about 40 faults, so they're shared out.
type FaultShare = on_requests | on_replies | delays | all_others

fn send_with_faults(share: FaultShare, reporters: [TestClient], action: Action) -> Reply {
  on_requests: List<sim.FaultKind> = [:lost_request, :outage]
  on_replies: List<sim.FaultKind> = [:lost_reply, :cut_short]
  delays: List<sim.FaultKind> = [:slow]
  match share {
    :on_requests => simulate(only: on_requests, () => send(reporters, action))
    :on_replies => simulate(only: on_replies, () => send(reporters, action))
    :delays => simulate(only: delays, () => send(reporters, action))
    :all_others =>
      simulate(except: on_requests + on_replies + delays, () => send(reporters, action))
  }
}

test "a merge, a separation or a split is whole or not made, whatever fails" {
  set_time_limit(5m)
  action = each(Action.merge(2, 1), Action.separate(1), Action.split(2, [0, 2]))
  share = each(FaultShare.all)
  with_world((reporters, plain) => {
    before = stored_work()
    reply = send_with_faults(share, reporters, action)
    kill()
    start([])

    shown = shown_by_server(reporters)
    if reply.end is :status(200 | 201) or stored_work() != before {
      newest = finding_ids().max() else panic("the world has findings")
      made = if action is :split(_, _) { Answer.added(newest) } else { Answer.done }
      expect is_explained(plain, [(action, made)], shown)
    } else {
      expect shown == plain.shown()
    }
  })
}
