// Reporters submit, complete and withdraw their reports. Staff can read them all, and triagers can
// reject them and promise disclosure dates.
import error
import format { Flat }
import json { Json }
import sql { Row }
import time { Date }
import server/db { Page, Tx }
import server/http { Created }
import server/row
import server/row_ids { Id }
import server/verbs { Verbs }
import ./access { Login, Reader, Reporter, Reports, Triager }
import ./fields { Line, Paging, Passage }
import ./recalculation { recalculate_for_report }
import ./report_standings
import ./standing { Standing }
import ./supplements { Supplement }
import ./turns { Party }
import ./verdict { Entry, Status }

pub fn add_routes(edit router: http.Router<Login>) {
  router.query("GET /reports", list_reports)
  router.query("GET /reports/:id", show_report)
  router.change("POST /reports/:id/withdraw", withdraw)
  router.change("POST /reports/:id/reject", reject)
  router.change("POST /reports/:id/reinstate", reinstate)
  router.change("PUT /reports/:id/promise", promise)

  // The longest report fits, even if JSON escapes every character.
  router.with(http.Options { max_body: 262_144 }, group => {
    group.change("POST /reports", submit)
    group.change("PATCH /reports/:id", amend)
  })
}

const max_reports_each = 1000

// All that a reporter writes.
data Draft {
  title: Line,
  product: Line? = none,
  description: Passage? = none,
  impact: Passage? = none,
}

Draft is Json
Draft is Row

fn Draft.is_complete(self) -> Bool {
  @product is not none and @description is not none and @impact is not none
}

// Says whether each field that had text still has the same.
fn Draft.only_adds_to(self, before: Draft) -> Bool {
  @title == before.title
    and (before.product is none or @product == before.product)
    and (before.description is none or @description == before.description)
    and (before.impact is none or @impact == before.impact)
}

fn find_draft(edit tx: Tx, rows: sql.Rows<Reports>, id: Id<Reports>) -> Draft {
  error.found(tx.one<Draft>("select * from {rows} where id = {id}"))
}

// A report without its longer texts.
data Report {
  id: Id<Reports>,
  reporter_id: Int,
  title: Text,
  status: Status,
  submitted_at: Moment,
  completed_at: Moment?,
  promised_on: Date?,
}

Report is Json { writes_null = true }
Report is Row

// ## Reading

data Filter is http.Query { is_linked: Bool? = none, awaits: Party? = none }

fn list_reports(user: Reader, edit tx: Tx, filter: Filter, paging: Paging) -> Page<Report> {
  var rows = access.visible_reports(user)
  if filter.is_linked is some(is_linked) {
    links = access.visible_links(user)
    rows =
      rows.where("{is_linked} = exists (select 1 from {links} l where l.report_id = report.id)")
  }

  if filter.awaits is some(party) { rows = rows.where(turns.awaits(user, party)) }
  tx.page<Report>(rows, "id", paging.page())
}

data ReportView {
  report: Flat<Report>,
  product: Text?,
  description: Text?,
  impact: Text?,
  supplements: List<Supplement>,
  findings: List<Standing>,
}

ReportView is Json { writes_null = true }

fn show_report(user: Reader, edit tx: Tx, id: Id<Reports>) -> ReportView {
  rows = access.visible_reports(user)
  report = error.found(tx.find<Report>(rows, id))
  draft = find_draft(edit tx, rows, id)
  ReportView {
    report: Flat(report),
    product: draft.product,
    description: draft.description,
    impact: draft.impact,
    supplements: supplements.of_report(user, edit tx, id),
    findings: report_standings.of_report(user, edit tx, id),
  }
}

// ## Writing a report

fn submit(reporter: Reporter, edit tx: Tx, draft: Draft) -> Created<Report> {
  if row.required(tx.one<Int>("select count(*) from {reporter.reports()}")) >= max_reports_each {
    fail error.conflict("you have as many reports as one account may", code: "too_many_reports")
  }

  Created(row.required(tx.execute_one<Report>("""
    insert into {reporter.reports()} (title, product, description, impact, completed_at)
    values ({draft.title}, {draft.product}, {draft.description}, {draft.impact},
      case when {draft.is_complete()} then now() end)
    returning *
    """)))
}

// Returns a report that this reporter may still add to, or fails with 404 or 409.
pub fn find_open(reporter: Reporter, edit tx: Tx, id: Id<Reports>) -> Entry {
  report = error.found(tx.find<Entry>(reporter.reports(), id))
  if report.status is not :open {
    fail error.conflict("this report isn't open", code: "not_open")
  }

  report
}

// A triager linked it for what it said.
fn refuse_if_linked(reporter: Reporter, edit tx: Tx, id: Id<Reports>) {
  links = reporter.links()
  if tx.one<Int>("select report_id from {links} where report_id = {id} limit 1") is not none {
    fail error.conflict("a linked report can only be filled in", code: "already_linked")
  }
}

fn clears_title(body: json.Doc) -> Bool { body.at("title").value() is :null }

fn amend(
  reporter: Reporter,
  edit tx: Tx,
  id: Id<Reports>,
  body: http.Later<json.Doc>,
  patch: http.Patch<Draft>,
) -> Report {
  // Otherwise a flaw that was found later could take this report's place in line.
  if find_open(reporter, edit tx, id).completed_at is not none {
    fail error.conflict("a complete report can't be changed", code: "already_complete")
  }

  // On a linked report a null title gets 409, whatever else was sent. The patch would give 400 for
  // it, or for another field, so it's looked for in the body itself.
  if clears_title(body.read()) { refuse_if_linked(reporter, edit tx, id) }

  rows = reporter.reports()
  before = find_draft(edit tx, rows.read_only(), id)
  draft = patch.applied_to(before)
  if not draft.only_adds_to(before) { refuse_if_linked(reporter, edit tx, id) }

  amended = row.required(tx.execute_one<Report>("""
    update {rows} set title = {draft.title}, product = {draft.product},
      description = {draft.description}, impact = {draft.impact},
      completed_at = case when {draft.is_complete()} then now() end
    where id = {id} returning *
    """))
  recalculate_for_report(edit tx, id)
  amended
}

// ## Changing its status

fn withdraw(reporter: Reporter, edit tx: Tx, id: Id<Reports>) -> Report {
  set_status(edit tx, reporter.reports(), id, :withdrawn)
}

fn reject(triager: Triager, edit tx: Tx, id: Id<Reports>) -> Report {
  set_status(edit tx, triager.reports(), id, :rejected)
}

fn reinstate(triager: Triager, edit tx: Tx, id: Id<Reports>) -> Report {
  set_status(edit tx, triager.reports(), id, :open)
}

fn set_status<W: sql.Ownership>(
  edit tx: Tx,
  rows: sql.Writable<Reports, W>,
  id: Id<Reports>,
  status: Status,
) -> Report {
  before = error.found(tx.find<Report>(rows, id))
  if before.status is :withdrawn and status is not :withdrawn {
    fail error.conflict("this report has been withdrawn", code: "withdrawn")
  }

  after = Report { ..copy before, status }
  tx.save(rows, before, after)
  recalculate_for_report(edit tx, id)
  after
}

// ## Promising a date

data Promise is Json { disclose_on: Date }

fn promise(triager: Triager, edit tx: Tx, id: Id<Reports>, new: Promise) -> Report {
  before = error.found(tx.find<Report>(triager.reports(), id))
  if before.promised_on == new.disclose_on { return before }
  if before.promised_on is some(promised) and promised < new.disclose_on {
    fail error.conflict("an earlier date has been promised", code: "already_promised")
  }

  // A promise can't be put back, so a mistyped year would otherwise stay for good.
  today = row.required(tx.one<Date>("select (now() at time zone 'UTC')::date"))
  if new.disclose_on < today {
    fail error.bad_request("that date has passed", code: "date_passed")
  }

  after = Report { ..copy before, promised_on: new.disclose_on }
  tx.save(triager.reports(), before, after)
  recalculate_for_report(edit tx, id)
  after
}
