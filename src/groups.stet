// A group is a finding, called its head, and all that has been merged into it. A merge moves
// nothing: each finding in the group keeps its own rows, so a separation can undo it exactly.
import error
import json { Json }
import sql { Row }
import time { Date }
import server/db { Tx }
import server/row_ids { Id }
import ./access { Findings, Reader, Reports, Staff, Triager }
import ./standing { Finding, LabeledLink, Standing }
import ./verdict { Affected, Entry, Link, Verdict }

// A group, as its head's row describes it.
pub data Head {
  id: Id<Findings>,
  summary: Text,
  first_report_id: Int?,
  disclose_on: Date?,
  is_fixed: Bool,
}

pub Head is Json { writes_null = true }
pub Head is Row

// Returns the head of this finding's group, or fails with 404.
pub fn head_of(staff: Staff, edit tx: Tx, id: Id<Findings>) -> Head {
  findings = access.findings(staff)
  error.found(tx.one<Head>("""
    select * from {findings} where id = (select part.head_id from {findings} part where part.id = {id})
    """))
}

// Returns this finding, and all that's merged into it at any depth.
pub fn with_merged(staff: Staff, edit tx: Tx, id: Id<Findings>) -> List<Id<Findings>> {
  findings = access.findings(staff)
  tx.all<Id<Findings>>("""
    with recursive within (id) as (
      select id from {findings} where id = {id}
      union select part.id from {findings} part join within on part.merged_into = within.id)
    select id from within
    """)
}

// A change that writes several findings has to lock their heads first, and in the order of their
// ids. Otherwise two such changes can deadlock, and those that wait behind them get 503.
pub fn lock(triager: Triager, edit tx: Tx, heads: [Id<Findings>]) {
  _ = tx.all<Int>("""
    select id from {triager.findings()} where id = any({heads}) order by id for no key update
    """)
}

// Returns the answers that follow from a group's rows as they are now.
fn work_out(edit tx: Tx, head_id: Int) -> Verdict {
  findings = access.all_findings()
  affected = tx.all<Affected>("""
    select affected.* from {findings} finding
      join {access.all_affected()} affected on affected.finding_id = finding.id
    where finding.head_id = {head_id}
    """)

  links = tx.all<Link>("""
    select entry.*, link.counts_from, added.added_at from {findings} finding
      join {access.all_links()} link on link.finding_id = finding.id
      join {access.all_entries()} entry on entry.id = link.report_id
      left join {access.all_supplements()} added
        on added.report_id = link.report_id and added.number = link.counts_from
    where finding.head_id = {head_id}
    """)

  Verdict {
    id: head_id,
    first_report_id: verdict.first_report(links),
    disclose_on: verdict.earliest_promise(links.map(link => link.entry)),
    is_fixed: verdict.is_fixed(affected),
  }
}

// Brings this finding's group up to date with its rows. Call it after changing any of them.
pub fn recalculate(triager: Triager, edit tx: Tx, id: Id<Findings>) -> Head {
  before = head_of(triager.staff, edit tx, id)
  Verdict { first_report_id, disclose_on, is_fixed, .. } = work_out(edit tx, before.id.value)
  after = Head { ..copy before, first_report_id, disclose_on, is_fixed }
  tx.save(triager.findings(), before, after)
  after
}

// Returns the answers of each group that this report is linked to. What its reporter is shown comes
// from the same query as what's recalculated, so the database's rules notice if it misses a group.
fn verdicts_for_report(edit tx: Tx, report_id: Id<Reports>) -> List<Verdict> {
  findings = access.all_findings()
  tx.all<Verdict>("""
    select * from {findings} head where id in (
      select part.head_id from {findings} part
        join {access.all_links()} link on link.finding_id = part.id
      where link.report_id = {report_id})
    order by id
    """)
}

// Recalculates each group that this report is linked to, in the order that `lock` needs.
pub fn recalculate_for_report(edit tx: Tx, report_id: Id<Reports>) {
  for before in verdicts_for_report(edit tx, report_id) {
    access.save_verdict(edit tx, before, work_out(edit tx, before.id))
  }
}

data LinkInGroup is Row { head_id: Int, link: LabeledLink }

// Returns each group that this report is linked to, with those links.
fn findings_of(user: Reader, edit tx: Tx, report_id: Id<Reports>) -> List<Finding> {
  claim if succeeds {
    any verdicts_for_report(_, asked) returned verdicts {
      asked == report_id and result.map(finding => finding.verdict) == verdicts
    }
  }

  rows = tx.all<LinkInGroup>("""
    select part.head_id, entry.*, link.*, added.added_at from {access.visible_links(user)}
      join {access.all_entries()} entry on entry.id = link.report_id
      join {access.all_findings()} part on part.id = link.finding_id
      left join {access.all_supplements()} added
        on added.report_id = link.report_id and added.number = link.counts_from
    where link.report_id = {report_id} order by part.id
    """)

  by_head = rows.group_by(row => row.head_id)
  verdicts_for_report(edit tx, report_id).map(found => {
    links = by_head.get(found.id) else panic("a group is only found by its links")
    Finding { verdict: found, links: links.map(row => row.link) }
  })
}

// Fails with 404 unless this caller can see the report.
pub fn standings(user: Reader, edit tx: Tx, report_id: Id<Reports>) -> List<Standing> {
  // What's shown follows from that report's groups, and a reporter never gets the staff's version.
  claim if succeeds {
    any Tx.find<Entry>(_, _, _) returned some(entry) {
      any findings_of(_, _, asked) returned findings {
        asked == report_id
          and result
            == if user.staff is none {
              standing.for_reporter(entry, findings)
            } else {
              standing.for_staff(entry, findings)
            }
      }
    }
  }

  entry = error.found(tx.find<Entry>(access.visible_reports(user), report_id))
  findings = findings_of(user, edit tx, report_id)
  if user.staff is none { return standing.for_reporter(entry, findings) }
  standing.for_staff(entry, findings)
}
