// A group is a finding, called its head, and all that has been merged into it. A merge moves
// nothing: each finding in the group keeps its own rows, so a separation can undo it exactly.
import error
import json { Json }
import sql { Row }
import time { Date }
import server/db { Tx }
import server/row_ids { Id }
import ./access { Findings, Reports }
import ./verdict { Affected, Entry }

// A group, as its head's row describes it.
pub data Head {
  id: Id<Findings>,
  summary: Text,
  first_report_id: Int?,
  disclose_on: Date?,
  is_fixed: Bool,
}

pub Head is Json { writes_null = true }
pub Head is Row

// Returns the head of this finding's group, or fails with 404.
pub fn head_of(edit tx: Tx, id: Id<Findings>) -> Head {
  findings = access.all_findings()
  error.found(tx.one<Head>("""
    select * from {findings} where id = (select part.head_id from {findings} part where part.id = {id})
    """))
}

// Returns this finding, and all that's merged into it at any depth.
pub fn with_merged(edit tx: Tx, id: Id<Findings>) -> List<Id<Findings>> {
  findings = access.all_findings()
  tx.all<Id<Findings>>("""
    with recursive within (id) as (
      select id from {findings} where id = {id}
      union select part.id from {findings} part join within on part.merged_into = within.id)
    select id from within
    """)
}

// Brings this finding's group up to date with its rows. Call it after changing any of them.
pub fn recalculate(edit tx: Tx, id: Id<Findings>) -> Head {
  findings = access.all_findings()
  before = head_of(edit tx, id)
  affected = tx.all<Affected>("""
    select product_id, fix_version is not null as has_fix
    from {findings} join {access.all_affected()} on affected.finding_id = finding.id
    where finding.head_id = {before.id}
    """)

  entries = tx.all<Entry>("""
    select entry.* from {findings}
      join {access.all_links()} on link.finding_id = finding.id
      join {access.all_entries()} entry on entry.id = link.report_id
    where finding.head_id = {before.id}
    """)

  after = Head {
    ..copy before,
    first_report_id: verdict.first_report(entries),
    disclose_on: verdict.earliest_promise(entries),
    is_fixed: verdict.is_fixed(affected),
  }

  tx.save(findings, before, after)
  after
}

// Recalculates each group that this report is linked to.
pub fn recalculate_for_report(edit tx: Tx, report_id: Id<Reports>) {
  heads = tx.all<Id<Findings>>("""
    select distinct head_id from {access.all_findings()}
      join {access.all_links()} on link.finding_id = finding.id
    where link.report_id = {report_id} order by head_id
    """)
  for id in heads { _ = recalculate(edit tx, id) }
}
