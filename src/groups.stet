// A group is a finding, called its head, and all that has been merged into it. A merge moves
// nothing: each finding in the group keeps its own rows, so a separation can undo it exactly.
import error
import json { Json }
import sql { Row }
import time { Date }
import server/db { Tx }
import server/row_ids { Id }
import ./access { Findings, Staff, Triager }

// A group, as its head's row describes it.
pub data Head {
  id: Id<Findings>,
  summary: Text,
  first_report_id: Int?,
  disclose_on: Date?,
  is_fixed: Bool,
}

pub Head is Json { writes_null = true }
pub Head is Row

// Returns the head of this finding's group, or fails with 404.
pub fn head_of(staff: Staff, edit tx: Tx, id: Id<Findings>) -> Head {
  findings = access.findings(staff)
  error.found(tx.one<Head>("""
    select * from {findings} where id = (select part.head_id from {findings} part where part.id = {id})
    """))
}

// Returns this finding, and all that's merged into it at any depth.
pub fn with_merged(staff: Staff, edit tx: Tx, id: Id<Findings>) -> List<Id<Findings>> {
  findings = access.findings(staff)
  tx.all<Id<Findings>>("""
    with recursive within (id) as (
      select id from {findings} where id = {id}
      union select part.id from {findings} part join within on part.merged_into = within.id)
    select id from within
    """)
}

// A change that writes several findings has to lock their heads first, and in the order of their
// ids. Otherwise two such changes can deadlock, and those that wait behind them get 503.
pub fn lock(triager: Triager, edit tx: Tx, heads: [Id<Findings>]) {
  _ = tx.all<Int>("""
    select id from {triager.findings()} where id = any({heads}) order by id for no key update
    """)
}
