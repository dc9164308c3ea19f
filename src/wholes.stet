// A merged whole is a finding and all that has been merged into it, which may be nothing. Each of
// those is one of its parts. A merge moves no rows, so a separation can undo it exactly.
//
// The whole has the id of the one part that isn't merged into another, and that part's row has its
// summary and its verdict. Every part has that id in the column `head_id`.
import error
import format { Flat }
import json { Json }
import sql { Row }
import server/db { Tx }
import server/row_ids { Id }
import ./access { Findings, Staff, Triager }
import ./verdict { Verdict }

pub data Whole is Json, Row { id: Id<Findings>, summary: Text, verdict: Flat<Verdict> }

// Returns the merged whole that this finding is a part of, or fails with 404.
pub fn whole_of(staff: Staff, edit tx: Tx, id: Id<Findings>) -> Whole {
  findings = access.findings(staff)
  error.found(tx.one<Whole>("""
    select * from {findings} where id = (select part.head_id from {findings} part where part.id = {id})
    """))
}

// Returns this finding, and all that's merged into it at any depth.
pub fn with_merged(staff: Staff, edit tx: Tx, id: Id<Findings>) -> List<Id<Findings>> {
  findings = access.findings(staff)
  tx.all<Id<Findings>>("""
    with recursive within (id) as (
      select id from {findings} where id = {id}
      union select part.id from {findings} part join within on part.merged_into = within.id)
    select id from within
    """)
}

// A change that writes several findings has to lock their wholes first, and in the order of their
// ids. Otherwise two such changes can deadlock, and those that wait behind them get 503.
pub fn lock(triager: Triager, edit tx: Tx, ids: [Id<Findings>]) {
  _ = tx.all<Int>("""
    select id from {triager.findings()} where id = any({ids}) order by id for no key update
    """)
}
