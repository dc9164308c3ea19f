// Triagers create, merge and separate findings. Staff read them.
import error
import format { Flat }
import json { Json }
import sql { Row }
import server/db { Page, Tx }
import server/http { Created, Staff }
import server/row
import server/row_ids { Id }
import server/verbs { Verbs }
import ./access { Findings, Triager }
import ./fields { Line, Paging }
import ./groups { Head }

pub fn add_routes(edit router: http.Router<Text>) {
  router.query("GET /findings", list_findings)
  router.query("GET /findings/:id", show_finding)
  router.change("POST /findings", add_finding)
  router.change("PATCH /findings/:id", reword)
  router.change("POST /findings/:id/merge", merge)
  router.change("POST /findings/:id/separate", separate)
}

// ## Reading

fn list_findings(staff: Staff<Text>, edit tx: Tx, paging: Paging) -> Page<Head> {
  heads = access.findings(staff).where("merged_into is null")
  tx.page<Head>(heads, "id", paging.page())
}

data Part { id: Int, summary: Text, merged_into: Int? }
Part is Json { writes_null = true }
Part is Row

data FindingView is Json { head: Flat<Head>, parts: List<Part> }

// Any finding of a group shows the whole group.
fn show_finding(staff: Staff<Text>, edit tx: Tx, id: Id<Findings>) -> FindingView {
  head = groups.head_of(edit tx, id)
  parts =
    tx.all<Part>("select * from {access.findings(staff)} where head_id = {head.id} order by id")
  FindingView { head: Flat(head), parts }
}

// ## Changing

data Wording is Json { summary: Line }

fn add_finding(triager: Triager, edit tx: Tx, new: Wording) -> Created<Head> {
  // A new finding is its own head, so its id is needed first.
  id = row.required(tx.execute_one<Int>("select nextval('finding_id_seq')"))
  Created(row.required(tx.execute_one<Head>("""
    insert into {triager.findings()} (id, head_id, summary) values ({id}, {id}, {new.summary})
    returning *
    """)))
}

fn reword(triager: Triager, edit tx: Tx, id: Id<Findings>, new: Wording) -> Head {
  tx.must_change("update {triager.findings()} set summary = {new.summary} where id = {id}")
  groups.head_of(edit tx, id)
}

data Merge is Json { into: Id<Findings> }

fn merge(triager: Triager, edit tx: Tx, id: Id<Findings>, wanted: Merge) -> Head {
  if groups.head_of(edit tx, id).id != id {
    fail error.conflict("this finding is already merged into another", code: "already_merged")
  }

  head = groups.head_of(edit tx, wanted.into)
  if head.id == id {
    fail error.conflict("those are already one finding", code: "same_finding")
  }

  tx.execute("""
    update {triager.findings()}
    set head_id = {head.id}, merged_into = coalesce(merged_into, {wanted.into}) where head_id = {id}
    """)
  head
}

// Undoes this finding's merge. Whatever was merged into it leaves with it.
fn separate(triager: Triager, edit tx: Tx, id: Id<Findings>) -> Head {
  old_head = groups.head_of(edit tx, id)
  if old_head.id == id {
    fail error.conflict("this finding isn't merged into another", code: "not_merged")
  }

  leaving = groups.with_merged(edit tx, id)
  tx.execute("""
    update {triager.findings()}
    set head_id = {id}, merged_into = case when id <> {id} then merged_into end
    where id = any({leaving})
    """)
  groups.head_of(edit tx, id)
}
