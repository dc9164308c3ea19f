// A request changes only the records of the part whose id is in its path. These are the two rules
// for refusing one with 409 `other_part`, which names the other parts that have the record.
import error
import sql { Row }
import server/db { Tx }
import server/row_ids { Id }
import ./access { Findings, Staff }

// A link, a product or a fix, which belongs to one part. Rows of these name each part at most once.
pub data Record is Row { finding_id: Int }

// For changing or removing a record. If this part has its own, the others just keep theirs.
pub fn refuse_if_only_others_have(
  staff: Staff,
  edit tx: Tx,
  id: Id<Findings>,
  records: sql.Rows<Record>,
) {
  parts = parts_that_have(staff, edit tx, id, records)
  if not parts.is_empty() and not parts.has(id.value) { fail refusal(parts) }
}

// For taking a record off the merged whole, which another part's would prevent. It makes no
// difference whether this part has its own.
pub fn refuse_if_any_other_has(
  staff: Staff,
  edit tx: Tx,
  id: Id<Findings>,
  records: sql.Rows<Record>,
) {
  others = parts_that_have(staff, edit tx, id, records).filter(part => part != id.value)
  if not others.is_empty() { fail refusal(others) }
}

// Returns the parts of this finding's merged whole that have any of these records, in rising order.
fn parts_that_have(
  staff: Staff,
  edit tx: Tx,
  id: Id<Findings>,
  records: sql.Rows<Record>,
) -> List<Int> {
  findings = access.findings(staff)
  tx.all<Int>("""
    select finding.id from {findings} join {records} record on record.finding_id = finding.id
    where finding.head_id = (select named.head_id from {findings} named where named.id = {id})
    order by finding.id
    """)
}

fn refusal(parts: [Int]) -> error.Error {
  require not parts.is_empty()

  error.conflict("that belongs to other parts of this finding: {listed(parts)}", code: "other_part")
}

// A Sentence is copied whenever it's added to, so a long list has to be built by halves.
// allow(deep-input): each level halves the list.
fn listed(ids: [Int]) -> error.Sentence {
  require not ids.is_empty()
  claim terminates

  if ids is [id] { return "{id}" }
  half = ids.size / 2
  "{listed(ids[..half])}, {listed(ids[half..])}"
}

test "a refusal can list any number of parts in time" {
  ids = List.filled_by(each(1, 2, 3, 200_000), at => at + 1)
  expect error.conflict(listed(ids)).public_message() == ids.map(id => "{id}").join(", ")
}
