// Triagers link a report to each finding that it describes.
import error
import server/db { Tx }
import server/http
import server/row_ids { Id }
import server/verbs { Verbs }
import ./access { Findings, Login, Reports, Triager }
import ./groups { Head }

pub fn add_routes(edit router: http.Router<Login>) {
  router.change("PUT /findings/:id/reports/:report_id", link)
  router.change("DELETE /findings/:id/reports/:report_id", unlink)
}

fn link(triager: Triager, edit tx: Tx, id: Id<Findings>, report_id: Id<Reports>) -> Head {
  claim before Triager.links(_, part) { part == id }

  _ = groups.head_of(triager.staff, edit tx, id)
  _ = error.found(tx.one<Int>("select id from {triager.reports()} where id = {report_id}"))
  tx.execute("""
    insert into {triager.links(id)} (finding_id, report_id) values ({id}, {report_id})
    on conflict (finding_id, report_id) do nothing
    """)
  groups.recalculate(triager, edit tx, id)
}

fn unlink(triager: Triager, edit tx: Tx, id: Id<Findings>, report_id: Id<Reports>) -> Head {
  claim before Triager.links(_, part) { part == id }

  links = access.links(triager.staff)
  groups.refuse_if_elsewhere(
    triager.staff,
    edit tx,
    id,
    "select finding_id from {links} where report_id = {report_id}",
  )
  tx.must_change("delete from {triager.links(id)} where report_id = {report_id}")
  groups.recalculate(triager, edit tx, id)
}
