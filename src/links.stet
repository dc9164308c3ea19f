// Triagers link a report to each finding that it describes.
import error
import json { Json }
import sql
import server/db { Tx }
import server/http
import server/row_ids { Id }
import server/verbs { Verbs }
import ./access { Findings, Login, Reports, Triager }
import ./fields { Line, Passage }
import ./other_part { Record, refuse_if_only_others_have }
import ./recalculation { recalculate }
import ./turns { Texts }
import ./verdict { Entry }
import ./wholes { Whole, whole_of }

pub fn add_routes(edit router: http.Router<Login>) {
  router.change("DELETE /findings/:id/reports/:report_id", unlink)

  // The longest question fits, even if JSON escapes every character.
  router.with(http.Options { max_body: 131_072 }, group => {
    group.change("PUT /findings/:id/reports/:report_id", link)
    group.change("PATCH /findings/:id/reports/:report_id", change_link)
  })
}

// What a triager sends for a link. A field that's left out is none, and only a label can be null.
data Terms { label: Line?? = none, question: Passage? = none, counts_from: Int? = none }
Terms is Json { null_is_none = false }

// Fails with 404 if there's no such report.
fn find_texts(triager: Triager, edit tx: Tx, report_id: Id<Reports>) -> Texts {
  report = error.found(tx.find<Entry>(triager.reports(), report_id))
  turns.texts_of(edit tx, report, access.supplements(triager.staff))
}

fn read_terms(body: http.Body, sent: http.Later<Terms>, texts: Texts) -> Terms {
  if body.bytes.is_empty() { return Terms {} }
  terms = sent.read()
  number = terms.counts_from else return terms
  if terms.question is not none {
    fail error.bad_request("send either question or counts_from, and not both")
  }

  // A link may count from a report that isn't complete yet.
  if not (0 <= number <= texts.supplements) {
    fail error.bad_request(
      "counts_from must be 0, or the number of one of this report's supplements"
    )
  }

  terms
}

fn has_link(triager: Triager, edit tx: Tx, id: Id<Findings>, report_id: Id<Reports>) -> Bool {
  links = access.links(triager.staff)
  tx.one<Int>("select report_id from {links} where finding_id = {id} and report_id = {report_id}")
    is not none
}

fn link(
  triager: Triager,
  edit tx: Tx,
  id: Id<Findings>,
  report_id: Id<Reports>,
  body: http.Body,
  sent: http.Later<Terms>,
) -> Whole {
  claim before Triager.links(_, part) { part == id }

  whole = whole_of(triager.staff, edit tx, id)
  texts = find_texts(triager, edit tx, report_id)
  terms = read_terms(body, sent, texts)
  if has_link(triager, edit tx, id, report_id) {
    if terms == Terms {} { return whole }
    fail error.conflict("this finding already has that link", code: "link_exists")
  }

  var counts_from = terms.counts_from
  if counts_from is none and terms.question is none {
    // The flaw may only be described in a supplement, which mustn't get the report's place in line.
    if texts.supplements > 0 {
      fail error.conflict(
        "this report has supplements, so send counts_from or a question",
        code: "choose_text",
      )
    }

    counts_from = 0
  }

  tx.execute("""
    insert into {triager.links(id)} (finding_id, report_id, label, question, answer_number, counts_from)
    values ({id}, {report_id}, {terms.label else none}, {terms.question},
      {texts.answer_number(terms.question)}, {counts_from})
    """)
  recalculate(triager, edit tx, id)
}

fn links_to(triager: Triager, report_id: Id<Reports>) -> sql.Rows<Record> {
  "select finding_id from {access.links(triager.staff)} where report_id = {report_id}"
}

fn change_link(
  triager: Triager,
  edit tx: Tx,
  id: Id<Findings>,
  report_id: Id<Reports>,
  body: http.Body,
  sent: http.Later<Terms>,
) -> Whole {
  claim before Triager.links(_, part) { part == id }

  refuse_if_only_others_have(triager.staff, edit tx, id, links_to(triager, report_id))
  if not has_link(triager, edit tx, id, report_id) { fail error.not_found() }

  texts = find_texts(triager, edit tx, report_id)
  terms = read_terms(body, sent, texts)
  if terms.label is some(label) {
    tx.must_change("update {triager.links(id)} set label = {label} where report_id = {report_id}")
  }

  // Setting either of these clears the other, and even the same question is asked afresh.
  if terms.question is not none or terms.counts_from is not none {
    tx.must_change("""
      update {triager.links(id)} set question = {terms.question},
        answer_number = {texts.answer_number(terms.question)}, counts_from = {terms.counts_from}
      where report_id = {report_id}
      """)
  }

  recalculate(triager, edit tx, id)
}

fn unlink(triager: Triager, edit tx: Tx, id: Id<Findings>, report_id: Id<Reports>) -> Whole {
  claim before Triager.links(_, part) { part == id }

  refuse_if_only_others_have(triager.staff, edit tx, id, links_to(triager, report_id))
  tx.must_change("delete from {triager.links(id)} where report_id = {report_id}")
  recalculate(triager, edit tx, id)
}
