// Promised dates, and the one that a finding carries forward.
import server/scenarios { move_clock }
import ./api {
  act_on, add_account, add_finding, column, finding, link, merge, promise, separate, submit,
  submit_incomplete,
}
import ./harness { is_refused, triager, with_server }

with scenarios

test "a merged finding has the earliest date that was promised" {
  with_server(() => {
    (ann, bo) = (add_account("ann", :reporter), add_account("bo", :reporter))
    (anns, bos, a, b) = (submit(ann), submit_incomplete(bo), add_finding(), add_finding())
    _ = (promise(anns, "2027-09-01"), link(a, anns), link(b, bos))
    expect finding(b).json_at("disclose_on") == "null"
    _ = promise(bos, "2027-06-30")
    expect column(triager().get("/findings?disclose_by=2027-06-30"), "items", "id") == ["2"]

    expect merge(b, a).text_at("disclose_on") == "2027-06-30"
    _ = act_on(bo, bos, "withdraw")
    expect finding(a).text_at("disclose_on") == "2027-06-30"
    expect ann.get("/reports/{anns}").text_at("promised_on") == "2027-09-01"
    expect is_refused("update finding set disclose_on = '2027-09-01' where id = 1")
    expect is_refused("update finding set disclose_on = null")

    expect separate(b).text_at("disclose_on") == "2027-06-30"
    expect finding(a).text_at("disclose_on") == "2027-09-01"
  })
}

// The clock starts on 2027-03-01.
test "a promise can be brought forward as far as today, and never put back" {
  with_server(() => {
    id = submit(add_account("ann", :reporter))
    dates = ["9999-12-31", "2027-06-01", "2027-06-02", "2027-02-28", "2027-02-30", "2027-03-01"]
    expect dates.map(date => promise(id, date).status()) == [200, 200, 409, 400, 400, 200]
    move_clock(48h)
    expect promise(id, "2027-03-01").status() == 200
    expect is_refused("update report set promised_on = '2027-06-02'")
    expect is_refused("update report set promised_on = null")
  })
}
