// These try every route, for wrong roles, leaks and crashes.
import json
import server/access_test { Customer }
import server/request_search
import server/scenarios { anonymous }
import server/test_db
import ../access { Role }
import ./api {
  add_account, add_finding, add_product, affect, change_link, fix, from_report, from_supplement,
  link, merge, promise, separate, split_body, submit, supplement, text_body, unlink,
}
import ./duties { duties, set_up_duties }
import ./harness { admin, stored_work, triager, with_server }

with scenarios

test "each role's valid requests are accepted, and the same ones from others change nothing" {
  role = each(Role.all)
  with_server(() => {
    ann = add_account("ann", :reporter)
    set_up_duties(ann)
    caller = if role is :reporter { copy ann } else { add_account("cy", role) }
    for duty in duties() {
      before = stored_work()
      expect anonymous().call(duty.method, duty.path, duty.body).status() == 401
      status = caller.call(duty.method, duty.path, duty.body).status()
      if duty.roles.has(role) {
        expect status == duty.status
      } else {
        expect status == 403 and stored_work() == before
      }
    }
  })
}

fn set_up_reporter(name: Str) -> Customer {
  (reporter, reader) = (add_account(name, :reporter), add_account("reader", :staff))

  // The test needs an edit that it can repeat, so `unfinished` isn't linked, and no one field may
  // complete it. The complete one comes last, so that it's the one that the test copies.
  title = text_body("title", name)
  linked = reporter.post("/reports", title).int_at("id")
  unfinished = reporter.post("/reports", title).int_at("id")
  _ = reporter.patch("/reports/{unfinished}", title)
  report = submit(reporter, name)
  _ = reporter.get("/reports?after={reporter.get("/reports?limit=1").text_at("next")}")

  (a, b) = (add_finding(name), add_finding(name))
  (product, another) = (add_product("{name} product"), add_product("another {name} product"))
  _ = (link(a, report), link(b, linked), promise(report, "2027-06-01"))
  _ = (affect(a, product), fix(a, product), affect(b, another))
  _ = change_link(a, report, from_report)
  _ = change_link(a, report, json.object().put("label", name).put("question", name).finish())
  _ = supplement(reporter, report, name)
  _ = (link(b, report, from_supplement), unlink(b, report), link(b, report, from_supplement))
  _ = triager().post("/findings/{b}/split", split_body([linked, report], name))
  _ = (link(b, linked), link(b, report, from_supplement))

  // The test takes a merge that's sent twice for one that only works once, and then does less.
  _ = (merge(a, b), separate(a), merge(b, a))

  Customer {
    people: [reporter],
    staff: [admin(), triager(), reader],
    staff_only: [
      "/accounts/*",
      "/findings/*",
      "/products",
      "/reports/:id/promise",
      "/reports/:id/reinstate",
      "/reports/:id/reject",
    ],
    refused: [(triager(), "/accounts/*"), (reader, "POST PUT PATCH DELETE /* except /reporters")],
    never_changes: [
      ([reporter], "select id, summary, merged_into, disclose_on, is_fixed from finding"),
      ([reporter], "select * from link"),
      ([triager()], "select id, title, product, description, impact, completed_at from report"),
      ([triager()], "select * from supplement"),
    ],
  }
}

// This finds each route by itself, including any that's added later.
test "each route keeps reporters apart, and each role to its own work" {
  set_time_limit(5m)
  access_test.run(with_server, set_up_reporter, read_rows: test_db.rows)
}

// Each search takes over ten seconds, so the library's other 112 seeds are left to
// slow/whole_search.sh.
type SearchSeed = u8 where it < 16

test "no request gets a 500 or breaks one of the database's rules" (seed: SearchSeed) {
  set_time_limit(5m)
  request_search.run(with_server, seed, set_up_reporter, requests: 300)
}
