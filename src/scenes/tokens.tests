// Replacing a token.
import tasks
import server/scenarios { TestClient, wait }
import server/test_db
import ../access { Role }
import ./api {
  act_on, add_account, add_finding, link, replace_token, statuses_of, submit, submit_incomplete,
  text_body,
}
import ./duties { Duty, duties, set_up_duties }
import ./harness { admin, stored_work, with_key, with_server, with_token }
import ./timing { Delay, after, overlap, race, slow_database, tick }

with scenarios

test "a new token ends the last one" {
  with_server(() => {
    before = add_account("ada", :admin)
    renewed = with_token("ada", replace_token(admin(), 2).text_at("token"))
    expect before.get("/accounts").status() == 401 and renewed.get("/accounts").status() == 200
    expect replace_token(renewed, 1).status() == 404
  })
}

test "an admin can replace their own token" {
  with_server(() => {
    before = add_account("ada", :admin)
    replaced = replace_token(before, 2)
    expect replaced.status() == 201 and before.get("/accounts").status() == 401
    expect with_token("ada", replaced.text_at("token")).get("/accounts").status() == 200
  })
}

test "a replacement is made again, even with the same idempotency key" {
  with_server(() => {
    _ = add_account("ann", :reporter)
    replies = List.filled_by(2, _ => replace_token(with_key(admin()), 2))
    expect statuses_of(replies) == [201, 201]
    reads = replies.map(reply => with_token("ann", reply.text_at("token")).get("/reports"))
    expect statuses_of(reads) == [401, 200]
    expect replace_token(admin(), 99).status() == 404
  })
}

// ## While a request is still being sent

test "an admin who is shut out can't get back in with a request that they had already begun" {
  with_server(() => {
    slow_ada = add_account("ada", :admin).with_slow_body(600ms)
    (hers, replaced) = tasks.all(
      () => slow_ada.post("/accounts/2/token", "\{}"),
      () => after(200ms, () => replace_token(admin(), 2)),
    )
    expect hers.status() == 401
    expect with_token("ada", replaced.text_at("token")).get("/accounts").status() == 200
  })
}

// Replaces the token of account 3 while its request is on the way. Returns that request's status,
// and a client who has the new token.
fn shut_out_during(duty: Duty, caller: TestClient) -> (Int, TestClient) {
  // Any request can have a body, which its sender can hold back.
  body = if duty.body.is_empty() { "\{}" } else { copy duty.body }
  (reply, replaced) = tasks.all(
    () => caller.with_slow_body(600ms).call(duty.method, duty.path, body),
    () => after(200ms, () => replace_token(admin(), 3)),
  )
  (reply.status(), with_token("cy", replaced.text_at("token")))
}

fn other_accounts() -> List<List<Text?>> {
  test_db.rows("select id, role, token_hash::text from account where id <> 3 order by id")
}

test "no request is served once its token is replaced, even if it was begun before" {
  role = each(Role.all)
  with_server(() => {
    ann = add_account("ann", :reporter)
    var cy = add_account("cy", role)
    set_up_duties(if role is :reporter { copy cy } else { ann })
    for duty in duties().filter(duty => duty.roles.has(role)) {
      before = (stored_work(), other_accounts())
      (status, renewed) = shut_out_during(duty, cy)
      expect status == 401 and (stored_work(), other_accounts()) == before

      cy = renewed
      expect cy.call(duty.method, duty.path, duty.body).status() == duty.status
    }
  })
}

// ## While a change is under way

// The withdrawal takes many ticks, so it's under way when the admin begins.
test "a report that's read as open after its token is replaced isn't then withdrawn" {
  with_server(() => {
    ann = add_account("ann", :reporter)
    id = submit(ann)
    for _ in 0..20 { _ = link(add_finding(), id) }
    slow_database()
    (status, shown) = tasks.all(
      () => act_on(ann, id, "withdraw").status(),
      () => {
        expect after(tick * 10, () => replace_token(admin(), 2)).status() == 201
        admin().get("/reports/{id}").text_at("status")
      },
    )

    expect status == if shown == "withdrawn" { 200 } else { 401 }
    expect admin().get("/reports/{id}").text_at("status") == shown
  })
}

// The token is replaced one tick later on each try, until the change gets in first.
test "nothing is saved after its token's replacement is answered, however far it had got" {
  set_time_limit(5m)
  role = each(Role.reporter, Role.triager, Role.admin)
  with_server(() => {
    ann = add_account("ann", :reporter)
    var cy = add_account("cy", role)
    set_up_duties(if role is :reporter { copy cy } else { ann })
    slow_database()
    for duty in duties().filter(duty => duty.roles.has(role) and duty.method != "GET") {
      before = (stored_work(), other_accounts())
      var lead = 0
      loop {
        (status, (token, when_answered)) = tasks.all(
          () => cy.call(duty.method, duty.path, duty.body).status(),
          () => {
            replaced = after(tick * lead, () => replace_token(admin(), 3))
            (replaced.text_at("token"), (stored_work(), other_accounts()))
          },
        )
        expect (stored_work(), other_accounts()) == when_answered

        cy = with_token("cy", token)
        if status == duty.status { break }
        expect status == 401 and when_answered == before and lead < 12
        lead += 1
      }
    }
  })
}

// Each change takes several ticks, and they start one tick apart, so some are always under way.
test "a stream of changes doesn't hold off the replacement of their token" {
  with_server(() => {
    ann = add_account("ann", :reporter)
    ids = List.filled_by(8, _ => submit_incomplete(ann))
    slow_database()
    _ = tasks.all(
      () => tasks.map_index(ids.size, at => {
        wait(tick * at)
        var edits = 0
        while ann.patch("/reports/{ids[at]}", text_body("title", "{edits}")).status() != 401 {
          edits += 1
          expect edits < 10
        }
      }),
      () => {
        expect after(tick * 20, () => replace_token(admin(), 2)).status() == 201
      },
    )
  })
}

// ## Two replacements at once

test "of two admins who shut each other out at once, one is left" (delays: [Delay; 2]) {
  with_server(() => {
    admins = [add_account("ada", :admin), add_account("al", :admin)]
    replies = race(delays, at => replace_token(admins[at], 3 - at))
    expect statuses_of(replies).sorted() == [201, 401]
  })
}

test "admins who replace tokens at once don't deadlock" {
  (is_own_token, lead) = (each(false, true), each(-6..=6))
  with_server(() => {
    (ada, al) = (add_account("ada", :admin), add_account("al", :admin))
    (other, adas_target) = if is_own_token { (copy ada, 2) } else { (al, 3) }
    statuses = overlap(
      lead,
      () => replace_token(ada, adas_target).status(),
      () => replace_token(other, 2).status(),
    )
    expect statuses is (201, 401) | (401, 201)
  })
}
