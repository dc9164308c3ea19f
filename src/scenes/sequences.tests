// Generated sequences of triage, one request at a time.
import random
import server/scenarios
import server/test_db
import ../model { Action }
import ./api { merge, separate }
import ./harness { stored_work }
import ./world { expect_agreement, finding_ids, send, send_to_both, with_world }

with scenarios

type Actions = List<Action> where it.size <= 12

test "the server agrees with a plain model" (actions: Actions) {
  set_time_limit(5m)
  with_world((reporters, plain) => {
    for action in actions {
      send_to_both(reporters, edit plain, action)
      expect_agreement(reporters, plain)
    }
  })
}

// This doesn't use the model, whose idea of a merge may have the same mistake as the server's.
fn expect_each_merge_to_be_undone() {
  (before, ids) = (stored_work(), finding_ids())
  for id in ids.first_items(5) {
    for into in ids.first_items(5) {
      if merge(id, into).status() == 409 { continue }
      expect separate(id).status() == 200 and stored_work() == before
    }
  }
}

type WalkSeed = u8 where it < 8

// Draws the kind of action first, since some kinds have far more variations than others.
fn draw(edit rng: random.Rng, actions: [Action]) -> Action {
  kinds = actions.group_by(action => copy "{action}".cut('(').0).values()
  kind = rng.choice(kinds) else panic("a link can always change, and a head can't be separated")
  kind[rng.below(kind.size)]
}

// Short lists of actions seldom build deep merges whose parts have fixes of their own.
test "over a long triage the server agrees with the model, and separating undoes any merge" (
  seed: WalkSeed,
) {
  set_time_limit(5m)
  with_world((reporters, plain) => {
    var rng = random.new(seed)
    for step in 1..=75 {
      send_to_both(reporters, edit plain, draw(edit rng, plain.actions_that_change_it()))
      send_to_both(reporters, edit plain, draw(edit rng, plain.actions_that_it_refuses()))
      expect_agreement(reporters, plain)
      if step % 15 == 0 { expect_each_merge_to_be_undone() }
    }
  })
}

// Returns the id in the path of a request for a link, a product, a fix or a split.
fn part_in_path(action: Action) -> Int? {
  match action {
    :link(id, _) | :unlink(id, _) | :affect(id, _) | :unaffect(id, _) => id + 1
    :link_with(id, _, _) | :change_link(id, _, _) => id + 1
    :fix(id, _, _) | :unfix(id, _) | :split(id, _) => id + 1
    else => none
  }
}

fn records_of_parts(ids: [Int]) -> List<List<Text?>> {
  records = test_db.rows("""
    select finding_id, 'link', report_id, link::text from link
    union all select finding_id, 'product', product_id, fix_version from affected
    order by 1, 2, 3
    """)
  records.filter(record => ids.any(id => record[0] == "{id}"))
}

fn may_be_invalid(action: Action) -> Bool {
  if action is :split(_, [one, other]) { return one == other }
  action is :link_with(_, _, terms) | :change_link(_, _, terms) and terms.counts_from is not none
}

// This draws from every action, valid or not, and doesn't ask the model what any should do.
test "a part's links, products and fixes change only by a request that names it" (seed: WalkSeed) {
  set_time_limit(5m)
  with_world((reporters, _) => {
    actions = model.every_action()
    var rng = random.new(seed)
    for _ in 0..300 {
      action = draw(edit rng, actions)
      others = finding_ids().filter(id => part_in_path(action) != id)
      before = records_of_parts(others)
      status = send(reporters, action).status()
      done = if action is :supplement(_) | :split(_, _) { 201 } else { 200 }
      expect status == done or status is 404 | 409 or (status == 400 and may_be_invalid(action))
      expect records_of_parts(others) == before
    }
  })
}
