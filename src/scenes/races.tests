// Triage that overlaps, or meets a fault, has to leave what the model would after some order of it.
import sim
import server/scenarios { Reply, TestClient, kill, start }
import ../model { Action, Answer, Model }
import ./harness { stored_work }
import ./timing { Delay, overlap, race }
import ./world { answer_in, expect_agreement, finding_ids, send, shown_by_server, with_world }

with scenarios

// Says whether these actions, in this order, would get these answers and leave what's shown.
fn is_explained(before: Model, calls: [(Action, Answer)], shown: model.Shown) -> Bool {
  var plain = copy before
  for (action, answer) in calls {
    // A try that's rolled back uses up an id.
    if answer is :added(id) { plain.next_finding = id - 1 }
    if plain.apply(action) != answer { return false }
  }

  shown == plain.shown()
}

test "reporters and triagers who act at once leave the right credit" (delays: [Delay; 6]) {
  set_time_limit(5m)
  with_world((reporters, plain) => {
    // These have the same outcome in any order.
    actions: List<Action> = [
      :merge(2, 0),
      :withdraw(2),
      :complete(1),
      :separate(1),
      :promise(2, 1),
      :unlink(1, 0),
    ]
    replies = race(delays, at => send(reporters, actions[at]))
    expect replies.all(reply => reply.status() == 200)
    for action in actions { expect plain.apply(action) is :done }
    expect_agreement(reporters, plain)
  })
}

// After the opening, each of these reads something that the other writes.
const rivals: List<(Action, Action)> = [
  (:merge(2, 3), :merge(3, 2)),
  (:merge(2, 0), :merge(0, 2)),
  (:merge(2, 0), :merge(2, 3)),
  (:separate(1), :merge(0, 2)),
  (:merge(2, 1), :separate(1)),
  (:merge(2, 0), :withdraw(2)),
  (:merge(0, 2), :fix(2, 1, 0)),
  (:separate(1), :fix(0, 0, 2)),
  (:separate(1), :complete(1)),
  (:link(3, 3), :complete(3)),
  (:link(3, 1), :promise(1, 0)),
  (:promise(1, 0), :promise(1, 1)),
  (:withdraw(0), :reject(0)),
  (:withdraw(1), :complete(1)),
  (:fix(2, 1, 0), :affect(2, 2)),
  (:separate(1), :unlink(0, 1)),
  (:unfix(0, 0), :unfix(1, 0)),
  (:link(3, 3), :reword(3, 1)),
  (:unlink(1, 1), :reword(1, 1)),
  (:change_link(1, 1, model.Terms { question: 0 }), :complete(1)),
  (:change_link(2, 2, model.Terms { question: 0 }), :merge(2, 0)),
  (:supplement(2), :supplement(2)),
  (:supplement(2), :unlink(3, 2)),
  (:supplement(2), :reject(2)),
  (:supplement(2), :link_with(0, 2, model.Terms { counts_from: 2 })),
  (:supplement(2), :change_link(3, 2, model.Terms { counts_from: 1 })),
  (:supplement(0), :link(3, 0)),
  (:supplement(2), :change_link(3, 2, model.Terms { question: 0 })),
  (:split(2, [0, 2]), :split(2, [2, 0])),
  (:split(2, [0]), :split(2, [2])),
  (:split(2, [2]), :change_link(2, 2, model.Terms { question: 0 })),
  (:split(2, [0, 2]), :unlink(2, 2)),
  (:split(2, [0]), :supplement(0)),
  (:split(1, [1]), :complete(1)),
  (:split(1, [1]), :separate(1)),
  (:split(2, [2]), :merge(2, 0)),
  (:split(2, [0]), :merge(2, 0)),
  (:split(1, [1]), :link(0, 1)),
  (:split(0, [0]), :unlink(1, 0)),
  (:split(0, [0]), :separate(1)),
]

// Most of these requests take 7 to 15 ticks.
test "two requests that overlap have the effect of one after the other" {
  set_time_limit(5m)
  ((one, other), lead) = (each(rivals), each(-12..=12))
  with_world((reporters, plain) => {
    (ones, others) =
      overlap(lead, () => answer_in(send(reporters, one)), () => answer_in(send(reporters, other)))
    shown = shown_by_server(reporters)
    expect is_explained(plain, [(one, ones), (other, others)], shown)
      or is_explained(plain, [(other, others), (one, ones)], shown)
  })
}

// One simulation only has time for about 40 faults, so they're shared out.
type FaultShare = on_requests | on_replies | delays | all_others

fn send_with_faults(share: FaultShare, reporters: [TestClient], action: Action) -> Reply {
  on_requests: List<sim.FaultKind> = [:lost_request, :outage]
  on_replies: List<sim.FaultKind> = [:lost_reply, :cut_short]
  delays: List<sim.FaultKind> = [:slow]
  match share {
    :on_requests => simulate(only: on_requests, () => send(reporters, action))
    :on_replies => simulate(only: on_replies, () => send(reporters, action))
    :delays => simulate(only: delays, () => send(reporters, action))
    :all_others =>
      simulate(except: on_requests + on_replies + delays, () => send(reporters, action))
  }
}

test "a merge, a separation or a split is whole or not made, whatever fails" {
  set_time_limit(5m)
  action = each(Action.merge(2, 1), Action.separate(1), Action.split(2, [0, 2]))
  share = each(FaultShare.all)
  with_world((reporters, plain) => {
    before = stored_work()
    reply = send_with_faults(share, reporters, action)
    kill()
    start([])

    shown = shown_by_server(reporters)
    if reply.end is :status(200 | 201) or stored_work() != before {
      newest = finding_ids().max() else panic("the world has findings")
      made = if action is :split(_, _) { Answer.added(newest) } else { Answer.done }
      expect is_explained(plain, [(action, made)], shown)
    } else {
      expect shown == plain.shown()
    }
  })
}
