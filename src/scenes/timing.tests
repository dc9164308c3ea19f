// Ways to have requests run at the same time.
import tasks
import server/scenarios { Reply, checkpoint, set_peer, wait }
import ./api { finding }

pub fn after<T: Owned>(delay: Duration, request: fn() -> T) -> T {
  wait(delay)
  request()
}

// In milliseconds. Generated delays lead to more orders than a simulation has time for by itself.
pub type Delay = u8 where it < 16

// Starts each request after its delay, and tries them in many orders.
pub fn race(delays: [Delay], request: concurrent fn(Int) -> Reply) -> List<Reply> {
  simulate(only: [], () => {
    tasks.map_index(delays.size, at => after(1ms * delays[at], () => request(at)))
  })
}

// A simulation only reaches a few orders of long requests. So some tests slow each call to the
// database down to one tick, and start their requests each number of ticks apart.
pub const tick = 100ms

pub fn slow_database() { set_peer("sql", :slow(tick)) }

// Starts `one` this many ticks before `other`, or after it if `lead` is negative.
pub fn overlap<A: Owned, B: Owned>(
  lead: Int,
  one: concurrent fn() -> A,
  other: concurrent fn() -> B,
) -> (A, B) {
  since = checkpoint()
  slow_database()

  // Otherwise the second request would always fall behind, while it connects.
  _ = tasks.map_index(2, _ => finding(1))
  results =
    tasks.all(() => after(tick * max(-lead, 0), one), () => after(tick * max(lead, 0), other))
  set_peer("sql", :ok)

  // A deadlock holds its rows for a second, and on a busy day others then use up their retries.
  expect not since.was_logged("deadlock")
  results
}
