// The queue by which every other task reaches the one that owns the coordinator.
import net
import queue
import tasks
import ./cell { Machine }
import ./coordinator { Event }

pub type News = event(Event) | link_up(Machine, net.ConnId)

pub shared port Inbox = queue.Queue<News> { handle }

// Holds an emergency stop that found the inbox full.
pub shared port Overflow = queue.Queue<News> { handle }

// When it's full, the tasks that read wait their turn, so a flood can't use up memory.
pub const capacity = 256

fn handle(take request: queue.Request<News>) -> queue.Response<News> { Inbox.handle(request) }

fn overflow(take request: queue.Request<News>) -> queue.Response<News> { Overflow.handle(request) }

// News is dropped only if the worker is ending.
pub fn post(take news: News) { _ = queue.put(handle, news) }

// An emergency stop waits for room only behind another, since a round with none could release a
// move.
pub fn post_event(take event: Event) {
  // Posting never waits, since there may be an emergency stop behind this event.
  claim tasks.Tasks.wait never called and tasks.Tasks.sleep never called

  if event is :order(:estop) | :report(_, :estop) {
    if queue.try_put(handle, :event(event)) or queue.try_put(overflow, :event(event)) { return }
  }

  post(:event(event))
}

// Returns all the news that there is, which is nothing if the deadline comes first.
pub fn receive(deadline: MonotonicTime) -> List<News> {
  // The other tasks get a turn before each round. It takes a `sleep`: `yield_now` would pass the
  // tests, but in a real run it does nothing until this task has been busy for a millisecond.
  claim tasks.Tasks.sleep(kind: :microseconds) called

  time_left = max(deadline - Clock.monotonic(), 0s)
  _ = tasks.limit_waits(time_left, () => queue.wait_for_item(handle))
  _ = tasks.sleep(0s)  // An emergency stop that's ready to be read belongs in this round.
  queue.drain(handle) + queue.drain(overflow)
}

pub fn close() { queue.close(handle) }
