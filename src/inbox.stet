// The queue by which every other task reaches the one that owns the coordinator.
import net
import queue
import system
import tasks
import ./cell { Machine }
import ./coordinator { Event }

pub type News = event(Event) | link_up(Machine, net.ConnId)

pub shared port Inbox = queue.Queue<News> { handle }

// It's never full. What keeps a flood from using up memory is that each reader calls `give_way`.
pub fn new() -> queue.Queue<News> { queue.Queue<News>.new(system.no_limit) }

fn handle(take request: queue.Request<News>) -> queue.Response<News> { Inbox.handle(request) }

// News is dropped only if the worker is ending.
pub fn post(take news: News) { _ = queue.try_put(handle, news) }

pub fn post_event(take event: Event) {
  // Posting never waits, since there may be an emergency stop behind this event.
  claim tasks.Tasks.wait never called and tasks.Tasks.sleep never called

  post(:event(event))
}

// Gives the other tasks a turn. A reader calls this before each read, once it has posted all that
// it read before, so a round has no more than a few chunks from each.
pub fn give_way() {
  // It takes a `sleep`: `yield_now` would pass the tests, but in a real run it does nothing until
  // this task has been busy for a millisecond.
  claim tasks.Tasks.sleep(kind: :microseconds) called

  _ = tasks.sleep(0s)
}

// Returns all the news that there is, which is nothing if the deadline comes first.
pub fn receive(deadline: MonotonicTime) -> List<News> {
  // An emergency stop that's ready to be read belongs in this round.
  claim tasks.Tasks.sleep(kind: :microseconds) called

  time_left = max(deadline - Clock.monotonic(), 0s)
  _ = tasks.limit_waits(time_left, () => queue.wait_for_item(handle))
  give_way()
  queue.drain(handle)
}

pub fn close() { queue.close(handle) }
