with Inbox = queue.Queue<News>.new(capacity)

fn next_round() -> List<Event> {
  receive(Clock.monotonic() + 1m)
    .filter_map(news => if news is :event(event) { event } else { none })
}

test "a stop that's ready to be posted joins the round that would release a move" {
  (round, _) = tasks.all(next_round, () => {
    _ = tasks.sleep(1s)
    post_event(:saved)
    _ = tasks.sleep(0s)  // The receiver has woken, and is now ahead of this task.
    post_event(:order(:estop))
  })

  expect round == [:saved, :order(:estop)]
}
