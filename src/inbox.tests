with Inbox = queue.Queue<News>.new(capacity), Overflow = queue.Queue<News>.new(1)

fn next_round() -> List<Event> {
  receive(Clock.monotonic() + 1m)
    .filter_map(news => if news is :event(event) { event } else { none })
}

test "a stop that's ready to be posted joins the round that would release a move" {
  (round, _) = tasks.all(next_round, () => {
    _ = tasks.sleep(1s)
    post_event(:saved)
    _ = tasks.sleep(0s)  // The receiver has woken, and is now ahead of this task.
    post_event(:order(:estop))
  })

  expect round == [:saved, :order(:estop)]
}

test "a stop that finds the inbox full ends this round, and what follows it waits for the next" {
  stop = each(Event.order(:estop), :report(:robot, :estop))
  post_event(:saved)
  for _ in 1..capacity { post_event(:report(:robot, :pong)) }
  (_, round) =
    tasks.all(() => for event in [stop, stop, :order(:start)] { post_event(event) }, next_round)
  expect round.size == capacity + 1 and round.first() == :saved and round.last() == stop
  expect next_round() == [stop, :order(:start)]
}

test "a stop that follows another order isn't held up by a machine's flood" {
  for _ in 0..256 { post_event(:report(:wrapper, :pong)) }
  (_, round) = tasks.all(
    () => for event in [Event.order(:status), :order(:estop)] { post_event(event) },
    next_round,
  )
  expect round.has(:order(:estop))
}
