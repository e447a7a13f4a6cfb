with Inbox = new()

fn next_round() -> List<Event> {
  receive(Clock.monotonic() + 1m)
    .filter_map(news => if news is :event(event) { event } else { none })
}

test "a stop that's ready to be posted joins the round that would release a move" {
  (round, _) = tasks.all(next_round, () => {
    _ = tasks.sleep(1s)
    post_event(:saved)
    _ = tasks.sleep(0s)  // The receiver has woken, and is now ahead of this task.
    post_event(:order(:estop))
  })

  expect round == [:saved, :order(:estop)]
}

test "a stop behind a long backlog is in this round, and so is what follows it" {
  stop = each(Event.order(:estop), :report(:robot, :estop))
  post_event(:saved)
  for _ in 1..256 { post_event(:report(:robot, :pong)) }
  (_, round) =
    tasks.all(() => for event in [stop, stop, :order(:start)] { post_event(event) }, next_round)
  expect round.size == 259 and round.first() == :saved
  expect round.last_items(3) == [stop, stop, :order(:start)]
}

test "a stop that follows another order isn't held up by a machine's flood" {
  for _ in 0..256 { post_event(:report(:wrapper, :pong)) }
  (_, round) = tasks.all(
    () => for event in [Event.order(:status), :order(:estop)] { post_event(event) },
    next_round,
  )
  expect round.has(:order(:estop))
}

type Burst = Int where 0 <= it <= 600

test "all that the tasks have read is in the next round, in each task's own order" (
  bursts: [Burst; 3],
) {
  said = Machine.all.map(machine => {
    reports = List.filled_by(bursts[Int(machine)], at => Event.report(machine, :busy(at + 1)))
    reports + [Event.report(machine, :estop)]
  })

  (_, round) = tasks.all(
    () => tasks.map(said, events => for event in events { post_event(event) }),
    () => {
      _ = tasks.sleep(1s)
      next_round()
    },
  )
  for machine in Machine.all {
    expect round.filter(event => event is :report(from, _) and from == machine)
      == said[Int(machine)]
  }
}
