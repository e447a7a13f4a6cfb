test "silence leads to a question, a new connection and a stop, but never to a retry" {
  var bench = delivering()
  expect bench.cell.next_deadline() == bench.now + 10s
  expect bench.wait(9999ms) == []
  expect bench.wait(1ms) == ["conveyor < ask 1"]
  expect bench.wait(10s) == ["hang up on conveyor"]
  expect bench.wait(10s) == [
    "conveyor < ask 1",
    "conveyor < stop 1",
    "robot < stop 1",
    "wrapper < stop 1",
    "stopped (conveyor doesn't answer); waiting for conveyor, robot, wrapper to halt",
  ]
}

test "a machine that says it's busy is given more time" {
  var bench = delivering()
  for _ in 0..5 {
    expect bench.wait(10s) == ["conveyor < ask 1"]
    expect bench.play(["conveyor > busy 1"]) == []
  }
}

test "a pong is no answer about a move" {
  var bench = delivering()
  _ = bench.wait(5s)
  _ = bench.play(["conveyor > pong"])
  expect bench.wait(5s) == ["conveyor < ask 1"]
}

test "an idle machine is left alone while it answers pings, and hung up on if it doesn't" {
  var bench = running()
  for _ in 0..10 { expect bench.wait(10s) == [] }

  bench.now += 10s
  expect bench.play([]) == ["conveyor < ping", "robot < ping", "wrapper < ping"]
  _ = bench.play(["robot > pong", "wrapper > pong"])
  expect bench.wait(10s) == ["hang up on conveyor"]
}

test "a machine that reconnects is asked about its move, and isn't sent it again" {
  var bench = all_moving()
  expect bench.play(["robot disconnects", "robot connects"])
    == ["robot < ask 6", "robot is disconnected", "robot is connected"]
}

test "a stop is repeated until it's confirmed" {
  var bench = running()
  _ = bench.play(["estop", "conveyor > stopped 0", "wrapper > stopped 0"])
  expect bench.wait(10s) == ["robot < stop 0"]
  for _ in 0..5 {
    expect bench.wait(10s) == ["hang up on robot"]
    expect bench.play(["robot disconnects", "robot connects"])[0] == "robot < stop 0"
  }
}

type Meanwhile = second | seconds | type_estop | press | release | confirm | status | fail_move

test "whatever else happens in a stop, a silent machine is hung up on at the same times" (
  silent: Machine,
  steps: List<(Machine, Meanwhile)>,
) {
  var bench = all_moving(), waited = 0
  _ = bench.play(["estop"])
  for (machine, step) in steps + [(silent, :seconds); 3] {
    lines: List<Text> = match step {
      :type_estop => ["estop"]
      :press => ["{machine} > estop"]
      :release => ["{machine} > released"]
      :confirm if machine != silent => ["{machine} > stopped 8"]
      :status => ["status"]
      :fail_move => [6, 7, 8].map(number => "{machine} > failed {number}")
      else => []
    }

    expect not bench.play(lines.map(line => line[..])).has("hang up on {silent}")
    for _ in 0..(if step is :seconds { 7 } else if step is :second { 1 } else { 0 }) {
      waited += 1
      expect bench.wait(1s).has("hang up on {silent}") == (waited >= 20 and waited % 10 == 0)
    }
  }
}
