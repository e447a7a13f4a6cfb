import fake_net

with fake_net

const line = "move 12 stack carton 5 in bay 12\n"

// Returns all that the machine hears, and whether the connection then ends.
fn listen_to(connection: net.Conn) -> (Text, Bool) {
  var heard = List<u8>()
  loop {
    outcome = tasks.limit_waits(1s, () => Net.read(connection, edit heard, 1024))
    if outcome is not :ok(_) { return (heard.utf8_lossy(), outcome is :closed | :malformed) }
  }
}

test "a line that isn't taken whole ends the connection, and no other line follows it" {
  listener = net.listen("127.0.0.1", 7002)
  connection = net.connect("127.0.0.1", 7002)
  :ok(robot) = listener.next_client() else panic("no connection")
  var links = Links.new()
  links.attach(:robot, connection.id())
  links.send(:robot, "ping\n")
  expect listen_to(robot) == ("ping\n", false)

  Net.write_some.answer_next(each(:sent(0), :sent(line.size - 2), :sent(line.size - 1), :closed))
  links.send(:robot, line)
  links.send(:robot, "stop 12\n")
  expect listen_to(robot) == ("", true)
}
