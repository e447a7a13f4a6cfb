with Screen = queue.Queue<Text>.new(1)

test "notices that don't fit are counted, and the gap is shown once" {
  var notifier = Notifier.new()
  notifier.show(["a"])
  notifier.show(["b", "c"])
  notifier.show(["d"])
  expect queue.drain(screen) == ["a\n"]

  notifier.show(["e"])
  expect queue.drain(screen) == ["(3 lines weren't shown)\ne\n"]
  notifier.show(["f"])
  expect queue.drain(screen) == ["f\n"]
}

test "a notice of several lines is shown whole, or else each line is counted" {
  var notifier = Notifier.new()
  notifier.show(["a\nb", "c\nd"])
  expect queue.drain(screen) == ["a\nb\n"]

  notifier.show(["e"])
  expect queue.drain(screen) == ["(2 lines weren't shown)\ne\n"]
}

test "however the notices are grouped, the backlog holds only as many as its limit" (
  rounds: List<u8>,
) with Screen = queue.Queue<Text>.new(100) {
  var notifier = Notifier.new()
  for size in rounds { notifier.show(List.filled(size, "a")) }

  total = rounds.sum(size => Int(size))
  expect queue.drain(screen).join("") == "a\n".repeat(min(total, 100))
  expect notifier.dropped == max(total - 100, 0)
}
