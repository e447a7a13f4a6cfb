with Screen = queue.Queue<Text>.new(1)

test "notices that don't fit are counted, and the gap is shown once" {
  var notifier = Notifier.new()
  notifier.show(["a"])
  notifier.show(["b", "c"])
  notifier.show(["d"])
  expect queue.drain(screen) == ["a\n"]

  notifier.show(["e"])
  expect queue.drain(screen) == ["(3 lines weren't shown)\ne\n"]
  notifier.show(["f"])
  expect queue.drain(screen) == ["f\n"]
}
