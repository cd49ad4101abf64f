test "a full buffer blocks machines, and frees them in the order that they came" {
  var buffer = Buffer(2)
  for station in [7, 7, 8, 9] { buffer.offer(station) }
  expect buffer.parts == 2 and buffer.blocked == [8, 9]

  buffer.withdraw(1)
  expect buffer.parts == 2 and buffer.blocked == [9]

  buffer.withdraw(2)
  expect buffer.parts == 1 and buffer.blocked.is_empty()
}

test "with no slots, a part goes straight from one machine to the next" {
  var buffer = Buffer(0)
  buffer.offer(3)
  expect buffer.parts == 0 and buffer.blocked == [3] and buffer.present() == 1

  buffer.withdraw(1)
  expect buffer.blocked.is_empty() and buffer.present() == 0
}
