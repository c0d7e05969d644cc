test "a sample is found by its index, and before the first there's silence" {
  var history = History.new(-1, 3)
  history.push(10)
  history.push(11)
  history.trim()
  expect [-9, -1, 0, 1].map(index => history.sample(index)) == [-1, -1, 10, 11]
}

test "it keeps the newest samples, in at most twice their room" {
  capacity = each(0, 1, 2, 7)
  var history = History.new(-1, capacity)
  for n in 0..50 {
    history.push(n)
    history.trim()
    expect history.kept() == min(n + 1, capacity) and history.buffer.size <= 2 * capacity
    for index in history.discarded..history.pushed { expect history.sample(index) == index }
  }
}

test "growing doesn't bring back what was discarded" {
  var history = History.new(0, 2)
  for n in 0..3 { history.push(n) }
  history.trim()
  history.grow_to(10)
  expect history.kept() == 2
  history.push(3)
  history.trim()
  expect history.kept() == 3
}
